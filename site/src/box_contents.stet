// What the letter box holds. Everything that changes that is here, and none of it waits or draws.
// `saved` is always the draft that the server last sent.
import ../../src/letters { Writing }

pub type BoxContents =
  | saved_draft          // It follows the saved draft, even as another screen changes that.
  | typed(own: Writing)  // It keeps these words, whatever the saved draft becomes.

  // A save or a send is on its way, and will make the saved draft `expected`. Typing goes on.
  | submitted(own: Writing, expected: Writing)

pub fn BoxContents.shown(self, saved: Writing) -> Writing {
  match self {
    :saved_draft => saved
    :typed(own) => if own.words == saved.words { saved } else { own }
    :submitted(own, _) => own
  }
}

// Whether another screen has changed the draft that these words began from.
pub fn BoxContents.is_behind(self, saved: Writing) -> Bool {
  is_own_doing = self is :submitted(_, expected) and expected == saved
  @shown(saved).revision != saved.revision and not is_own_doing
}

// ## Editing

pub fn BoxContents.type_in(edit self, saved: Writing, words: Str) {
  @put(saved, Writing { words, revision: @shown(saved).revision })
}

pub fn BoxContents.put(edit self, saved: Writing, own: Writing) {
  self = match self {
    :submitted(_, expected) => :submitted(own, expected)
    else => if own.words == saved.words { :saved_draft } else { :typed(own) }
  }
}

// Stops following the draft, so that a question is about the words that were in the box.
pub fn BoxContents.freeze(edit self, saved: Writing) {
  if self is not :submitted(_, _) { self = :typed(@shown(saved)) }
}

pub fn BoxContents.unfreeze(edit self, saved: Writing) { @put(saved, @shown(saved)) }

// ## Saving and sending

// Returns what to save or send. If that's accepted, the draft will have `draft_words`.
pub fn BoxContents.submit(edit self, saved: Writing, draft_words: Str) -> Writing {
  own = @shown(saved)
  self = :submitted(own, Writing { words: draft_words, revision: own.revision +% 1 })
  own
}

// The words stay.
pub fn BoxContents.end_refused(edit self) {
  if self is :submitted(own, _) { self = :typed(own) }
}

// Whatever has been typed since stays, as a change to the new draft.
pub fn BoxContents.end_accepted(edit self, accepted: Writing) {
  :submitted(own, expected) = self else return
  self = if own.words == accepted.words or own.words == expected.words {
    :saved_draft
  } else {
    :typed(Writing { ..own, revision: max(own.revision, expected.revision) })
  }
}

// Leaves what was typed after a letter that has gone. If its own words were changed, they all stay.
pub fn BoxContents.take_out_letter(edit self, saved: Writing, letter: Str) {
  own = @shown(saved)
  rest = own.words.strip_prefix(letter) else return
  @put(saved, Writing { ..own, words: rest })
}
