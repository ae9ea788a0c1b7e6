// What's drawn around the letter box.
import widgets/dialog
import ../../share/letter_text { max_letter }
import ../../src/connections { MyConnection }
import ../../src/letters { Writing }

pub view Heading(connection: MyConnection) {
  <hgroup>
    if connection.stage is :open {
      <h2>"Write to {connection.their_name}"</h2>
      <p>"Only you can see a draft, and it's never sent by itself."</p>
    } else {
      <h2>"Your draft"</h2>
      <p>"You can read or discard it, but it can't be changed or sent now."</p>
    }
  </hgroup>
}

// ## While the connection is open

pub view Length(in_box: Text) {
  live length = letter_text.length_of(in_box)

  <small class="muted length" class.danger={@length > max_letter}>
    "{@length.with_commas()} of {max_letter.with_commas()} characters"
  </small>
}

// Shows all of a draft that was saved elsewhere. Each choice only changes what's in the box.
pub view NewerDraft(saved: Writing, in_box: Text, on.choose: Writing) {
  live is_gone = saved.words.is_empty()

  fn choose(words: Text) { on.choose(Writing { words, revision: saved.revision }) }

  <div class="stack newer-draft">
    <p class="alert warning" role="status">
      if @is_gone {
        "Since you began this, you've sent a letter or discarded your draft on another screen."
      } else {
        "You've saved a newer draft on another screen. Here it is:"
      }
    </p>
    if not @is_gone { <div class="paper" dir="auto">{saved.words}</div> }
    <div class="row">
      if not @is_gone {
        <button type="button" on.click={choose("{saved.words}\n\n{in_box}")}>"Keep both"</button>
      }
      <button type="button" on.click={choose(in_box)}>"Keep what's in the box"</button>
      <button type="button" on.click={choose(saved.words)}>
        if @is_gone { "Clear the box" } else { "Use the newer draft" }
      </button>
    </div>
  </div>
}

// ## After a leaving or a closing

// `on.discard` is called once the draft has been discarded.
pub view ReadOnlyParts(id: Text, saved: Writing, in_box: Text, on.discard) {
  fn offer_to_discard() {
    blank = Writing { words: "", revision: saved.revision }
    detail = "This can't be undone."
    if await dialog.confirm(
      "Discard your draft?",
      detail: detail,
      accept: "Discard",
      is_destructive: true,
    ) {
      await Server.letters.save_draft(id, blank)
      await on.discard()
    }
  }

  if in_box != saved.words {
    <p class="alert warning">
      "The words in the box weren't saved, so copy any that you'd like to keep."
    </p>
    if not saved.words.is_empty() {
      <p>"This is the draft that you saved:"</p>
      <div class="paper" dir="auto">{saved.words}</div>
    }
  }
  <form on.submit={await offer_to_discard()}>
    <footer><button>"Discard my draft"</button></footer>
  </form>
}
