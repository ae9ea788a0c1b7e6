// The box in which a letter is written. It isn't a form that `edits`, since on a clash that quotes
// only the start of the newer text, and calls it "theirs".
import calls
import locale
import router
import widgets/dialog
import widgets/toasts
import ../../share/letter_text { max_letter }
import ../../src/connections { MyConnection }
import ../../src/letters { Writing }
import ./layout { WordsBox }

pub view LetterBox(connection: MyConnection, saved: Writing) {
  // Until something is typed, the box follows the saved draft.
  var typed: Writing? = none

  // While a save or a send is on its way, this is what the saved draft will become.
  var expected: Writing? = none
  var is_composing = false

  live writing = if @typed is some(own) and is_own(own) { own } else { saved }
  live is_behind = @writing.revision != saved.revision and @expected != saved
  live is_unsaved = @writing.words != saved.words
  live is_open = connection.stage is :open
  live is_quiet = connection.shared_level is :quiet
  live length = letter_text.length_of(@writing.words)

  // The layout keeps typing off the device, so nothing else would bring it back.
  task ask_before_leaving {
    run while @is_unsaved

    await router.ask_before_leaving("Your letter isn't saved as a draft. Leave it?")
  }

  fn is_own(entered: Writing) -> Bool { entered.words != saved.words or @expected is not none }
  fn enter(entered: Writing) {
    @typed = if is_own(entered) { entered } else { none }
  }

  // This keeps the words in the box if they're refused, whatever the saved draft has become.
  fn hold() -> Writing {
    held = copy @writing
    @typed = held
    held
  }

  // Call this once `held` has been saved or sent. Whatever has been typed since stays, as unsaved.
  fn go_on_from(held: Writing) {
    draft = @expected.take() else panic("it was on its way")
    own = @typed.take() else return
    if own.words != held.words and own.words != draft.words {
      @typed = Writing { ..own, revision: max(own.revision, draft.revision) }
    }
  }

  // Takes a letter that has gone from before what was typed next. It waits for a word that's being
  // composed, which a keyboard would enter twice if the box changed under it.
  action take_out(sent: Text) {
    restart if running

    await until not @is_composing
    rest = @writing.words.strip_prefix(sent) else return
    enter(Writing { words: rest, revision: @writing.revision })
  }

  fn save() {
    held = hold()
    words = letter_text.draft_from(held.words)
    @expected = Writing { words, revision: held.revision +% 1 }
    await Server.letters.save_draft(connection.id, held) catch failure {
      @expected = none
      fail failure
    }

    go_on_from(held)
    toasts.show(if words.is_empty() { "You have no draft now." } else { "Your draft is saved." })
  }

  fn offer_to_send() {
    them = connection.their_name
    _ = letter_text.letter_from(hold().words)
    detail = "It arrives at once, and you can't change it or take it back."
    if not await dialog.confirm("Send this letter to {them}?", detail: detail, accept: "Send it") {
      return enter(copy @writing)
    }

    held = hold()  // A keyboard may have finished its last word as the question opened.
    @expected = Writing { words: "", revision: held.revision +% 1 }
    await Server.letters.send(connection.id, held) catch refusal {
      @expected = none
      if refusal.code != "too_soon" { fail refusal }

      // The server's own words are in UTC.
      latest = await Server.connections.one(connection.id)
      until = latest.waits_until else fail refusal
      fail calls.forbidden(letter_text.too_soon(them, locale.date_time(until, :long)))
    }

    go_on_from(held)
    if @typed is not none { take_out(held.words) }
    toasts.show("Your letter is sent.", kind: :success)
  }

  fn submit(is_sending: Bool?) {
    if is_sending == true { await offer_to_send() } else { await save() }
  }

  fn offer_to_discard() {
    blank = Writing { words: "", revision: saved.revision }
    detail = "This can't be undone."
    if await dialog.confirm(
      "Discard your draft?",
      detail: detail,
      accept: "Discard",
      is_destructive: true,
    ) {
      await Server.letters.save_draft(connection.id, blank)
      @typed = none
    }
  }

  if not @is_open and @writing.words.is_empty() and saved.words.is_empty() { return }

  <div class="card stack letter-box" key={connection.id}>
    <hgroup>
      <h2>
        if @is_open { "Write to {connection.their_name}" } else { "Your draft" }
      </h2>
      <p>
        if @is_open {
          "Only you can see a draft, and it's never sent by itself."
        } else {
          "You can read or discard it, but it can't be changed or sent now."
        }
      </p>
    </hgroup>
    <WordsBox
      aria-label="Your letter"
      dir="auto"
      readonly={not @is_open}
      value={@writing.words}
      on.input={enter(Writing { words: value, revision: @writing.revision })}
      on.compositionstart={@is_composing = true}
      on.compositionend={@is_composing = false}
    />
    if @is_open {
      <small class="muted length" class.danger={@length > max_letter}>
        "{@length.with_commas()} of {max_letter.with_commas()} characters"
      </small>
      if @is_behind {
        <NewerDraft saved={saved} in_box={@writing.words} on.choose={enter(value)}/>
      }
      if @is_quiet {
        <p class="muted">
          "It's quiet for now, so letters can't be sent. You can still keep a draft."
        </p>
      } else if connection.waits_until is some(until) {
        <p class="muted">
          {letter_text.wait_notice(connection.their_name, locale.date_time(until, :long))}
        </p>
      }

      // A form takes no typing while it waits, so the box is outside it, and keeps the keyboard.
      <form on.submit={await submit(form)}>
        <footer on.mousedown={event.prevent_default()}>
          <button>"Save draft"</button>
          if not @is_quiet and connection.waits_until is none {
            <button class="primary" name="is_sending" value="true">"Send"</button>
          }
        </footer>
      </form>
    } else {
      if @is_unsaved {
        <p class="alert warning">
          "The words in the box weren't saved, so copy any that you'd like to keep."
        </p>
        if not saved.words.is_empty() {
          <p>"This is the draft that you saved:"</p>
          <div class="paper" dir="auto">{saved.words}</div>
        }
      }
      <form on.submit={await offer_to_discard()}>
        <footer><button>"Discard my draft"</button></footer>
      </form>
    }
  </div>
}

// Shows all of a draft that was saved elsewhere. Each choice only changes what's in the box.
view NewerDraft(saved: Writing, in_box: Text, on.choose: Writing) {
  live is_gone = saved.words.is_empty()

  fn choose(words: Text) { on.choose(Writing { words, revision: saved.revision }) }

  <div class="stack newer-draft">
    <p class="alert warning" role="status">
      if @is_gone {
        "Since you began this, you've sent a letter or discarded your draft on another screen."
      } else {
        "You've saved a newer draft on another screen. Here it is:"
      }
    </p>
    if not @is_gone { <div class="paper" dir="auto">{saved.words}</div> }
    <div class="row">
      if not @is_gone {
        <button type="button" on.click={choose("{saved.words}\n\n{in_box}")}>"Keep both"</button>
      }
      <button type="button" on.click={choose(in_box)}>"Keep what's in the box"</button>
      <button type="button" on.click={choose(saved.words)}>
        if @is_gone { "Clear the box" } else { "Use the newer draft" }
      </button>
    </div>
  </div>
}
