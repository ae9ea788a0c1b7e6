// The box in which a letter is written. It isn't a form that `edits`, since on a clash that quotes
// only the start of the newer text, and calls it "theirs".
//
// This file saves and sends. box_contents.stet says what the box holds, and letter_box_parts.stet
// draws what's around it.
import calls
import locale
import router
import widgets/dialog
import widgets/toasts
import ../../share/letter_text
import ../../src/connections { MyConnection }
import ../../src/letters { Writing }
import ./box_contents { BoxContents }
import ./layout { WordsBox }
import ./letter_box_parts { Heading, Length, NewerDraft, ReadOnlyParts }

pub view LetterBox(connection: MyConnection, saved: Writing) {
  // If a view were given this to `edit`, saved words would be quoted as lost when the box goes.
  var contents = BoxContents.saved_draft
  var is_composing = false

  live words = @contents.shown(saved).words
  live is_open = connection.stage is :open

  // The layout keeps typing off the device, so nothing else would bring it back.
  task ask_before_leaving {
    run while @words != saved.words

    await router.ask_before_leaving("Your letter isn't saved as a draft. Leave it?")
  }

  fn save() {
    trimmed = letter_text.draft_from(@words)
    draft = @contents.submit(saved, trimmed)
    await Server.letters.save_draft(connection.id, draft) catch failure {
      @contents.end_refused()
      fail failure
    }

    @contents.end_accepted(draft)
    toasts.show(if trimmed.is_empty() { "You have no draft now." } else { "Your draft is saved." })
  }

  fn offer_to_send() {
    @contents.freeze(saved)
    _ = letter_text.letter_from(@words)
    if not await confirm_sending(connection.their_name) { return @contents.unfreeze(saved) }

    letter = @contents.submit(saved, "")  // A keyboard may have finished its last word meanwhile.
    await Server.letters.send(connection.id, letter) catch refusal {
      @contents.end_refused()
      fail await in_local_time(refusal, connection)
    }

    @contents.end_accepted(letter)
    if @contents is :typed(_) { take_out_once_composed(letter.words) }
    toasts.show("Your letter is sent.", kind: :success)
  }

  // A keyboard would enter a word twice if the box changed while that was being composed.
  action take_out_once_composed(letter: Text) {
    restart if running

    await until not @is_composing
    @contents.take_out_letter(saved, letter)
  }

  fn submit(is_sending: Bool?) {
    if is_sending == true { await offer_to_send() } else { await save() }
  }

  if not @is_open and @words.is_empty() and saved.words.is_empty() { return }

  <div class="card stack letter-box" key={connection.id}>
    <Heading connection={connection}/>
    <WordsBox
      aria-label="Your letter"
      dir="auto"
      readonly={not @is_open}
      value={@words}
      on.input={@contents.type_in(saved, value)}
      on.compositionstart={@is_composing = true}
      on.compositionend={@is_composing = false}
    />
    if @is_open {
      <Length in_box={@words}/>
      if @contents.is_behind(saved) {
        <NewerDraft saved={saved} in_box={@words} on.choose={@contents.put(saved, value)}/>
      }
      obstacle = why_not_to_send(connection)
      if obstacle is some(reason) { <p class="muted">{reason}</p> }

      // A form takes no typing while it waits, so the box is outside it, and keeps the keyboard.
      <form on.submit={await submit(form)}>
        <footer on.mousedown={event.prevent_default()}>
          <button>"Save draft"</button>
          if obstacle is none {
            <button class="primary" name="is_sending" value="true">"Send"</button>
          }
        </footer>
      </form>
    } else {
      <ReadOnlyParts
        id={connection.id}
        saved={saved}
        in_box={@words}
        on.discard={@contents = :saved_draft}
      />
    }
  </div>
}

fn why_not_to_send(connection: MyConnection) -> Text? {
  if connection.shared_level is :quiet {
    return "It's quiet for now, so letters can't be sent. You can still keep a draft."
  }

  until = try connection.waits_until
  letter_text.wait_notice(connection.their_name, locale.date_time(until, :long))
}

fn confirm_sending(them: Text) -> Bool {
  detail = "It arrives at once, and you can't change it or take it back."
  await dialog.confirm("Send this letter to {them}?", detail: detail, accept: "Send it")
}

// The server's own words for a wait are in UTC.
fn in_local_time(refusal: calls.CallError, connection: MyConnection) -> calls.CallError {
  if refusal.code != "too_soon" { return refusal }
  latest = await Server.connections.one(connection.id)
  until = latest.waits_until else return refusal
  calls.forbidden(letter_text.too_soon(connection.their_name, locale.date_time(until, :long)))
}
