// The letters that someone has sent and received in a connection.
import icons { Icon }
import locale
import widgets/dialog
import widgets/toasts
import ../../src/connections { MyConnection }
import ../../src/letters { Envelope, Letters }

pub view LetterList(connection: MyConnection, newest: Letters) {
  // This isn't in the address, so that opening the screen never fetches them all.
  var wants_all = false
  live asked_for = Server.letters.list(connection.id, @wants_all)
  live shown = @asked_for else newest

  if @shown.total == 0 { return }

  <div class="card stack letters">
    <hgroup>
      <h2>"Your letters"</h2>
      <p>"Neither of you is told when a letter is opened, so take your time."</p>
    </hgroup>
    <ul>
      for envelope in @shown.envelopes {
        <LetterRow id={connection.id} them={connection.their_name} envelope={envelope}/>
      }
    </ul>
    if @shown.envelopes.size < @shown.total {
      <div class="row">
        <button on.click={@wants_all = true}>
          "Show all {@shown.total.with_commas()} letters"
        </button>
        if connection.has_sealed_letter and not @shown.envelopes.any(it => it.is_sealed) {
          <span class="badge primary">"An older letter is waiting"</span>
        }
      </div>
    }
  </div>
}

view LetterRow(id: Text, them: Text, envelope: Envelope) {
  var is_reading = false
  live writer = if envelope.is_mine { "you" } else { them }
  live day = locale.moment_date(envelope.sent_at, :long)
  live name = "the letter from {@writer} of {@day}"

  // On a letter of my own, "Read" would look like a receipt.
  live verb = if envelope.is_sealed { "Open" } else if @is_reading { "Hide" } else { "Show" }

  fn show_or_hide() {
    if envelope.is_sealed { await Server.letters.open(id, envelope.number) }
    @is_reading = not @is_reading
  }

  fn offer_to_remove() {
    unread = if envelope.is_sealed { "You haven't opened it. " } else { "" }
    detail = "{unread}Your copy goes for good. {them} isn't told, and their copy isn't changed."
    if await dialog.confirm(
      "Remove {@name}?",
      detail: detail,
      accept: "Remove it",
      is_destructive: true,
    ) {
      await Server.letters.remove(id, envelope.number)
      toasts.show("Your copy is removed.")
    }
  }

  <li>
    <div class="envelope">
      if envelope.is_sealed {
        <Icon name={icons.mail}/>
      } else if envelope.is_mine {
        <Icon name={icons.send}/>
      } else {
        <Icon name={icons.mail_open}/>
      }
      <div>
        <strong>"From {@writer}"</strong>
        <small class="muted">
          if envelope.is_sealed { "{@day} · Sealed" } else { "{@day}" }
        </small>
      </div>
      <div class="row">
        <button
          class="small"
          class.primary={envelope.is_sealed}
          aria-label="{@verb} {@name}"
          on.click={await show_or_hide()}
        >
          {@verb}
        </button>
        <button
          class="small ghost icon"
          aria-label="Remove {@name}"
          title="Remove"
          on.click={await offer_to_remove()}
        >
          <Icon name={icons.trash_2}/>
        </button>
      </div>
    </div>
    if @is_reading { <LetterWords id={id} number={envelope.number}/> }
  </li>
}

// The words are only fetched while this is drawn.
view LetterWords(id: Text, number: Int) {
  live words = Server.letters.read(id, number)

  if @words is some(words) {
    <div class="paper" dir="auto">{words}</div>
  } else if @words.failure is some(failure) {
    <p class="alert warning">{failure.message}</p>
  } else {
    <p class="muted">"Fetching the letter…"</p>
  }
}
