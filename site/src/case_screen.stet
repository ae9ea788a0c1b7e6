// One connection, as its intermediary sees it.
import avatar { Avatar }
import calls
import editing { Draft }
import locale
import widgets/dialog
import widgets/toasts
import ../../src/caseload { Case, CasePerson }
import ../../src/introductions { Names }
import ./case_parts { RelationshipField, StandingText, TalkedButton }
import ./layout { Field, Shell }

view CaseScreen(id: Text) at "/caseload/{id}" in Shell {
  live shown = await Server.caseload.one(id)
  live names = await Server.introductions.names(id)
  var is_renaming = false

  <header>
    <hgroup>
      <h1>"{@shown.adoptee.name} and {@shown.relative.name}"</h1>
      <p>"Set up on {locale.moment_date(@shown.set_up_at, :long)}"</p>
    </hgroup>
    <button on.click={@is_renaming = true}>"Change names"</button>
    if @shown.closed_at is none { <CloseButton shown={@shown}/> }
  </header>
  if @is_renaming {
    <RenameDialog id={id} names={@names} on.close={@is_renaming = false}/>
  }
  if @shown.closed_at is some(closed_at) {
    <p class="alert">"This connection was closed on {locale.moment_date(closed_at, :long)}."</p>
  }
  <div class="columns">
    <PersonCard shown={@shown} person={@shown.adoptee} role="Adoptee"/>
    <PersonCard shown={@shown} person={@shown.relative} role={@shown.relationship}/>
  </div>
  <p><a href="/introduce?beside={id}">"Connect {@shown.adoptee.name} with another relative"</a></p>
}

view PersonCard(shown: Case, person: CasePerson, role: Str) {
  <div class="card stack">
    <div class="who">
      <Avatar name={person.name}/>
      <hgroup><h2>{person.name}</h2><p>{role}</p></hgroup>
    </div>
    for concern in person.concerns key concern.reason {
      <p class="alert warning">{case_parts.concern_text(concern)}</p>
    }
    <dl class="facts">
      <dt>"Answer"</dt>
      <dd><StandingText standing={person.standing}/></dd>
      <dt>"Email"</dt>
      <dd><a href="mailto:{person.email}">{person.email}</a></dd>
      <dt>"Last talked"</dt>
      <dd>{person.talked_at.map(at => locale.moment_date(at)) else "Not noted yet"}</dd>
    </dl>
    <div class="row">
      <TalkedButton case_id={shown.id} person={person}/>
      if person.standing is not (:disabled(_) | :left(_) | :closed) {
        <button
          aria-label="Email a reminder to {person.name}"
          on.click={
            await Server.introductions.remind(shown.id, person.side)
            toasts.show("An email is on its way.", kind: :success)
          }
        >
          "Email a reminder"
        </button>
      }
    </div>
  </div>
}

view CloseButton(shown: Case) {
  live decision = calls.deciding_on(shown)

  <button
    on.click={
      detail = "Their answers are erased, and if it had opened, both will see that it's closed. So talk with them first. Any letters stay, for both of them. This can't be undone."
      if await dialog.confirm(
        "Close this connection?",
        detail: detail,
        accept: "Close it",
        is_destructive: true,
      ) {
        await Server.caseload.close(@decision.seen)
      }
    }
  >
    "Close the connection"
  </button>
}

view RenameDialog(id: Text, names: Names, on.close) {
  var draft = Draft.of(names)

  <dialog.Dialog aria-label="Change names" on.close={on.close()}>
    <form
      edits={edit @draft}
      key={id}
      on.submit={
        await Server.introductions.rename(id, form)
        on.close()
      }
    >
      <hgroup>
        <h2>"Change names"</h2><p>"These are the names that they know each other by."</p>
      </hgroup>
      <Field label="Adoptee's name" value={edit @draft.adoptee} required/>
      <Field label="Relative's name" value={edit @draft.relative} required/>
      <RelationshipField value={edit @draft.relationship}/>
      <footer>
        <button type="button" on.click={on.close()}>"Cancel"</button>
        <button class="primary">"Save"</button>
      </footer>
    </form>
  </dialog.Dialog>
}
