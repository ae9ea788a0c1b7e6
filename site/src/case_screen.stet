// One connection, as its intermediary sees it.
import avatar { Avatar }
import calls
import locale
import widgets/dialog
import ../../src/caseload { Case, CasePerson }
import ./case_parts { StandingText, TalkedButton }
import ./layout { Shell }

view CaseScreen(id: Text) at "/caseload/{id}" in Shell {
  live shown = await Server.caseload.one(id)

  <header>
    <hgroup>
      <h1>"{@shown.adoptee.name} and {@shown.relative.name}"</h1>
      <p>"Set up on {locale.moment_date(@shown.set_up_at, :long)}"</p>
    </hgroup>
    if @shown.closed_at is none { <CloseButton shown={@shown}/> }
  </header>
  if @shown.closed_at is some(closed_at) {
    <p class="alert">"This connection was closed on {locale.moment_date(closed_at, :long)}."</p>
  }
  <div class="columns">
    <PersonCard shown={@shown} person={@shown.adoptee} role="Adoptee"/>
    <PersonCard shown={@shown} person={@shown.relative} role={@shown.relationship}/>
  </div>
}

view PersonCard(shown: Case, person: CasePerson, role: Str) {
  <div class="card stack">
    <div class="who">
      <Avatar name={person.name}/>
      <hgroup><h2>{person.name}</h2><p>{role}</p></hgroup>
    </div>
    if person.concern is some(concern) {
      <p class="alert warning">{case_parts.concern_text(concern)}</p>
    }
    <dl class="facts">
      <dt>"Answer"</dt>
      <dd><StandingText standing={person.standing}/></dd>
      <dt>"Email"</dt>
      <dd><a href="mailto:{person.email}">{person.email}</a></dd>
      <dt>"Last talked"</dt>
      <dd>{person.talked_at.map(at => locale.moment_date(at)) else "Not noted yet"}</dd>
    </dl>
    <div class="row"><TalkedButton case_id={shown.id} person={person}/></div>
  </div>
}

view CloseButton(shown: Case) {
  live decision = calls.deciding_on(shown)

  <button
    on.click={
      detail = "Their answers are erased, and if it had opened, both will see that it's closed. So talk with them first. This can't be undone."
      if await dialog.confirm(
        "Close this connection?",
        detail: detail,
        accept: "Close it",
        is_destructive: true,
      ) {
        await Server.caseload.close(@decision.seen)
      }
    }
  >
    "Close the connection"
  </button>
}
