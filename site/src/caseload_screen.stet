// An intermediary's first screen: who may need a conversation, and then every connection.
import avatar { Avatar }
import fields
import icons { Icon }
import extra/data_table
import ../../src/caseload { Case, CasePerson, Concern }
import ./case_parts { StandingText, TalkedButton }
import ./layout { Shell }

view CaseloadScreen() at "/caseload" in Shell {
  live cases = await Server.caseload.list()
  live waiting = who_is_waiting(@cases)

  <title>"Your connections"</title>
  <header>
    <hgroup>
      <h1>"Your connections"</h1>
      <p>"You see who has answered, and never what they chose or wrote."</p>
    </hgroup>
    <a class="button primary" href="/introduce"><Icon name={icons.plus}/>"Set up a connection"</a>
  </header>
  if @cases.is_empty() {
    <div class="empty">
      <Icon name={icons.sprout}/>
      <p>"When an adoptee and a relative are ready, set up a connection between them."</p>
    </div>
  } else {
    <div class="card stack concerns">
      <h2>"May need a conversation " <span class="badge">"{@waiting.size}"</span></h2>
      if @waiting.is_empty() { <p class="muted">"Nobody is waiting on you just now."</p> }
      <ul class="list">
        for row in @waiting key "{row.case_id} {row.person.side.name}" { <WaitingRow row={row}/> }
      </ul>
    </div>
    <CaseTable cases={@cases}/>
  }
}

data Waiting { case_id: Text, person: CasePerson, other_name: Text, first: Concern }

// Those who have asked come first, and then whoever has waited longest.
fn who_is_waiting(cases: [Case]) -> List<Waiting> {
  var waiting = List<Waiting>()
  for shown in cases {
    for (person, other) in [(shown.adoptee, shown.relative), (shown.relative, shown.adoptee)] {
      first = person.concerns.first() else continue
      waiting.push(Waiting { case_id: shown.id, person, other_name: other.name, first })
    }
  }

  waiting.sorted_by(row => (row.first.reason != :asked_to_talk, row.first.since))
}

view WaitingRow(row: Waiting) {
  <li>
    <Avatar name={row.person.name}/>
    <div>
      <a href="/caseload/{row.case_id}">
        <strong>{row.person.name}</strong>", with {row.other_name}"
      </a>
      for concern in row.person.concerns key concern.reason {
        <small>{case_parts.concern_text(concern)}</small>
      }
    </div>
    if row.first.reason is :left | :disabled {
      <a class="button" href="/caseload/{row.case_id}">"Review and close"</a>
    } else {
      <TalkedButton case_id={row.case_id} person={row.person}/>
    }
  </li>
}

// The table sorts and searches these fields.
data CaseRow {
  id: Text,
  adoptee: Text,
  adoptee_standing: Text,
  relative: Text,
  relationship: Text,
  relative_standing: Text,
}

CaseRow is fields.Fields

fn CaseRow.new(shown: Case) -> CaseRow {
  CaseRow {
    id: shown.id,
    adoptee: shown.adoptee.name,
    adoptee_standing: case_parts.standing_text(shown.adoptee.standing),
    relative: shown.relative.name,
    relationship: shown.relationship,
    relative_standing: case_parts.standing_text(shown.relative.standing),
  }
}

view CaseTable(cases: List<Case>) {
  live columns = [
    data_table.column("adoptee", "Adoptee"),
    data_table.column("adoptee_standing", "Adoptee's answer", sortable: false),
    data_table.column("relative", "Relative"),
    data_table.column("relationship", "Relationship"),
    data_table.column("relative_standing", "Relative's answer", sortable: false),
  ]

  live by_id = Map.of(cases, shown => (shown.id, shown))
  live table =
    data_table.table(cases.map(it => CaseRow(it)), row => row.id, @columns, default_sort: "adoptee")

  <section>
    <header>
      <h2>"Everyone"</h2><data_table.Search table={@table} label="Search connections"/>
    </header>
    <data_table.Table table={@table} label="Connections">
      view cell(row, field) {
        shown = @by_id.get(row.id) else return
        match field {
          "adoptee" => <a
            class="row-link"
            href="/caseload/{row.id}"
            aria-label="{row.adoptee} and {row.relative}"
          >
            {row.adoptee}
          </a>
          "adoptee_standing" => <StandingText standing={shown.adoptee.standing}/>
          "relative_standing" => <StandingText standing={shown.relative.standing}/>
          else => "{@table.cell_text(row, field)}"
        }
      }
    </data_table.Table>
    <data_table.Footer table={@table}/>
  </section>
}
