// The first screen, with a card for each connection that this person is in.
import icons { Icon }
import locale
import router
import ../../src/account
import ../../src/connections { MyAnswer, MyConnection }
import ./connection_parts { Who }
import ./layout { Shell }
import ./pace_parts { Reassurance, SteppingStones }

view Home() at "/" in Shell {
  live name = await Server.account.my_name()
  live mine = await Server.connections.mine()
  live is_staff = await Server.account.is_staff()

  // An intermediary takes part in no connection, so they start at those that they look after.
  task leave_for_caseload {
    if @is_staff { router.replace("/caseload") }
  }

  if not @is_staff { <MyConnections name={@name} mine={@mine}/> }
}

view MyConnections(name: Text?, mine: List<MyConnection>) {
  <hgroup>
    <h1>
      if name is some(given) { "Hello, {given}" } else { "Hello" }
    </h1>
    <p>"There's no right speed for this, and nothing here is a promise."</p>
  </hgroup>
  if mine.is_empty() {
    <div class="empty">
      <Icon name={icons.sprout}/>
      <p>"There's nothing to do yet. When a connection is ready, it will appear here."</p>
    </div>
  }
  <ul class="connections">
    for connection in mine { <ConnectionCard connection={connection}/> }
  </ul>
}

view ConnectionCard(connection: MyConnection) {
  <li class="card stack">
    <Who connection={connection}>
      <h2><a href="/connections/{connection.id}">{connection.their_name}</a></h2>
    </Who>
    if connection.has_sealed_letter {
      <p class="badge primary"><Icon name={icons.mail}/>"A letter is waiting"</p>
    }
    match connection.stage {
      :invited => <p class="badge primary">"An invitation for you"</p>
      :left => <p class="muted">"You're no longer taking part."</p>
      :closed => <p class="muted">"This connection has been closed."</p>
      :open => {
        <div class="stack">
          <p class="eyebrow muted">"What you both welcome for now"</p>
          <SteppingStones shared={connection.shared_level}/>
        </div>
        <Reassurance text={connection.their_reassurance} writer={connection.their_name}/>
        <NextCheckIn answer={connection.my_answer}/>
      }
    }
  </li>
}

view NextCheckIn(answer: MyAnswer?) {
  match answer {
    none => <p class="badge primary next">"Ready for your first check-in"</p>
    some(given) => match given.freshness {
      :current => <p class="muted next">
        "Your answer holds until {locale.moment_date(given.lapses_at, :long)}"
      </p>
      :due => <p class="badge primary next">"Time to check in again"</p>
      :lapsed => <p class="badge warning next">"Your answer has lapsed"</p>
    }
  }
}
