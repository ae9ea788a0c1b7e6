// The first screen, with a card for each connection that this person is in.
import icons { Icon }
import ../../src/account
import ../../src/connections { MyConnection }
import ./connection_parts { Who }
import ./layout { Shell }

view Home() at "/" in Shell {
  live name = await Server.account.my_name()
  live mine = await Server.connections.mine()

  <hgroup>
    <h1>"Hello, {@name}"</h1>
    <p>"There's no right speed for this, and nothing here is a promise."</p>
  </hgroup>
  if @mine.is_empty() {
    <div class="empty">
      <Icon name={icons.sprout}/>
      <p>"There's nothing to do yet. When a connection is ready, it will appear here."</p>
    </div>
  }
  <ul class="connections">
    for connection in @mine { <ConnectionCard connection={connection}/> }
  </ul>
}

view ConnectionCard(connection: MyConnection) {
  <li class="card stack">
    <Who connection={connection}>
      <h2><a href="/connections/{connection.id}">{connection.their_name}</a></h2>
    </Who>
    if connection.stage is :invited {
      <p class="badge primary">"An invitation for you"</p>
    }
  </li>
}
