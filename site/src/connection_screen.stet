// One connection, as the adoptee or the relative sees it.
import ../../src/connections { MyConnection }
import ./connection_parts { Who }
import ./layout { Shell }

view ConnectionScreen(id: Text) at "/connections/{id}" in Shell {
  live connection = await Server.connections.one(id)

  <Who connection={@connection}><h1>"You and {@connection.their_name}"</h1></Who>
  if @connection.stage is :invited { <Invitation connection={@connection}/> }
}

view Invitation(connection: MyConnection) {
  live them = connection.their_name

  <div class="card stack invitation">
    <h2>"Would you like to take part?"</h2>
    <p>
      "{connection.intermediary} has set up a private connection between you and {@them}. Taking part doesn't commit you to any contact."
    </p>
    <ul>
      <li>"You each say what you'd welcome for now: quiet, letters, calls or meeting."</li>
      <li>"You both see only the gentler of the two choices. It starts at quiet."</li>
      <li>"You can step back, or leave, whenever you need to."</li>
      <li>
        "{@them} will know you as “{connection.my_name}”, and sees nothing here unless you agree."
      </li>
    </ul>
    <div class="row">
      <button class="primary" on.click={await Server.connections.agree(connection.id)}>
        "I agree to take part"
      </button>
    </div>
  </div>
}
