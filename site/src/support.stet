// The way to reach the intermediary, which is open at every stage.
import icons { Icon }
import ../../src/connections { MyConnection }

pub view Support(connection: MyConnection) {
  <div class="card stack support">
    <h2>"Someone to talk to"</h2>
    <p role="status">
      if connection.has_asked_to_talk {
        "You've asked {connection.intermediary} to get in touch. {connection.their_name} isn't told."
      } else {
        "{connection.intermediary} is your intermediary, and can see when an answer lapses, but never what you chose or wrote."
      }
    </p>
    if not connection.has_asked_to_talk {
      <div class="row">
        <button on.click={await Server.connections.ask_to_talk(connection.id)}>
          <Icon name={icons.message_circle}/>
          "Ask to talk"
        </button>
      </div>
    }
  </div>
}
