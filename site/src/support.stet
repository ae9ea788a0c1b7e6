// The way to reach the intermediary, which is open at every stage, and the way out.
import icons { Icon }
import widgets/dialog
import ../../src/connections { MyConnection }
import ./wording

pub view Support(connection: MyConnection) {
  <div class="card stack support">
    <h2>"Someone to talk to"</h2>
    <p role="status">
      if connection.has_asked_to_talk {
        "You've asked {connection.intermediary} to get in touch. {connection.their_name} isn't told."
      } else {
        "{connection.intermediary} is your intermediary, and can see when an answer lapses, but never what you chose or wrote."
      }
    </p>
    if not connection.has_asked_to_talk {
      <div class="row">
        <button on.click={await Server.connections.ask_to_talk(connection.id)}>
          <Icon name={icons.message_circle}/>
          "Ask to talk"
        </button>
      </div>
    }
  </div>
  if connection.stage is :open {
    <button class="link leave" on.click={await offer_to_leave(connection)}>
      "Leave this connection"
    </button>
  }
}

pub fn offer_to_leave(connection: MyConnection) {
  (them, intermediary) = (connection.their_name, connection.intermediary)
  (question, detail, accept) = if connection.stage is :invited {
    (
      "Say no to taking part?",
      "{intermediary} will be told, and can invite you again if you ever ask. If you aren't sure yet, you can just leave the invitation open.",
      "Say no",
    )
  } else {
    (
      "Leave this connection?",
      "Your answer is erased, and {them} sees quiet until {intermediary} has talked with them. {wording.email_notice("leaving", them)} Any letters stay, for both of you. This can't be undone. If you only need time, choose quiet instead.",
      "Leave",
    )
  }

  if await dialog.confirm(question, detail: detail, accept: accept, is_destructive: true) {
    await Server.connections.leave(connection.id)
  }
}
