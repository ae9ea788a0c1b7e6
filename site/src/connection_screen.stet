// One connection, as the adoptee or the relative sees it.
import ../../src/connections { MyConnection }
import ../../src/letters
import ./connection_parts { Who }
import ./layout { Shell }
import ./letter_box { LetterBox }
import ./letter_list { LetterList }
import ./own_answer { OwnAnswer }
import ./pace_parts { Reassurance, SteppingStones }
import ./support { Support }
import ./wording

view ConnectionScreen(id: Text) at "/connections/{id}" in Shell {
  live connection = await Server.connections.one(id)
  live newest = await Server.letters.list(id, false)
  live draft = await Server.letters.draft(id)

  <Who connection={@connection}><h1>"You and {@connection.their_name}"</h1></Who>
  <div class="connection">
    match @connection.stage {
      :invited => <Invitation connection={@connection}/>
      :open => <Together connection={@connection}/>
      :left => <Ending title="You're no longer taking part">
        "Nothing more is asked of you. {@connection.intermediary} has been told, and will talk with {@connection.their_name}."
      </Ending>
      :closed => <Ending title="This connection has been closed">
        "Both of your answers have been erased. You can still ask {@connection.intermediary} to talk it through."
      </Ending>
    }
    if @connection.stage is :open { <OwnAnswer connection={@connection}/> }
    <div class="stack correspondence">
      <LetterList connection={@connection} newest={@newest}/>
      <LetterBox connection={@connection} saved={@draft}/>
    </div>
    <div class="stack aside"><Support connection={@connection}/></div>
  </div>
}

view Together(connection: MyConnection) {
  <div class="card together">
    <hgroup>
      <p class="eyebrow">"What you both welcome for now"</p>
      <h2>{wording.title(connection.shared_level)}</h2>
      <p>{wording.meaning(connection.shared_level)}</p>
    </hgroup>
    <SteppingStones shared={connection.shared_level}/>
    <Reassurance text={connection.their_reassurance} writer={connection.their_name}/>
  </div>
}

view Invitation(connection: MyConnection) {
  live them = connection.their_name

  <div class="card stack invitation">
    <h2>"Would you like to take part?"</h2>
    <p>
      "{connection.intermediary} has set up a private connection between you and {@them}. Taking part doesn't commit you to any contact."
    </p>
    <ul>
      <li>"You each say what you'd welcome for now: quiet, letters, calls or meeting."</li>
      <li>"You both see only the gentler of the two choices. It starts at quiet."</li>
      <li>"While you both welcome letters, you can write to each other here."</li>
      <li>"You can step back, or leave, whenever you need to."</li>
      <li>
        "{@them} will know you as “{connection.my_name}”, and sees nothing here unless you agree."
      </li>
    </ul>
    <div class="row">
      <button class="primary" on.click={await Server.connections.agree(connection.id)}>
        "I agree to take part"
      </button>
      <button on.click={await support.offer_to_leave(connection)}>"No, thank you"</button>
    </div>
  </div>
}

view Ending(title: Str, children: view()) {
  <div class="card stack invitation"><h2>{title}</h2><p>children()</p></div>
}
