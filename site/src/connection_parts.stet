// The pieces that the first screen's cards share with a connection's own screen.
import avatar { Avatar }
import ../../src/connections { MyConnection }

// The other person. `children` is the heading that has their name.
pub view Who(connection: MyConnection, children: view()) {
  <div class="who">
    <Avatar name={connection.their_name}/>
    <hgroup>
      children()
      <p>
        match connection.relationship {
          some(relationship) => "{relationship}"
          none => "With {connection.intermediary} as your intermediary"
        }
      </p>
    </hgroup>
  </div>
}
