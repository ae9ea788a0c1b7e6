// The first screen.
import ../../src/account
import ./layout { Shell }

view Home() at "/" in Shell {
  live name = await Server.account.my_name()

  <h1>"Hello, {@name}"</h1>
}
