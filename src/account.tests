// Scenes get their users from `signed_in`, and from `invited` in people.tests.
import calls { ExportCall }
import test_tabs { BrowserTab, open_tab }
import server/scenarios { Checkpoint, TestClient, anonymous, as_user, becomes_true, last_as_reply }
import ./connections { Family, connected }
import ./main { play }
import ./people { invited }
import ./reset

pub fn address_of(name: Str) -> Text { "{name.lower_ascii()}@example.com" }

// Returns the code in the newest mail to them, which starts with a link that ends in it.
pub fn mailed_code(name: Str, since: Checkpoint) -> Text {
  to_them: Text = "MAIL {address_of(name)}"
  expect becomes_true(20s, () => not since.outgoing_calls(to_them).is_empty())
  line = copy last_as_reply(since.outgoing_calls(to_them)).body.lines()[0]
  Text(line.cut('#').1 else line)
}

// Chooses a password by the newest mail that they've been sent, and signs in.
pub fn join(name: Str, since: Checkpoint) -> TestClient {
  anonymous().send(Server.reset.set_password(mailed_code(name, since), "a-password"))
  signed_in(name)
}

// The settings in `play` add an admin, who is `signed_in("admin")`.
pub fn signed_in(name: Str) -> TestClient {
  signing_in = Server.account.sign_in("{name}@example.com", "a-password")
  as_user(name).with_login(anonymous().post_call(signing_in))
}

// The call that this person's form would make if they opened it now.
pub fn renaming(person: TestClient, name: UserName) -> ExportCall<UserName?> {
  shown = person.send(Server.account.my_name()) catch _ { none }
  Server.account.rename(Edit.of(shown, name))
}

pub fn sign_in_by_form(tab: BrowserTab, name: Str, password: Str) {
  tab.type("Email", "{name}@example.com")
  tab.type("Password", password)
  tab.click("Sign in")
}

test "signing in takes the right password, which its owner can change" with scenarios, test_tabs {
  play(() => {
    (_, tab) = (invited("ann"), open_tab("/"))
    sign_in_by_form(tab, "ann", "a-wrong-one")
    expect tab.is_visible("Those details don't match an account.")
    sign_in_by_form(tab, "ann", "a-password")
    tab.visit("/account")
    tab.type("Current password", "a-password")
    tab.type("New password", "another-password")
    tab.click("Change password")
    expect tab.is_visible("Your password has been changed.")
  })
}

test "an account's name may have 100 characters" with scenarios, test_tabs {
  play(() => {
    Family { ada, ruth, id, .. } = connected()
    tab = ada.open_tab("/account")
    tab.type("Your name", "é".repeat(101))
    tab.click("Save name")
    expect tab.is_visible("Enter a name of up to 100 characters.")
    expect ada.send(Server.account.my_name()) == "Ada"

    tab.type("Your name", "é".repeat(100))
    tab.click("Save name")
    expect ada.send(Server.account.my_name()) == "é".repeat(100)
    expect ruth.send(Server.connections.one(id)).their_name == "Ada"
  })
}

test "a stranger can't create an account" with scenarios {
  play(() => {
    joining = `{"name":"Mal","email":"mal@example.com","password":"a-password"}`
    expect anonymous().post("/_calls/account/join", joining).status() >= 400
    expect anonymous().send(Server.account.sign_in("mal@example.com", "a-password")) fails _
  })
}
