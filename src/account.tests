import test_tabs { open_tab }
import server/scenarios { anonymous }
import ./connections
import ./helpers { Family, connected, invited, sign_in_by_form }
import ./main { play }

test "signing in takes the right password, which its owner can change" with scenarios, test_tabs {
  play(() => {
    (_, tab) = (invited("ann"), open_tab("/"))
    sign_in_by_form(tab, "ann", "a-wrong-one")
    expect tab.is_visible("Those details don't match an account.")
    sign_in_by_form(tab, "ann", "a-password")
    tab.visit("/account")
    tab.type("Current password", "a-password")
    tab.type("New password", "another-password")
    tab.click("Change password")
    expect tab.is_visible("Your password has been changed.")
  })
}

test "an account's name may have 100 characters" with scenarios, test_tabs {
  play(() => {
    Family { ada, ruth, id, .. } = connected()
    tab = ada.open_tab("/account")
    tab.type("Your name", "é".repeat(101))
    tab.click("Save name")
    expect tab.is_visible("Enter a name of up to 100 characters.")
    expect ada.send(Server.account.my_name()) == "Ada"

    tab.type("Your name", "é".repeat(100))
    tab.click("Save name")
    expect ada.send(Server.account.my_name()) == "é".repeat(100)
    expect ruth.send(Server.connections.one(id)).their_name == "Ada"
  })
}

test "a stranger can't create an account" with scenarios {
  play(() => {
    joining = `{"name":"Mal","email":"mal@example.com","password":"a-password"}`
    expect anonymous().post("/_calls/account/join", joining).status() >= 400
    expect anonymous().send(Server.account.sign_in("mal@example.com", "a-password")) fails _
  })
}
