import test_tabs { css }
import server/scenarios { anonymous, checkpoint, wait }
import ./account
import ./connections
import ./helpers {
  Family, connected, from_now, intermediary, introduced, introducing, invited, join, mails,
  set_account_disabled, signed_in,
}
import ./main { play }
import ./people

with scenarios

test "setting up a connection invites both people" with test_tabs {
  play(() => {
    (tab, since) = (intermediary("Ines").open_tab("/introduce"), checkpoint())
    tab.type("Adoptee's name", "Ada")
    tab.type("Adoptee's email", "ada@example.com")
    tab.type("Relative's name", "Ruth")
    tab.type("Relative's email", "ADA@example.com")
    tab.type("Relationship", "Birth mother")
    tab.click("Set up the connection")
    expect tab.is_visible("Each person needs an address of their own.")

    tab.type("Relative's email", "ruth@example.com")
    tab.click("Set up the connection")
    for name in ["Ada", "Ruth"] {
      expect join(name, since).send(Server.account.my_name()) == name
    }
  })
}

test "two people get one connection, whichever is called the adoptee" {
  play(() => {
    ines = intermediary("Ines")
    _ = ines.send(introducing("Ada", "Ruth"))
    _ = ines.send(introducing("Ada", "Sam"))
    for again in [introducing("Ada", "Ruth"), introducing("Ruth", "Ada")] {
      expect ines.send(again) fails e and e.message == "These two people already have a connection."
    }
  })
}

test "an intermediary, a disabled account or a mistyped address can't be connected" {
  play(() => {
    (ines, (_, sam_id)) = (intermediary("Ines"), invited("Sam"))
    signed_in("admin").send(Server.people.set_disabled(sam_id, true))
    expect ines.send(introducing("Ines", "Ruth")) fails e and e.message.contains("intermediary's")
    expect ines.send(introducing("Ada", "admin")) fails e and e.message.contains("intermediary's")
    expect ines.send(introducing("Ada", "Sam")) fails e and e.message.contains("is disabled")
    expect ines.send(introducing("Ada", "a b@")) fails e and e.message == "Enter an email address."
  })
}

test "only an intermediary can set up a connection" {
  play(() => {
    expect invited("Ada").0.send(introducing("Ada", "Ruth")) fails e and e.kind is :forbidden
    expect anonymous().send(introducing("Ada", "Ruth")) fails e and e.kind is :signed_out
  })
}

test "people know each other by the connection's names, and not their accounts'" with test_tabs {
  play(() => {
    Family { ines, ada, ruth, id } = connected()
    for (person, name) in [(copy ruth, "Ruth Okafor"), (copy ines, "Ines Silva")] {
      tab = person.open_tab("/account")
      tab.type("Your name", name)
      tab.click("Save name")
    }

    office = ines.open_tab("/caseload/{id}")
    office.click("Change names")
    office.type("Relative's name", "Ruthie")
    office.type("Relationship", "Sister")
    office.click("Save")
    seen = ada.send(Server.connections.one(id))
    expect [seen.my_name, seen.their_name, seen.intermediary] == ["Ada", "Ruthie", "Ines Silva"]
    expect seen.relationship == "Sister"
    expect ruth.open_tab("/").texts(css(".who h2, .who p"))
      == ["Ada", "With Ines Silva as your intermediary"]
  })
}

test "a connection's names and relationship may each have 40 characters" with test_tabs {
  play(() => {
    Family { ines, ada, id, .. } = connected()
    (longest, too_long) = ("é".repeat(40), "é".repeat(41))
    office = ines.open_tab("/caseload/{id}")
    office.click("Change names")
    for (name, relationship, refusal) in [
      (copy too_long, Text("Birth mother"), "Enter a name of up to 40 characters."),
      (copy longest, too_long, "Say how they're related, in up to 40 characters."),
    ] {
      office.type("Relative's name", name)
      office.type("Relationship", relationship)
      office.click("Save")
      expect office.is_visible(refusal)
      expect ada.send(Server.connections.one(id)).their_name == "Ruth"
    }

    office.type("Relationship", longest)
    office.click("Save")
    seen = ada.send(Server.connections.one(id))
    expect seen.their_name == longest and seen.relationship == longest
  })
}

test "both forms that ask for the relationship say that the relative doesn't see it"
    with test_tabs {
  play(() => {
    Family { ines, id, .. } = connected()
    hint = "The adoptee sees this, but the relative doesn't."
    expect ines.open_tab("/introduce").is_visible(hint)
    office = ines.open_tab("/caseload/{id}")
    office.click("Change names")
    expect office.has_text(css("dialog"), hint)
  })
}

test "a reminder replaces an invitation that has expired" with test_tabs {
  play(() => {
    ines = intermediary("Ines")
    id = ines.send(introducing("Ada", "Ruth"))
    wait(24h * 8)
    since = checkpoint()
    ines.open_tab("/caseload/{id}").click("Email a reminder to Ruth")
    expect join("Ruth", since).send(Server.connections.one(id)).stage is :invited
  })
}

test "no reminder goes to someone who has left or turned emails off, or from a colleague" {
  play(() => {
    Family { ines, ada, ruth, id } = connected()
    ada.send(Server.nudges.set_wanted(false))
    ruth.send(Server.connections.leave(id))
    expect ines.send(Server.introductions.remind(id, :adoptee)) fails e
      and e.message.contains("emails off")
    expect ines.send(Server.introductions.remind(id, :relative)) fails e
      and e.message.contains("no longer")

    omar = intermediary("Omar")
    shown = ines.send(Server.introductions.names(id))
    expect omar.send(Server.introductions.remind(id, :adoptee)) fails e and e.kind is :not_found
    expect omar.send(Server.introductions.names(id)) fails e and e.kind is :not_found
    expect omar.send(Server.introductions.rename(id, Edit.of(shown, shown))) fails e
      and e.kind is :not_found
  })
}

test "no reminder goes to someone who is disabled" {
  play(() => {
    Family { ines, id, .. } = connected()
    since = from_now()
    set_account_disabled("Ruth", true)
    expect ines.send(Server.introductions.remind(id, :relative)) fails e
      and e.message == "That account is disabled. An admin can enable it."
    expect mails(since) == [0, 0, 0]
  })
}

test "another relative is added without typing the adoptee in again" with test_tabs {
  play(() => {
    Family { ines, ada, id, .. } = connected()
    office = ines.open_tab("/caseload/{id}")
    office.click("Connect Ada with another relative")
    office.type("Relative's name", "Sam")
    office.type("Relative's email", "sam@example.com")
    office.type("Relationship", "Half-brother")
    office.click("Set up the connection")
    expect office.is_visible("Ada and Sam") and office.is_visible("ada@example.com")
    expect not ada.open_tab("/introduce").is_visible("Set up the connection")
  })
}

test "the adoptee isn't called to look at a connection that they can't see yet" {
  play(() => {
    Family { ines, id, .. } = introduced()
    expect ines.send(Server.introductions.remind(id, :adoptee)) fails e
      and e.message.contains("nothing to look at")
    ines.send(Server.introductions.remind(id, :relative))
  })
}
