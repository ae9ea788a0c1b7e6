// The name on an account.
import test_tabs { BrowserTab, css }
import server/scenarios { Checkpoint, TestClient, anonymous, checkpoint, kill, start, wait }
import ./account
import ./helpers {
  address_of, changing_names, close_case, introducing, invited, join, renaming, signed_in,
}
import ./main { play }
import ./reset

with scenarios

fn listed_names(office: BrowserTab) -> List<Text> { office.texts(css("tbody tr > :first-child")) }

test "a name that was put right before someone joined is never shown to them" with test_tabs {
  is_closed = each(true, false)
  play(() => {
    (ines, since) = (signed_in("admin"), checkpoint())
    mistake = ines.send(introducing("Ada", "Sam", relative_name: "Ruth"))
    if is_closed {
      close_case(ines, mistake)
    } else {
      _ = ines.send(changing_names(ines, mistake, relative: "Sam"))
    }

    _ = ines.send(introducing("Ada", "Ruth"))
    if is_closed { _ = ines.send(introducing("Ada", "Sam")) }

    office = ines.open_tab("/people")
    expect listed_names(office) == ["Ada", "Admin", "Ruth", "Sam"]
    for button in ["Change sam@example.com", "Disable"] { office.click(button) }
    expect office.is_visible("Disable Sam?")

    sams = join("Sam", since).open_tab("/")
    expect sams.texts(css("h1")) == ["Hello, Sam"]
    for link in ["Ada", "Account"] { sams.click(link) }
    expect not sams.received_text().contains("Ruth")
  })
}

test "someone who was invited only by mistake has no name until they give one" with test_tabs {
  play(() => {
    (ines, since) = (signed_in("admin"), checkpoint())
    close_case(ines, ines.send(introducing("Ada", "Una", relative_name: "Ruth")))
    expect listed_names(ines.open_tab("/people")) == ["ada@example.com", "Admin", "una@example.com"]

    una = join("Una", since)
    tab = una.open_tab("/")
    expect tab.texts(css("h1")) == ["Hello"] and tab.count(css(".connections li")) == 0
    tab.click("Account")
    expect tab.value("Your name") == ""
    expect not tab.received_text().contains("Ruth") and not tab.received_text().contains("Ada")
    tab.type("Your name", "  ")
    tab.click("Save name")
    expect not tab.is_visible("Your name is saved.")
    tab.type("Your name", "Una")
    tab.click("Save name")

    id = ines.send(introducing("Bea", "Una", relative_name: "Mrs Hill"))
    _ = ines.send(changing_names(ines, id, relative: "Mrs Hall"))
    expect una.send(Server.connections.one(id)).my_name == "Mrs Hall"
    expect una.open_tab("/").texts(css("h1")) == ["Hello, Una"]
  })
}

test "a connection under another name changes nothing for someone who has joined" with test_tabs {
  play(() => {
    (ines, since) = (signed_in("admin"), checkpoint())
    _ = ines.send(introducing("Ada", "Ruth"))
    (ada, tom) = (join("Ada", since), invited("Tom").0)
    tab = ada.open_tab("/")
    wait(2s)
    received = Text(tab.received_text().trim())

    id = ines.send(introducing("Ada", "Tom", "Birth father", adoptee_name: "Adaeze"))
    tom.send(Server.connections.leave(id))
    close_case(ines, id)
    wait(2s)
    expect tab.texts(css("h1")) == ["Hello, Ada"] and tab.received_text().trim() == received
  })
}

// ## Any run of events, against a model of the rule in NOTES.md

type Invitee = ada | ruth | sam

// Each number picks one of the connections so far. Every name that a step gives is a new one.
type NameStep =
  | connect(Invitee, Invitee)
  | change_names(u8)
  | close(u8)
  | agree(u8)
  | say_no(u8)
  | choose_a_password(Invitee)
  | name_themselves(Invitee)
  | invite_by_name(Invitee)
  | restart

type NameSteps = List<NameStep> where it.size <= 14

data ModeledAccount { has_joined: Bool = false, own_name: Text? = none }

data ModeledConnection {
  id: Text,
  people: List<Invitee>,
  names: List<Text>,
  is_agreed: Bool = false,
  is_closed: Bool = false,
}

data NameModel {
  began: Checkpoint,
  accounts: Map<Invitee, ModeledAccount> = Map(),
  connections: List<ModeledConnection> = [],  // The oldest comes first.
}

fn NameModel.name_of(self, who: Invitee) -> Text? {
  known = try @accounts.get(who)
  if known.has_joined or known.own_name is not none { return known.own_name }
  for it in @connections {
    if it.is_closed and not it.is_agreed { continue }
    if it.people.find(who) is some(i) { return it.names[i] }
  }

  none
}

fn NameModel.has_joined(self, who: Invitee) -> Bool { @accounts.get(who)?.has_joined == true }

fn NameModel.take_step(edit self, ines: TestClient, step: NameStep, name: KnownAs) {
  match step {
    :connect(adoptee, relative) => {
      call = introducing(
        adoptee.name,
        relative.name,
        adoptee_name: "{name} A",
        relative_name: "{name} R",
      )
      id = ines.send(call) catch _ { return }
      for who in [adoptee, relative] { _ = @accounts.get_or_insert(who, ModeledAccount {}) }
      names: List<Text> = ["{name} A", "{name} R"]
      @connections.push(ModeledConnection { id, people: [adoptee, relative], names })
    }
    :change_names(n) | :close(n) | :agree(n) | :say_no(n) => if not @connections.is_empty() {
      @change_connection(ines, Int(n) % @connections.size, step, name)
    }
    :choose_a_password(who) => if @accounts.has(who) {
      if @has_joined(who) {
        wait(10m)
        anonymous().send(Server.reset.send_link(address_of(who.name)))
      }

      wait(1m)  // A newer link may be on its way.
      _ = join(who.name, @began)
      @accounts[who] = ModeledAccount { has_joined: true, own_name: @name_of(who) }
    }
    :name_themselves(who) => if @has_joined(who) {
      person = signed_in(who.name)
      _ = person.send(renaming(person, name))
      @accounts[who] = ModeledAccount { has_joined: true, own_name: name }
    }
    :invite_by_name(who) => {
      reply = ines.post_call(Server.people.invite(name, address_of(who.name), :member))
      expect (reply.status() < 300) != @has_joined(who)
      if not @has_joined(who) { @accounts[who] = ModeledAccount { own_name: name } }
    }
    :restart => {
      kill()
      start([])
    }
  }
}

fn NameModel.change_connection(edit self, ines: TestClient, i: Int, step: NameStep, name: KnownAs) {
  (id, relative) = (copy @connections[i].id, @connections[i].people[1])
  match step {
    :change_names(_) => {
      _ = ines.send(changing_names(ines, id, adoptee: "{name} A", relative: "{name} R"))
      @connections[i].names = ["{name} A", "{name} R"]
    }
    :close(_) => {
      close_case(ines, id)
      @connections[i].is_closed = true
    }
    :agree(_) => if @has_joined(relative) {
      signed_in(relative.name).send(Server.connections.agree(id)) catch _ { return }
      @connections[i].is_agreed = true
    }
    else => if @has_joined(relative) {
      _ = signed_in(relative.name).post_call(Server.connections.leave(id))
    }
  }
}

fn check_names(steps: [NameStep]) {
  play(() => {
    ines = signed_in("admin")
    var model = NameModel { began: checkpoint() }
    for number, step in steps {
      wait(1s)
      model.take_step(ines, step, "Name {number}")
      listed = ines.send(Server.people.list())
      for who, known in model.accounts {
        (name, address) = (model.name_of(who), address_of(who.name))
        expect listed.first_where(it => it.email == address)?.name == (name else address)
        if known.has_joined {
          expect signed_in(who.name).send(Server.account.my_name()) == name
        }
      }
    }
  })
}

test "an account's name follows its oldest connection until its owner joins, and then only them" (
  steps: NameSteps,
) {
  check_names([NameStep.connect(:ada, :sam)] + steps)
}

test "a connection that's closed after the relative agreed still names an adoptee who hasn't joined" {
  check_names([
    :connect(:ada, :sam),
    :connect(:ada, :ruth),
    :choose_a_password(:sam),
    each(NameStep.agree(0), NameStep.say_no(0)),
    :close(0),
    :close(1),
    :choose_a_password(:ada),
    :connect(:ada, :ruth),
    :choose_a_password(:ada),
  ])
}
