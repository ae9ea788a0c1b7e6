// What an intermediary is told of someone whose account is disabled.
import test_tabs { BrowserTab, css }
import server/scenarios { wait }
import ./account { signed_in }
import ./caseload { talk_to_ruth }
import ./check_ins { choose }
import ./connections { Family, connected }
import ./main { play }
import ./people { set_account_disabled }

with scenarios

// Ines signs in each time, since these scenes outlast a session.
fn open_office(address: Str = "/") -> BrowserTab { signed_in("Ines").open_tab(address) }

fn prompts(office: BrowserTab) -> List<Text> {
  office.texts(css(".concerns li a, .concerns li small, .concerns li button"))
}

// It's day 23, and Ruth has lapsed twice. Ines talked to her after the first time.
fn lapsed_again() -> Family {
  family = connected()
  choose(family.ada, family.id, :calls, :year)
  choose(family.ruth, family.id, :calls, :week)
  wait(24h * 15)
  talk_to_ruth(family)
  choose(family.ruth, family.id, :calls, :week, "I'm here.")
  wait(24h * 8)
  family
}

test "a disabled account is raised in place of a lapse, and no conversation settles it"
    with test_tabs {
  play(() => {
    family = lapsed_again()
    set_account_disabled("Ruth", true)
    talk_to_ruth(family)
    for days in [0, 300] {
      wait(24h * days)
      office = open_office()
      expect office.texts(css("td .status")) == ["Answered until Feb 29, 2028", "Account disabled"]
      expect prompts(office) == [
        "Ruth, with Ada",
        "Their account is disabled. The other person hasn't been told.",
        "Review and close",
      ]
      office.close()
    }
  })
}
