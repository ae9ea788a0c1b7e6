// The example in README.md, step by step.
import test_tabs { BrowserTab, css, open_tab }
import server/scenarios { Checkpoint, checkpoint }
import ./helpers { mailed_code, sign_in_by_form }
import ./main { play }

fn follow_invitation(tab: BrowserTab, name: Str, since: Checkpoint) {
  tab.visit("/reset#{mailed_code(name, since)}")
  tab.type("Password", "a-long-password")
  for button in ["Set password", "Sign in with it"] { tab.click(button) }
  sign_in_by_form(tab, name, "a-long-password")
}

test "two people are connected, check in, and both see the gentler level"
    with scenarios, test_tabs {
  play(() => {
    (tab, before_set_up) = (open_tab("/"), checkpoint())
    sign_in_by_form(tab, "admin", "a-password")
    tab.click("Set up a connection")
    tab.type("Adoptee's name", "Ada")
    tab.type("Adoptee's email", "ada@example.com")
    tab.type("Relative's name", "Ruth")
    tab.type("Relative's email", "ruth@example.com")
    tab.type("Relationship", "Birth mother")
    tab.click("Set up the connection")

    follow_invitation(tab, "ruth", before_set_up)
    before_yes = checkpoint()
    for button in ["Ada", "I agree to take part", "Check in", "Letters", "Save my answer"] {
      tab.click(button)
    }

    expect tab.texts(css(".together h2")) == ["Quiet"]

    follow_invitation(tab, "ada", before_yes)
    for button in ["Ruth", "Check in", "Meeting", "Save my answer"] { tab.click(button) }
    expect tab.texts(css(".together hgroup > *"))[..2]
      == ["What you both welcome for now", "Letters"]

    tab.click("Sign out")
    sign_in_by_form(tab, "ruth", "a-long-password")
    expect tab.texts(css(".stones .reached")) == ["Quiet", "Letters"]
  })
}
