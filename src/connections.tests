import test_tabs { css }
import server/scenarios { TestClient, anonymous, becomes_true, checkpoint }
import ./introductions { intermediary, introducing }
import ./main { play }
import ./people { invited }

with scenarios

// The people in most scenes. Ines looks after connection `id`, between Ada and her mother Ruth.
pub data Family { ines: TestClient, ada: TestClient, ruth: TestClient, id: Text }

// Ruth hasn't agreed yet.
pub fn introduced() -> Family {
  (ines, ada, ruth) = (intermediary("Ines"), invited("Ada").0, invited("Ruth").0)
  id = ines.send(introducing("Ada", "Ruth"))
  Family { ines, ada, ruth, id }
}

pub fn connected() -> Family {
  family = introduced()
  family.ruth.send(Server.connections.agree(family.id))
  family
}

// Connects another relative to Ada, and returns them and that connection's id.
pub fn Family.add_relative(self, name: Str) -> (TestClient, Text) {
  (relative, id) = (invited(name).0, @ines.send(introducing("Ada", name)))
  relative.send(Server.connections.agree(id))
  (relative, id)
}

test "the adoptee sees a connection only once the relative has agreed" with test_tabs {
  play(() => {
    Family { ada, ruth, id, .. } = introduced()
    (adas, ruths) = (ada.open_tab("/"), ruth.open_tab("/"))
    expect adas.has_text(css(".empty"), "There's nothing to do yet.")
    expect ada.send(Server.connections.one(id)) fails e and e.kind is :not_found
    expect ada.send(Server.connections.agree(id)) fails e and e.kind is :not_found

    expect ruths.is_visible("An invitation for you")
    ruths.click("Ada")
    ruths.click("I agree to take part")
    expect becomes_true(5s, () => adas.texts(css(".who h2, .who p")) == ["Ruth", "Birth mother"])
  })
}

test "the adoptee sees each of her connections, and a relative only their own" with test_tabs {
  play(() => {
    family = connected()
    (sam, sams_id) = family.add_relative("Sam")
    expect family.ada.open_tab("/").texts(css(".connections h2")) == ["Ruth", "Sam"]
    expect sam.send(Server.connections.mine()).map(it => it.id) == [sams_id]

    for outsider in [sam, family.ines] {
      expect outsider.send(Server.connections.one(family.id)) fails e and e.kind is :not_found
      expect outsider.send(Server.connections.agree(family.id)) fails e and e.kind is :not_found
    }

    expect anonymous().send(Server.connections.one(family.id)) fails e and e.kind is :signed_out
  })
}
