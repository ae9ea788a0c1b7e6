// A simulated server has no limit on its memory, so test/full_server.py fills a real one.
import json
import test_tabs { css }
import server/scenarios { kill, start, stored_rows, wait }
import ./helpers {
  Family, at_letters, box, draft_of, from_now, letters_of, mails, quiet_refusal, saving, send_from,
  sending, write,
}
import ./main { play }

with scenarios

fn room_taken() -> Int { json.decode<TakenRoom>(stored_rows("room")[0].value).taken }

data TakenRoom { taken: Int, limit: Int? }
TakenRoom is json.Json

test "each copy and draft takes room until it's removed, and a restart counts the same" {
  play(() => {
    Family { ada, ruth, id, .. } = at_letters()
    for words in ["Dear Ada, hello", " Dear 🌱 "] { ruth.send(saving(ruth, id, words)) }
    ada.send(saving(ada, id, "Dear"))
    expect room_taken() == 13
    write(ada, id, "Dear Ruth")
    ruth.send(Server.letters.open(id, 1))
    expect room_taken() == 9 + 2 * 1_009
    kill()
    start([])
    expect room_taken() == 9 + 2 * 1_009

    ada.send(Server.letters.remove(id, 1))
    expect room_taken() == 9 + 1_009
    ruth.send(Server.letters.remove(id, 1))
    ruth.send(saving(ruth, id, ""))
    expect room_taken() == 0
  })
}

test "if other data has filled the server, a letter or a draft is refused, and stays in the box"
    with test_tabs {
  is_sent = each(true, false)
  play(() => {
    Family { ada, ruth, id, .. } = at_letters()
    ada.send(saving(ada, id, "Dear"))
    (tab, since) = (ada.open_tab("/connections/{id}"), from_now())
    tab.type(box, "Dear Ruth, ")
    runtime.simulate_memory_shortage(true)
    if is_sent { send_from(tab) } else { tab.click("Save draft") }
    wait(1m)
    expect tab.has_text(css(".form-error"), "no room") and tab.value(box) == "Dear Ruth, "
    expect letters_of(ada, id).is_empty() and letters_of(ruth, id).is_empty()
    expect draft_of(ada, id) == "Dear" and mails(since) == [0, 0, 0]

    runtime.simulate_memory_shortage(false)
    send_from(tab)
    expect letters_of(ada, id) == ["Dear Ruth,"]
  })
}

test "quiet, a wait and a newer draft are each refused as that, even with no room" {
  play(() => {
    Family { ada, ruth, id, .. } = at_letters()
    stale = sending(ruth, id, "Dear Ada")
    ruth.send(saving(ruth, id, "Dear"))
    write(ada, id, "Dear Ruth")
    runtime.simulate_memory_shortage(true)
    expect ruth.send(stale) fails e and e.code == "newer_draft"
    expect write(ada, id, "Again") fails e and e.code == "too_soon"
    runtime.simulate_memory_shortage(false)
    ruth.send(Server.check_ins.step_back(id))
    runtime.simulate_memory_shortage(true)
    expect write(ada, id, "Again") fails e and e.message == quiet_refusal
  })
}
