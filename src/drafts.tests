// Saving and discarding a draft, from one screen or several.
import test_tabs { css }
import server/scenarios { becomes_true, wait }
import ./connections
import ./helpers { Family, box, close_case, connected, draft_of, introduced, saving }
import ./main { play }

with scenarios

test "a draft is saved at quiet, is there on another device, and goes when it's blank"
    with test_tabs {
  play(() => {
    Family { ada, ruth, id, .. } = connected()
    (laptop, ruths) = (ada.open_tab("/connections/{id}"), ruth.open_tab("/connections/{id}"))
    wait(2s)
    received = ruths.received_text()
    laptop.type(box, " Dear Ruth,\n\nHello. ")
    expect laptop.is_visible("18 of 10,000 characters")
    laptop.click("Save draft")
    phone = ada.open_tab("/connections/{id}", browser: "phone")
    expect phone.value(box) == "Dear Ruth,\n\nHello."

    phone.type(box, " \n")
    phone.click("Save draft")
    expect becomes_true(5s, () => laptop.value(box) == "") and draft_of(ada, id) == ""
    wait(2s)
    expect ruths.received_text() == received
  })
}

test "only someone who is taking part saves a draft" {
  play(() => {
    Family { ines, ada, ruth, id } = introduced()
    eager = saving(ruth, id, "Dear Ada,")
    expect ruth.send(eager) fails e and e.message == "Agree to take part before you write."
    expect ada.send(eager) fails e and e.kind is :not_found
    ruth.send(Server.connections.agree(id))
    expect ines.send(eager) fails e and e.kind is :not_found
    ruth.send(eager)
    expect (draft_of(ruth, id), draft_of(ada, id)) == ("Dear Ada,", "")
  })
}

test "a draft that's too long is refused, and all of it stays in the box" with test_tabs {
  play(() => {
    Family { ada, id, .. } = connected()
    (tab, too_long) = (ada.open_tab("/connections/{id}"), "é".repeat(10_001))
    tab.paste(box, too_long)
    tab.click("Save draft")
    expect tab.is_visible("Keep your letter to 10,000 characters.")
    expect tab.is_visible("10,001 of 10,000 characters") and tab.value(box) == too_long
    expect ada.send(saving(ada, id, too_long)) fails e and e.kind is :invalid
    expect draft_of(ada, id) == ""

    ada.send(saving(ada, id, "\u{a0}{"é".repeat(10_000)} "))
    expect draft_of(ada, id) == "é".repeat(10_000)
  })
}

test "a second device shows all of a newer draft, and doesn't save over it" with test_tabs {
  first = "{"Dear Ruth, ".repeat(40)}the end."
  (button, kept) = each(
    ("Keep both", "{first}\n\nHello"),
    ("Keep what's in the box", "Hello"),
    ("Use the newer draft", "{first}"),
  )
  is_held_up = each(false, true)
  play(() => {
    Family { ada, id, .. } = connected()
    phone = ada.open_tab("/connections/{id}")
    phone.type(box, "Hello")
    if is_held_up {
      phone.set_network(:offline)
      phone.click("Save draft")
    }

    ada.send(saving(ada, id, first))
    phone.set_network(:ok)
    for _ in 0..2 {
      wait(20s)
      phone.click("Save draft")
      expect phone.has_text(css(".letter-box"), "Your draft has changed on another screen")
      expect phone.texts(css(".newer-draft .paper")) == [first]
      expect (phone.value(box), draft_of(ada, id)) == ("Hello", first)
    }

    wait(1s)
    for press in [button, "Save draft"] { phone.click(press) }
    expect (phone.value(box), draft_of(ada, id)) == (kept, kept)
    expect phone.count(css(".newer-draft")) == 0
  })
}

test "a screen that's out of date can't erase a draft, or bring back one that was discarded" {
  play(() => {
    Family { ada, id, .. } = connected()
    (erasing, late) = (saving(ada, id, ""), saving(ada, id, "Old"))
    ada.send(saving(ada, id, "New"))
    expect ada.send(erasing) fails e and e.code == "newer_draft"
    expect draft_of(ada, id) == "New"
    ada.send(saving(ada, id, ""))
    expect ada.send(late) fails e and e.code == "newer_draft"
  })
}

test "after a leaving or a closing, a draft can only be read or discarded" with test_tabs {
  is_closed = each(true, false)
  play(() => {
    Family { ines, ada, id, .. } = connected()
    ada.send(saving(ada, id, "Dear Ruth,"))
    laptop = ada.open_tab("/connections/{id}")
    laptop.type(box, "Dear Ruth, I")
    if is_closed { close_case(ines, id) } else { ada.send(Server.connections.leave(id)) }
    expect ada.send(saving(ada, id, "Changed")) fails e and e.kind is :forbidden
    expect becomes_true(5s, () => laptop.texts(css(".letter-box .paper")) == ["Dear Ruth,"])
    expect laptop.value(box) == "Dear Ruth, I"

    phone = ada.open_tab("/connections/{id}", browser: "phone")
    expect phone.value(box) == "Dear Ruth," and phone.attribute(box, "readonly") is not none
    expect phone.texts(css(".letter-box button")) == ["Discard my draft"]
    for button in ["Discard my draft", "Discard"] { phone.click(button) }
    expect phone.count(css(".letter-box")) == 0 and draft_of(ada, id) == ""
  })
}
