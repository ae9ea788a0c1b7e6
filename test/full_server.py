#!/usr/bin/env python3
# Has one family fill the built server with letters, and checks that another can still ask for less.
import itertools, time
from served import Person, Refusal, connect, mailed_codes, serving, signed_in, wait_until


def nudges(name):
    return open("log").read().count(f'to "{name}@example.com": "For when you have a moment"')


def settled_nudges(name):
    while True:
        count = nudges(name)
        time.sleep(0.5)
        if nudges(name) == count:
            return count


def totals(people, id):
    return [it.call("letters/list", id=id, wants_all=False)["total"] for it in people]


def has_room(person, export, id, words):
    try:
        person.write(export, id, words)
        return True
    except Refusal as refusal:
        assert "There's no room" in str(refusal), refusal
        return False


# Returns how many letters went.
def fill(writers, id, words):
    for sent in itertools.count():
        if not has_room(writers[sent % 2], "letters/send", id, words):
            return sent


def check(megabytes, length, is_restarted):
    with serving(STET_MEMORY=f"{megabytes}M") as server:
        bea, tom, id = connect("bea", "tom", "calls")
        bea.write("letters/send", id, "Dear Tom")
        tom.write("letters/save_draft", id, "Dear Bea")
        ada, ruth, full_id = connect("ada", "ruth", "letters")
        sent = fill([ada, ruth], full_id, "🌱" * length)
        assert sent > 4 * megabytes

        # Ada's other email was for Ruth's agreeing.
        assert settled_nudges("ada") + settled_nudges("ruth") == sent + 1
        if is_restarted:
            server.restart()
        assert totals([ada, ruth], full_id) == [sent, sent]
        for export in ["letters/send", "letters/save_draft"]:
            assert not has_room(tom, export, id, "Hello")

        def levels():
            return {it.call("connections/one", id=id)["shared_level"] for it in [bea, tom]}

        tom, beas_nudges = signed_in("tom"), nudges("bea")
        tom.call("letters/open", id=id, number=1)
        assert tom.call("letters/read", id=id, number=1) == "Dear Tom"
        tom.check_in(id, "letters")
        assert levels() == {"letters"}
        wait_until(lambda: nudges("bea") > beas_nudges)

        tom.call("connections/ask_to_talk", id=id)
        concerns = signed_in("ines").call("caseload/one", id=id)["relative"]["concerns"]
        assert [it["reason"] for it in concerns] == ["asked_to_talk"]
        tom.call("nudges/set_wanted", is_wanted=False)
        tom.write("letters/save_draft", id, "")

        Person().call("reset/send_link", email="bea@example.com")
        wait_until(lambda: len(mailed_codes("bea")) == 2)
        Person().call("reset/set_password", code=mailed_codes("bea")[1], password="a-new-password")
        bea = signed_in("bea", "a-new-password")
        bea.call("check_ins/step_back", id=id)
        assert levels() == {"quiet"}
        tom.call("connections/leave", id=id)

        ada.call("letters/remove", id=full_id, number=1)
        assert totals([ada, ruth], full_id) == [sent - 1, sent]
        assert settled_nudges("bea") == beas_nudges + 1

        for number in [2, 3]:
            ada.call("letters/remove", id=full_id, number=number)
        assert has_room(bea, "letters/save_draft", id, "Hello")


if __name__ == "__main__":
    for megabytes, is_restarted in itertools.product([100, 200], [False, True]):
        check(megabytes, 10_000, is_restarted)

    # Of the lengths that were measured, this takes the most memory for its size.
    check(100, 4_125, is_restarted=False)
