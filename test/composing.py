#!/usr/bin/env python3
# Types on in Chromium while a draft or a letter is on its way, as a phone's composing keyboard does.
import concurrent.futures, time
from chromium import browsing, skip_without_chromium
from served import connect, serving, wait_until

BEFORE, DURING = "Dear Ada, ", "I have wondered"


def compose(tab, text):
    for end in range(1, len(text) + 1):
        tab.send("Input.imeSetComposition", text=text[:end], selectionStart=end, selectionEnd=end)


def check(name, ruth, id):
    is_sent, path = name.startswith("sent"), f"/connections/{id}"
    with browsing(name) as tab:
        tab.sign_in(name)
        tab.visit(path, "characters")
        tab.focus("textarea")
        tab.type(BEFORE)

        # The call is held up until the typing is done.
        tab.send("Fetch.enable", patterns=[dict(urlPattern="*/_calls/letters/*")])
        if is_sent:
            tab.click("Send")
            tab.click("Send it")
            wait_until(lambda: not tab.shows("Send it"))
        else:
            tab.click("Save draft")

        # The word is still being composed when the reply comes.
        is_composed = name.endswith("composed")
        compose(tab, DURING) if is_composed else tab.type(DURING)
        time.sleep(2)
        assert not tab.shows("Your letter is sent.") and not tab.shows("Your draft is saved.")
        tab.send("Fetch.disable")
        tab.wait_for("Your letter is sent." if is_sent else "Your draft is saved.")
        tab.send("Input.insertText", text=f"{DURING}." if is_composed else ".")

        assert tab.box() == ("" if is_sent else BEFORE) + f"{DURING}.", (name, tab.box())
        assert not tab.shows("another screen") and not tab.shows("may not have been saved")
        assert ruth.call("letters/draft", id=id)["words"] == ("" if is_sent else "Dear Ada,")
        if is_sent:
            assert ruth.call("letters/read", id=id, number=1) == "Dear Ada,"
        tab.visit(path, "characters")
        assert tab.questions == ["beforeunload"]


if __name__ == "__main__":
    skip_without_chromium()
    names = ["saved-composed", "saved-typed", "sent-composed", "sent-typed"]
    with serving(), concurrent.futures.ThreadPoolExecutor() as pool:
        families = [connect(f"ada-{name}", name, "letters") for name in names]
        list(pool.map(lambda name, family: check(name, *family[1:]), names, families))
