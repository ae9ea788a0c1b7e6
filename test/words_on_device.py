#!/usr/bin/env python3
# Types private words in Chromium, signs out and quits, and then searches its profile for them.
import concurrent.futures, pathlib, time
from chromium import browsing, skip_without_chromium
from served import connect, serving

WORDS = "I never told my husband"

# The screen under the connection's, the buttons that are pressed, and what the page then shows.
CASES = {
    "unsaved": ("", [], "characters"),
    "saved": ("", ["Save draft"], "Your draft is saved."),
    "sent": ("", ["Send", "Send it"], "Your letter is sent."),
    "unsaved-reassurance": ("/check-in", [], "characters"),
    "saved-reassurance": ("/check-in", ["Save my answer"], "Your answer is saved."),
}


def files_with(words, profile):
    forms = [words.encode(it) for it in ["utf-8", "utf-16-le", "utf-16-be"]]
    files = [it for it in pathlib.Path(profile).rglob("*") if it.is_file()]
    return [str(it) for it in files if any(form in it.read_bytes() for form in forms)]


# Returns the files that have the words.
def check(name, id):
    screen, buttons, outcome = CASES[name]
    path = f"/connections/{id}{screen}"
    with browsing(name) as tab:
        tab.sign_in(name)
        tab.visit(path, "characters")
        tab.focus("textarea")
        tab.type(WORDS)
        time.sleep(7)  # Chromium saves a page's fields after a few seconds.
        assert tab.box() == WORDS
        for button in buttons:
            tab.click(button)
        tab.wait_for(outcome)
        tab.click("Sign out")
        tab.wait_for("Forgot your password?")

        # Nor are saved words left by the screen that brings them back.
        if name.startswith("saved"):
            tab.sign_in(name)
            tab.visit(path, "characters")
            time.sleep(7)
            assert tab.box() == WORDS
            tab.click("Sign out")
            tab.wait_for("Forgot your password?")

    assert files_with(id, name), "the profile should have the screen's address"
    return files_with(WORDS, name)


if __name__ == "__main__":
    skip_without_chromium()
    with serving(), concurrent.futures.ThreadPoolExecutor() as pool:
        ids = [connect(f"ada-{name}", name, "letters")[2] for name in CASES]
        found = sum(pool.map(check, CASES, ids), [])
    assert not found, found
