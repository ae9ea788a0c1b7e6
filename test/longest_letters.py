#!/usr/bin/env python3
# Sends the built server 400 letters of the most bytes that the limit allows, and reads them back
# after a restart. It fails if the screens have grown by 200 KB, or if the log has any of the words.
from served import connect, serving


def words_of(number):
    return f"Marmalade {number:03}\n".ljust(10_000, "🌱")


def main():
    with serving() as server:
        ada, ruth, id = connect("ada", "ruth", "letters")
        with_none = {path: ruth.page_size(path) for path in ["/", f"/connections/{id}"]}
        for number in range(1, 401):
            (ada if number % 2 else ruth).write("letters/send", id, f" {words_of(number)} ")
        ruth.write("letters/save_draft", id, words_of(0))
        server.restart()

        for path, size in with_none.items():
            assert size < ruth.page_size(path) < size + 200_000, path
        listed = ruth.call("letters/list", id=id, wants_all=True)["envelopes"]
        assert [it["number"] for it in listed] == list(range(400, 0, -1))
        for number in range(1, 401):
            ruth.call("letters/open", id=id, number=number)
            assert ruth.call("letters/read", id=id, number=number) == words_of(number)
            ruth.call("letters/remove", id=id, number=number)
        assert ruth.call("letters/draft", id=id)["words"] == words_of(0)
        assert ada.call("letters/list", id=id, wants_all=False)["total"] == 400
    assert "Marmalade" not in open("log").read()


if __name__ == "__main__":
    main()
