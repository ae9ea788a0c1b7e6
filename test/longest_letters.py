#!/usr/bin/env python3
# Sends the built server 400 letters of the most bytes that the limit allows, and reads them back
# after a restart. It fails if the screens have grown by 200 KB, or if the log has any of the words.
import http.cookiejar, json, os, re, subprocess, time, urllib.request, uuid

URL, PASSWORD = os.environ["URL"], "a-long-password"


def start():
    settings = dict(ADMIN_EMAIL="ines@example.com", ADMIN_PASSWORD=PASSWORD, SMTP="log")
    with open("log", "a") as log:
        server = subprocess.Popen(
            [os.environ["PROGRAM"]], env=os.environ | settings, stdout=subprocess.PIPE, stderr=log
        )
    assert server.stdout.readline().startswith(b"ready"), open("log").read()
    return server


class Person:
    def __init__(self):
        cookies = urllib.request.HTTPCookieProcessor(http.cookiejar.CookieJar())
        self.browser = urllib.request.build_opener(urllib.request.ProxyHandler({}), cookies)

    def call(self, export, **arguments):
        headers = {"content-type": "application/json", "idempotency-key": str(uuid.uuid4())}
        request = urllib.request.Request(
            f"{URL}/_calls/{export}", json.dumps(arguments).encode(), headers
        )
        return json.loads(self.browser.open(request).read() or "null")

    def page_size(self, path):
        request = urllib.request.Request(URL + path, headers={"accept": "text/html"})
        return len(self.browser.open(request).read())


def signed_in(name):
    person = Person()
    person.call("account/sign_in", email=f"{name}@example.com", password=PASSWORD)
    return person


def connect_at_letters():
    adoptee, relative = ({"name": it, "email": f"{it}@example.com"} for it in ["ada", "ruth"])
    introduction = dict(adoptee=adoptee, relative=relative, relationship="Birth mother")
    id = signed_in("ines").call("introductions/set_up", introduction=introduction)
    deadline = time.time() + 60
    while len(codes := re.findall(r"/reset#([\w.-]+)", open("log").read())) < 2:
        assert time.time() < deadline, "no invitations were sent"
        time.sleep(0.1)
    for code in codes:
        Person().call("reset/set_password", code=code, password=PASSWORD)

    ada, ruth = signed_in("ada"), signed_in("ruth")
    ruth.call("connections/agree", id=id)
    for person in [ada, ruth]:
        was = person.call("check_ins/latest", id=id)
        change = dict(was=was, now=was | dict(level="letters"))
        person.call("check_ins/check_in", id=id, change=change)
    return ada, ruth, id


def words_of(number):
    return f"Marmalade {number:03}\n".ljust(10_000, "🌱")


def write(person, export, id, words):
    revision = person.call("letters/draft", id=id)["revision"]
    person.call(export, id=id, writing=dict(words=words, revision=revision))


def main():
    server = start()
    try:
        ada, ruth, id = connect_at_letters()
        with_none = {path: ruth.page_size(path) for path in ["/", f"/connections/{id}"]}
        for number in range(1, 401):
            write(ada if number % 2 else ruth, "letters/send", id, f" {words_of(number)} ")
        write(ruth, "letters/save_draft", id, words_of(0))
        server.kill()
        server.wait()
        server = start()

        for path, size in with_none.items():
            assert size < ruth.page_size(path) < size + 200_000, path
        listed = ruth.call("letters/list", id=id, wants_all=True)["envelopes"]
        assert [it["number"] for it in listed] == list(range(400, 0, -1))
        for number in range(1, 401):
            ruth.call("letters/open", id=id, number=number)
            assert ruth.call("letters/read", id=id, number=number) == words_of(number)
            ruth.call("letters/remove", id=id, number=number)
        assert ruth.call("letters/draft", id=id)["words"] == words_of(0)
        assert ada.call("letters/list", id=id, wants_all=False)["total"] == 400
    finally:
        server.terminate()
        server.wait()
    assert "Marmalade" not in open("log").read()


if __name__ == "__main__":
    main()
