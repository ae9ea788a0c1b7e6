# What the scripts here share: starting the built server, and calling it as its users.
import contextlib, fcntl, http.cookiejar, json, os, re, subprocess, time, urllib.request, uuid

URL, PASSWORD = os.environ["URL"], "a-long-password"

# These scripts may run beside each other, but not beside play.sh, which says why.
fcntl.flock(os.open(os.path.dirname(os.path.abspath(__file__)), os.O_RDONLY), fcntl.LOCK_SH)


class Server:
    def __init__(self, **settings):
        admin = dict(ADMIN_EMAIL="ines@example.com", ADMIN_PASSWORD=PASSWORD)
        self.settings = os.environ | admin | dict(SMTP="log") | settings

    def start(self):
        with open("log", "a") as log:
            self.process = subprocess.Popen(
                [os.environ["PROGRAM"]], env=self.settings, stdout=subprocess.PIPE, stderr=log
            )
        assert self.process.stdout.readline().startswith(b"ready"), open("log").read()

    def restart(self):
        self.process.kill()
        self.process.wait()
        self.start()


# Runs a server that has no data, and a new log.
@contextlib.contextmanager
def serving(**settings):
    open("log", "w").close()
    server = Server(DATA=f"data-{uuid.uuid4()}", **settings)
    server.start()
    try:
        yield server
    finally:
        server.process.terminate()
        server.process.wait()


class Refusal(Exception):
    pass


class Person:
    def __init__(self):
        cookies = urllib.request.HTTPCookieProcessor(http.cookiejar.CookieJar())
        self.browser = urllib.request.build_opener(urllib.request.ProxyHandler({}), cookies)

    def call(self, export, **arguments):
        headers = {"content-type": "application/json", "idempotency-key": str(uuid.uuid4())}
        request = urllib.request.Request(
            f"{URL}/_calls/{export}", json.dumps(arguments).encode(), headers
        )
        try:
            return json.loads(self.browser.open(request).read() or "null")
        except urllib.error.HTTPError as reply:
            raise Refusal(f"{export}: {reply.code} {reply.read().decode()}") from None

    def page_size(self, path):
        request = urllib.request.Request(URL + path, headers={"accept": "text/html"})
        return len(self.browser.open(request).read())

    def check_in(self, id, level):
        was = self.call("check_ins/latest", id=id)
        self.call("check_ins/check_in", id=id, change=dict(was=was, now=was | dict(level=level)))

    def write(self, export, id, words):
        revision = self.call("letters/draft", id=id)["revision"]
        self.call(export, id=id, writing=dict(words=words, revision=revision))


def signed_in(name, password=PASSWORD):
    person = Person()
    person.call("account/sign_in", email=f"{name}@example.com", password=password)
    return person


def wait_until(is_so, seconds=60):
    deadline = time.time() + seconds
    while not is_so():
        assert time.time() < deadline, "it didn't happen in time"
        time.sleep(0.05)


def mailed_codes(name):
    return re.findall(rf'to "{name}@example.com".*\n.*/reset#([\w.-]+)', open("log").read())


# Returns the adoptee, the relative and their connection's id.
def connect(adoptee, relative, level):
    people = [{"name": it.title(), "email": f"{it}@example.com"} for it in [adoptee, relative]]
    introduction = dict(adoptee=people[0], relative=people[1], relationship="Birth mother")
    id = signed_in("ines").call("introductions/set_up", introduction=introduction)
    for name in [adoptee, relative]:
        wait_until(lambda: mailed_codes(name))
        Person().call("reset/set_password", code=mailed_codes(name)[0], password=PASSWORD)

    one, other = signed_in(adoptee), signed_in(relative)
    other.call("connections/agree", id=id)
    for person in [one, other]:
        person.check_in(id, level)
    return one, other, id
