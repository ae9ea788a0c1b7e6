# Drives Chromium through its debugging pipe, for what a simulated browser doesn't have.
import contextlib, json, os, shutil, subprocess, sys, time
from served import PASSWORD, URL, wait_until

PROGRAM = os.environ.get("CHROME_PATH") or shutil.which("chromium")


def skip_without_chromium():
    if not PROGRAM:
        with open(os.environ["SKIP_FILE"], "w") as reason:
            reason.write("Chromium isn't installed")
        sys.exit()


class Tab:
    def __init__(self, commands, replies):
        self.commands, self.replies, self.count, self.session = commands, replies, 0, {}
        self.questions = []  # Each is answered with a yes.
        wait_until(lambda: self.pages())
        attached = self.send("Target.attachToTarget", targetId=self.pages()[0], flatten=True)
        self.session = dict(sessionId=attached["sessionId"])
        self.send("Page.enable")

    def pages(self):
        targets = self.send("Target.getTargets")["targetInfos"]
        return [it["targetId"] for it in targets if it["type"] == "page"]

    def post(self, method, **params):
        self.count += 1
        command = dict(id=self.count, method=method, params=params) | self.session
        self.commands.write(json.dumps(command).encode() + b"\0")
        return self.count

    def send(self, method, **params):
        id = self.post(method, **params)
        while True:
            message = json.loads(b"".join(iter(self.next_byte, b"\0")))
            if message.get("method") == "Page.javascriptDialogOpening":
                self.questions.append(message["params"]["type"])
                self.post("Page.handleJavaScriptDialog", accept=True)
            if message.get("id") == id:
                return message.get("result", {})

    def next_byte(self):
        byte = self.replies.read(1)
        assert byte, "Chromium has gone"
        return byte

    # This is None if it throws, as it may while a page is loading.
    def evaluate(self, code):
        reply = self.send("Runtime.evaluate", expression=code, returnByValue=True)
        return None if "exceptionDetails" in reply else reply.get("result", {}).get("value")

    def shows(self, text):
        return text in (self.evaluate("document.body.innerText") or "")

    def wait_for(self, text):
        wait_until(lambda: self.shows(text))

    def visit(self, path, text):
        self.evaluate("window.isOld = true")
        self.send("Page.navigate", url=URL + path)
        wait_until(lambda: self.evaluate("!window.isOld && document.readyState == 'complete'"))
        self.wait_for(text)

    def click_on(self, element):
        middle = f"""{{
            const it = {element};
            it.scrollIntoView({{block: "center", behavior: "instant"}});
            const box = it.getBoundingClientRect();
            ({{x: box.x + box.width / 2, y: box.y + box.height / 2}})
        }}"""
        wait_until(lambda: self.evaluate(middle))
        time.sleep(0.6)  # The page drops a click on something that has only just appeared.
        point = self.evaluate(middle)
        for type in ["mousePressed", "mouseReleased"]:
            self.send("Input.dispatchMouseEvent", type=type, button="left", clickCount=1, **point)

    def click(self, label):
        controls = "[...document.querySelectorAll('a, button')]"
        self.click_on(f"{controls}.find(it => it.innerText.trim() == {json.dumps(label)})")

    def focus(self, selector):
        self.click_on(f"document.querySelector({json.dumps(selector)})")

    def type(self, text):
        for key in text:
            self.send("Input.dispatchKeyEvent", type="keyDown", key=key, text=key)
            self.send("Input.dispatchKeyEvent", type="keyUp", key=key)

    def box(self):
        return self.evaluate("document.querySelector('textarea').value")

    def sign_in(self, name):
        self.visit("/", "Sign in")
        for field, text in [("email", f"{name}@example.com"), ("password", PASSWORD)]:
            self.focus(f"[name={field}]")
            self.type(text)
        self.click("Sign in")
        self.wait_for("Hello")


# Opens a tab with its profile in this folder, and afterwards quits as a person would.
@contextlib.contextmanager
def browsing(profile):
    flags = ["--headless", "--no-sandbox", "--no-first-run", "--no-proxy-server"]
    flags += ["--disable-background-networking", "--remote-debugging-pipe"]

    # Chromium reads commands from descriptor 3, and replies on 4.
    process = subprocess.Popen(
        ["sh", "-c", 'exec "$@" 3<&0 4>&1 0</dev/null 1>/dev/null 2>&1', "sh", PROGRAM]
        + [*flags, f"--user-data-dir={profile}", "about:blank"],
        stdin=subprocess.PIPE,
        stdout=subprocess.PIPE,
    )
    try:
        tab = Tab(open(process.stdin.fileno(), "wb", buffering=0, closefd=False), process.stdout)
        yield tab
        tab.session = {}
        tab.post("Browser.close")
        process.wait(60)
    finally:
        process.kill()
