"""Drives one tab in Chromium, for a script that has to see where each letter is drawn."""
import contextlib
import json
import os
import select
import shutil
import subprocess
import sys
import tempfile
import time


@contextlib.contextmanager
def opened_tab():
    program = os.environ.get("CHROME_PATH") or shutil.which("chromium") or shutil.which("chrome")
    if not program:
        with open(os.environ["SKIP_FILE"], "w") as reason:
            reason.write("Chromium isn't installed")
        sys.exit(0)

    flags = ["--headless", "--remote-debugging-pipe", "--window-size=1800,1200"]
    if os.environ.get("STET_NO_BROWSER_SANDBOX") == "1":
        flags.append("--no-sandbox")

    # Chromium reads its commands from descriptor 3, and answers on 4.
    piped = ["sh", "-c", 'exec "$@" 3<&0 4>&1 >/dev/null 2>&1', "sh", program, *flags]
    with tempfile.TemporaryDirectory(ignore_cleanup_errors=True) as profile:
        pipes = {"stdin": subprocess.PIPE, "stdout": subprocess.PIPE}
        with subprocess.Popen([*piped, f"--user-data-dir={profile}"], **pipes) as browser:
            try:
                yield Tab(browser)
            finally:
                browser.terminate()


class Tab:
    def __init__(self, browser):
        self.browser, self.sent, self.unread, self.session = browser, 0, b"", {}
        self.target = None

    def send(self, method, **params):
        self.sent += 1
        command = {"id": self.sent, "method": method, "params": params} | self.session
        self.browser.stdin.write(json.dumps(command).encode() + b"\0")
        self.browser.stdin.flush()
        while True:
            while b"\0" not in self.unread:
                assert select.select([self.browser.stdout], [], [], 30)[0], f"No answer: {method}"
                more = os.read(self.browser.stdout.fileno(), 1 << 20)
                assert more, "Chromium has stopped"
                self.unread += more

            message, self.unread = self.unread.split(b"\0", 1)
            if (answer := json.loads(message)).get("id") == self.sent:
                assert "error" not in answer, answer
                return answer["result"]

    def run(self, function, *arguments):
        call = f"({function})(...{json.dumps(arguments)})"
        ran = self.send("Runtime.evaluate", expression=call, returnByValue=True)
        assert "exceptionDetails" not in ran, ran
        return ran["result"].get("value")

    def wait_until(self, function, *arguments):
        deadline = time.monotonic() + 30
        while not self.run(function, *arguments):
            assert time.monotonic() < deadline, (arguments, self.run("() => document.body.innerText"))
            time.sleep(0.02)

    def wait_for(self, text):
        self.wait_until("text => document.body?.innerText.includes(text)", text)

    def visit(self, person, path):
        """Closes the last page first, so that nothing is read from that by mistake."""
        self.session = {}
        if self.target:
            self.send("Target.closeTarget", **self.target)
        self.target = self.send("Target.createTarget", url="about:blank")
        self.session = self.send("Target.attachToTarget", **self.target, flatten=True)
        site = f"http://127.0.0.1:{person.port}"
        for cookie in person.cookies:
            name, value = cookie.split("=", 1)
            self.send("Network.setCookie", url=site, name=name, value=value)
        self.send("Page.navigate", url=site + path)

    def click(self, label):
        """Presses the first button whose text or label begins with that."""
        time.sleep(0.5)  # The page ignores a press on what has only just been drawn.
        self.wait_until("""label => {
            const named = it => [it.innerText, it.ariaLabel].some(name => name?.startsWith(label))
            const button = [...document.querySelectorAll("button")].find(named)
            button?.click()
            return Boolean(button)
        }""", label)
