# Drives a headless Chromium through a pipe, for the scripts beside this file.
import contextlib
import json
import os
import select
import signal
import subprocess
import tempfile

# Chromium reads commands from file 3 and answers on file 4. It only opens the tests' own pages, so
# it can do without its sandbox, which root can't use.
START = """exec chromium --headless --no-sandbox --remote-debugging-pipe --user-data-dir="$0" \
3<&0 4>&1 < /dev/null > /dev/null 2>&1"""


class Tab:
    def __init__(self, process):
        self.process, self.unread, self.sent, self.session = process, b"", 0, {}
        target = self.call("Target.createTarget", url="about:blank")
        self.session = self.call("Target.attachToTarget", **target, flatten=True)

    def call(self, method, **params):
        self.sent += 1
        command = {"id": self.sent, "method": method, "params": params, **self.session}
        self.process.stdin.write(json.dumps(command).encode() + b"\0")
        while (answer := self.receive()).get("id") != self.sent:
            pass
        assert "result" in answer, answer
        return answer["result"]

    def receive(self):
        while b"\0" not in self.unread:
            assert select.select([self.process.stdout], [], [], 120)[0], "Chromium doesn't answer"
            more = self.process.stdout.read(65536)
            assert more, "Chromium has ended"
            self.unread += more
        message, self.unread = self.unread.split(b"\0", 1)
        return json.loads(message)

    def evaluate(self, code):
        answer = self.call("Runtime.evaluate", expression=code, awaitPromise=True, returnByValue=True)
        assert "exceptionDetails" not in answer, answer
        return answer["result"].get("value")


@contextlib.contextmanager
def new_tab():
    pipes = {"stdin": subprocess.PIPE, "stdout": subprocess.PIPE, "bufsize": 0}
    with tempfile.TemporaryDirectory(ignore_cleanup_errors=True) as profile:
        with subprocess.Popen(["sh", "-c", START, profile], start_new_session=True, **pipes) as process:
            try:
                yield Tab(process)
            finally:
                os.killpg(process.pid, signal.SIGKILL)
