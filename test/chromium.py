"""Drives Chromium over its debugging pipe, for what only a real browser shows."""
import json
import os
import shutil
import subprocess
import time

PATH = os.environ.get("CHROME_PATH") or shutil.which("chromium") or shutil.which("google-chrome")


class Chromium:
    def __enter__(self):
        # It takes commands on descriptor 3, and replies on 4.
        flags = ["--headless", "--no-sandbox", "--remote-debugging-pipe", "--user-data-dir=chromium"]
        self.process = subprocess.Popen(
            ["sh", "-c", 'exec "$@" 3<&0 4>&1 >/dev/null 2>&1', "sh", PATH, *flags],
            stdin=subprocess.PIPE,
            stdout=subprocess.PIPE,
        )
        self.count, self.received, self.session = 0, b"", {}
        target = self.send("Target.createTarget", url="about:blank")
        self.session = self.send("Target.attachToTarget", flatten=True, **target)
        return self

    def __exit__(self, *_):
        self.process.terminate()
        self.process.wait()

    def send(self, method, **params):
        self.count += 1
        command = {"id": self.count, "method": method, "params": params} | self.session
        self.process.stdin.write(json.dumps(command).encode() + b"\0")
        self.process.stdin.flush()
        while True:
            while b"\0" not in self.received:
                more = self.process.stdout.read1()
                assert more, "Chromium has stopped"
                self.received += more
            message, self.received = self.received.split(b"\0", 1)
            reply = json.loads(message)
            if reply.get("id") == self.count:
                assert "result" in reply, reply
                return reply["result"]

    def evaluate(self, script):
        return self.send("Runtime.evaluate", expression=script)["result"].get("value")

    def wait_for(self, script, seconds):
        """Returns the script's first value that counts as true."""
        deadline = time.monotonic() + seconds
        while time.monotonic() < deadline:
            if value := self.evaluate(script):
                return value
            time.sleep(0.02)
        raise TimeoutError(script)
