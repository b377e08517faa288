"""Starts the built server, and calls it as its page does."""
import contextlib
import http.client
import json
import os
import re
import subprocess
import time

PORT = int(os.environ["PORT"])
ADDRESS = f"http://127.0.0.1:{PORT}"


class Client:
    def __init__(self):
        self.cookie = ""

    def post(self, name, body):
        connection = http.client.HTTPConnection("127.0.0.1", PORT, timeout=60)
        headers = {"content-type": "application/json", "cookie": self.cookie}
        connection.request("POST", f"/_calls/{name}", body, headers)
        reply = connection.getresponse()
        if cookies := reply.headers.get_all("set-cookie"):
            self.cookie = "; ".join(cookie.split(";")[0] for cookie in cookies)
        text = reply.read()
        connection.close()
        return reply.status, text

    def call(self, export, **arguments):
        status, text = self.post(export, json.dumps(arguments))
        assert status == 200, (export, status, text)
        return json.loads(text)

    def sign_in_on(self, browser):
        for cookie in self.cookie.split("; "):
            name, value = cookie.split("=", 1)
            browser.send("Network.setCookie", name=name, value=value, url=ADDRESS)


def wait_for_log(pattern, count=1):
    for _ in range(600):
        with open("server.log") as log:
            found = re.findall(pattern, log.read())
        if len(found) >= count:
            return found[-1]
        time.sleep(0.05)
    raise TimeoutError(pattern)


def signed_in(email):
    client = Client()
    client.call("account/sign_in", email=email, password="a-password")
    return client


def invited(inventor, number):
    email = f"reader{number}@example.com"
    inventor.call("people/invite", name=f"Reader {number}", email=email, role="contributor")
    code = wait_for_log(r"/reset#([\w-]+)", number + 1)
    Client().call("reset/set_password", code=code, password="a-password")
    return signed_in(email)


@contextlib.contextmanager
def running():
    settings = {"ADMIN_EMAIL": "inventor@example.com", "ADMIN_PASSWORD": "a-password", "SMTP": "log"}
    with open("server.log", "w") as log:
        server = subprocess.Popen(os.environ["PROGRAM"], env=os.environ | settings, stdout=log, stderr=log)
        try:
            wait_for_log(r"ready \d+")
            yield
        finally:
            server.terminate()
            server.wait()
