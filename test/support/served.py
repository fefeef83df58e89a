"""Starts the built server for a script, and calls it over HTTP."""
import contextlib
import http.client
import json
import os
import re
import subprocess
import tempfile
import time

PASSWORD = "a-long-password"


class Person:
    def __init__(self, name, invitation=None):
        self.cookie = ""
        if invitation:
            self.call("reset/set_password", code=invitation, password=PASSWORD)
        self.call("account/sign_in", email=f"{name}@example.com", password=PASSWORD)

    def call(self, route, status=200, **arguments):
        connection = http.client.HTTPConnection("127.0.0.1", int(os.environ["PORT"]), timeout=30)
        headers = {"content-type": "application/json", "cookie": self.cookie}
        connection.request("POST", f"/_calls/{route}", json.dumps(arguments), headers)
        reply = connection.getresponse()
        body = reply.read()
        connection.close()
        assert reply.status == status, (route, arguments, body)
        if cookies := reply.headers.get_all("set-cookie"):
            self.cookie = "; ".join(cookie.split(";")[0] for cookie in cookies)
        return json.loads(body)


def wait_for(log, pattern, index=0):
    for _ in range(600):
        with open(log) as file:
            found = re.findall(pattern, file.read())
        if len(found) > index:
            return found[index]
        time.sleep(0.1)
    raise TimeoutError(f"the server never logged {pattern}")


def add_department(manager, log, index, share):
    """Returns its lead."""
    name = f"lead{index}"
    department_id = manager.call("departments/add", terms={"name": name, "share": share})
    post = {"role": "lead", "department_id": department_id}
    manager.call("people/invite", name=name, email=f"{name}@example.com", post=post)
    return Person(name, wait_for(log, r"/reset#([\w-]+)", index))


@contextlib.contextmanager
def running_server():
    """Gives the path of its log."""
    with tempfile.TemporaryDirectory() as folder, open(f"{folder}/log", "w") as log:
        settings = {
            "DATA": f"{folder}/data",
            "SMTP": "log",
            "ADMIN_EMAIL": "manager@example.com",
            "ADMIN_PASSWORD": PASSWORD,
        }
        program = [os.environ["PROGRAM"]]
        server = subprocess.Popen(program, env=os.environ | settings, stdout=log, stderr=log)
        try:
            wait_for(log.name, "listening on")
            yield log.name
        finally:
            server.terminate()
            server.wait()
