"""Starts the built program and calls it, for the scripts in the folder above."""
import contextlib
import http.client
import json
import os
import shutil
import subprocess
import sys
import time

ADMIN = "the-admin-token-for-scripts"
PORT = int(os.environ["PORT"])
PSQL = ["psql", "--no-psqlrc", "--quiet", "--tuples-only", "--no-align", os.environ["DATABASE_URL"]]


def require_psql():
    if shutil.which("psql") is None:
        with open(os.environ["SKIP_FILE"], "w") as reason:
            reason.write("it needs psql")
        sys.exit()


def psql(command):
    return subprocess.check_output(PSQL + ["--command", command], text=True)


def call(token, method, path, body=None, port=PORT):
    """Returns the reply's status and its JSON."""
    with contextlib.closing(http.client.HTTPConnection("127.0.0.1", port, timeout=60)) as link:
        headers = {"authorization": f"Bearer {token}", "content-type": "application/json"}
        link.request(method, path, None if body is None else json.dumps(body), headers)
        reply = link.getresponse()
        return reply.status, json.loads(reply.read() or "null")


def ok(token, method, path, body=None, port=PORT):
    status, reply = call(token, method, path, body, port)
    assert 200 <= status < 300, (method, path, status, reply)
    return reply


@contextlib.contextmanager
def running(port=PORT):
    env = dict(os.environ, PORT=str(port), ADMIN_TOKEN=ADMIN)
    with open(f"server-{port}.log", "w") as log:
        server = subprocess.Popen([os.environ["PROGRAM"]], env=env, stderr=log)
    try:
        deadline = time.monotonic() + 60
        while not is_up(port):
            assert server.poll() is None and time.monotonic() < deadline, "it didn't start"
            time.sleep(0.05)
        yield
    except BaseException:
        with open(f"server-{port}.log") as log:
            print("".join(log.readlines()[-20:]))
        raise
    finally:
        server.terminate()
        server.wait()


def is_up(port):
    try:
        return call(ADMIN, "GET", "/recipients", port=port)[0] == 200
    except OSError:
        return False


def add_account(role):
    """Returns the new account's token."""
    account = ok(ADMIN, "POST", "/accounts", {"name": role, "role": role})
    return ok(ADMIN, "POST", f"/accounts/{account['id']}/token")["token"]


def named(given_names, at="Elektra León"):
    """Returns the details of one of the López Ruiz family, who collects at a counter."""
    name = {"given_names": given_names, "first_surname": "López", "second_surname": "Ruiz"}
    return {"name": name, "destination": {"pickup_location": at}}


def add_entry(sender, details):
    return ok(sender, "POST", "/recipients", {"details": details})


def instruction(entry, schedule):
    """Returns the body that adds an instruction for the entry."""
    return {
        "recipient_id": entry["id"],
        "recipient_version": entry["version"],
        "schedule": schedule,
        "amount_cents": 20000,
    }


def add_instruction(sender, entry, schedule):
    return ok(sender, "POST", "/instructions", instruction(entry, schedule))


def first_run(standing):
    """Returns the body that names a standing instruction's first run."""
    return {"due_on": standing["starts_on"]}


def repeat_path(sender, agent, entry):
    """Has a new pickup released and collected, and returns the path that repeats it."""
    path = f"/instructions/{add_instruction(sender, entry, 'once')['id']}"
    for action in ["release", "collect"]:
        ok(agent, "POST", f"{path}/{action}")
    return f"{path}/repeat"
