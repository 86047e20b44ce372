#!/bin/sh
# Fills one sheet on the built server with the most stoppages that it takes, all overlapping.
exec python3 - <<'END'
import datetime, http.client, json, os, socket, subprocess, tempfile, time

with socket.socket() as probe:
    probe.bind(("127.0.0.1", 0))
    port = probe.getsockname()[1]
headers = {"Content-Type": "application/json", "Origin": f"http://127.0.0.1:{port}"}


def call(name, **arguments):
    connection = http.client.HTTPConnection("127.0.0.1", port, timeout=30)
    connection.request("POST", f"/_calls/{name}", json.dumps(arguments), headers)
    reply = connection.getresponse()
    body = reply.read()
    assert reply.status < 300, (name, reply.status, body)
    if cookies := reply.headers.get_all("Set-Cookie"):
        headers["Cookie"] = "; ".join(cookie.split(";")[0] for cookie in cookies)
    return json.loads(body or "null")


def sign_in():
    for _ in range(300):
        try:
            return call("account/sign_in", email="admin@example.com", password="a-password")
        except ConnectionRefusedError:
            time.sleep(0.1)
    raise SystemExit("The server didn't start.")


def fill_a_sheet():
    day = str(datetime.date.today() - datetime.timedelta(days=7))
    ship = dict(name="Aurora", berth="", day=day, zone="UTC", rate=600, currency="usd")
    sheet_id = call("ships/add", details=ship)
    for i in range(100):
        hour, minute = 10 + i // 60, i % 60
        cause = "broken_belt" if i % 2 else "closed_hatch"
        entry = dict(cause=cause, day=day, start=f"{hour}:{minute:02}", end=f"{hour + 2}:{minute:02}")
        call("stoppages/record", id=sheet_id, entry=entry)

    began = time.monotonic()
    shares = call("statement/get", id=sheet_id)["shares"]
    print(f"A full sheet took {time.monotonic() - began:.3f} s.")
    assert shares == dict(ship=169, terminal=50, nobody=0), shares


with tempfile.TemporaryDirectory() as folder:
    settings = dict(PORT=str(port), DATA=f"{folder}/data", ADMIN_EMAIL="admin@example.com", ADMIN_PASSWORD="a-password")
    server = subprocess.Popen([os.environ["PROGRAM"]], env=os.environ | settings, stderr=subprocess.DEVNULL)
    try:
        sign_in()
        fill_a_sheet()
    finally:
        server.kill()
        server.wait()
END
