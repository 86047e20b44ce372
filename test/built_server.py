# What the scripts share: running the built server, and calling it.
import contextlib, http.client, json, os, re, socket, subprocess, time

with socket.socket() as probe:
    probe.bind(("127.0.0.1", 0))
    port = probe.getsockname()[1]
headers = {"Content-Type": "application/json", "Origin": f"http://127.0.0.1:{port}"}


# The server's log goes in `folder`, and its data in the folder "data" there.
@contextlib.contextmanager
def running(folder):
    settings = dict(PORT=str(port), DATA=f"{folder}/data", SMTP="log", ADMIN_EMAIL="admin@example.com", ADMIN_PASSWORD="a-password")
    with open(f"{folder}/log", "w") as log:
        server = subprocess.Popen([os.environ["PROGRAM"]], env=os.environ | settings, stdout=log, stderr=log)
        try:
            sign_in("admin")
            yield log.name
        finally:
            server.kill()
            server.wait()


class Refused(Exception):
    pass


def call(name, /, **arguments):
    connection = http.client.HTTPConnection("127.0.0.1", port, timeout=30)
    connection.request("POST", f"/_calls/{name}", json.dumps(arguments), headers)
    reply = connection.getresponse()
    body = reply.read()
    if reply.status >= 300:
        raise Refused(name, reply.status, body)
    if cookies := reply.headers.get_all("Set-Cookie"):
        headers["Cookie"] = "; ".join(cookie.split(";")[0] for cookie in cookies)
    return json.loads(body or "null")


def timed(name, **arguments):
    began = time.monotonic()
    reply = call(name, **arguments)
    print(f"{name} took {time.monotonic() - began:.3f} s.")
    return reply


def sign_in(name):
    for _ in range(300):
        try:
            return call("account/sign_in", email=f"{name}@example.com", password="a-password")
        except ConnectionRefusedError:
            time.sleep(0.1)
    raise SystemExit("The server didn't start.")


def invite_ann(log):
    call("people/invite", name="Ann", email="ann@example.com", role="agent")
    for _ in range(300):
        if link := re.search(r"/reset#([\w.~-]+)", open(log).read()):
            call("reset/set_password", code=link[1], password="a-password")
            return next(it["id"] for it in call("people/list") if it["name"] == "Ann")
        time.sleep(0.1)
    raise SystemExit("No invitation was sent.")
