#!/bin/sh
# Opens a store that the build at b2e051b saved, and settles its sheets. All are Ann's, for
# 2 January 2027 at $600 an hour:
# - "Queen Mary 2", and the same with two spaces after "Queen", each with an unanswered closed hatch
#   at 10:00–11:00.
# - "Aurora", which is closed, with a broken belt that was withdrawn while it was running.
export PYTHONPATH="$(dirname "$0")"
exec python3 -B - "$(dirname "$0")/old_data.tar.gz" <<'END'
import subprocess, sys, tempfile
from built_server import call, Refused, running, sign_in


def sheet(id):
    return call("statement/get", id=id)


def figures(id):
    return [sheet(id)["charge"][part]["amount"] for part in ("agreed", "disputed", "waiting", "at_most")]


def update(id, **changes):
    was = sheet(id)["ship"]
    call("ships/update", id=id, change=dict(was=was, now=was | changes))


def refusal(action):
    try:
        action()
    except Refused as refused:
        return str(refused)
    raise SystemExit("It wasn't refused.")


def settle_the_twins():
    ids = {ship["name"]: ship["id"] for ship in call("overview/open_ships")}
    first, second = ids["Queen Mary 2"], ids["Queen  Mary 2"]
    assert figures(first) == figures(second) == [0, 0, 600, 600]

    # Either twin's other details can change, but neither can take the other's name.
    for id, other in [(first, second), (second, first)]:
        update(id, berth="Berth 2")
        assert "already has a sheet" in refusal(lambda: update(id, name=sheet(other)["ship"]["name"]))

    longer = dict(cause="closed_hatch", day="2027-01-02", start="10:30", end="11:30")
    assert "That overlaps #1" in refusal(lambda: call("stoppages/record", id=second, entry=longer))

    sign_in("ann")
    call("answers/accept", seen=sheet(first)["rows"][0]["shown"])
    sign_in("admin")
    call("stoppages/withdraw", seen=sheet(second)["rows"][0]["shown"])
    for id, amount in [(first, 600), (second, 0)]:
        call("closing/close", seen=sheet(id)["history_mark"])
        assert sheet(id)["is_closed"] and figures(id) == [amount, 0, 0, amount]


with tempfile.TemporaryDirectory() as folder:
    subprocess.run(["tar", "-xzf", sys.argv[1], "-C", folder], check=True)
    with running(folder):
        [aurora] = call("overview/closed_ships")
        [belt] = sheet(aurora["id"])["rows"]
        assert belt["status"] == "withdrawn" and belt.get("lasted") is None, belt
        settle_the_twins()
END
