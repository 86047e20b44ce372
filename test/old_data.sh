#!/bin/sh
# Opens stores that earlier builds saved. Every sheet is Ann's, for 2 January 2027 at $600 an hour.
# old_data.tar.gz is from b2e051b, and has:
# - "Queen Mary 2", and the same with two spaces after "Queen", each with an unanswered closed hatch
#   at 10:00–11:00.
# - "Aurora", which is closed, with a broken belt that was withdrawn while it was running.
# old_report.tar.gz is from b5b6c52, and has a closed hatch at 10:00–11:00, Ann's version of it from
# 10:10, and her report of weather at 10:15–10:45.
export PYTHONPATH="$(dirname "$0")"
exec python3 -B - "$(dirname "$0")" <<'END'
import contextlib, subprocess, sys, tempfile
from built_server import call, Refused, running, sign_in


def sheet(id):
    return call("statement/get", id=id)


def figures(id):
    return [sheet(id)["charge"][part]["amount"] for part in ("agreed", "disputed", "waiting", "at_most")]


def update(id, **changes):
    was = sheet(id)["ship"]
    call("ships/update", id=id, change=dict(was=was, now=was | changes))


def refusal(action):
    try:
        action()
    except Refused as refused:
        return str(refused)
    raise SystemExit("It wasn't refused.")


def settle_the_twins():
    ids = {ship["name"]: ship["id"] for ship in call("overview/open_ships")}
    first, second = ids["Queen Mary 2"], ids["Queen  Mary 2"]
    assert figures(first) == figures(second) == [0, 0, 600, 600]

    # Either twin's other details can change, but neither can take the other's name.
    for id, other in [(first, second), (second, first)]:
        update(id, berth="Berth 2")
        assert "already has a sheet" in refusal(lambda: update(id, name=sheet(other)["ship"]["name"]))

    longer = dict(cause="closed_hatch", day="2027-01-02", start="10:30", end="11:30")
    assert "That overlaps #1" in refusal(lambda: call("stoppages/record", id=second, entry=longer))

    sign_in("ann")
    call("answers/accept", seen=sheet(first)["rows"][0]["shown"])
    sign_in("admin")
    call("stoppages/withdraw", seen=sheet(second)["rows"][0]["shown"])
    for id, amount in [(first, 600), (second, 0)]:
        call("closing/close", seen=sheet(id)["history_mark"])
        assert sheet(id)["is_closed"] and figures(id) == [amount, 0, 0, amount]


@contextlib.contextmanager
def running_on(archive):
    with tempfile.TemporaryDirectory() as folder:
        subprocess.run(["tar", "-xzf", f"{sys.argv[1]}/{archive}", "-C", folder], check=True)
        with running(folder):
            yield


with running_on("old_data.tar.gz"):
    [aurora] = call("overview/closed_ships")
    [belt] = sheet(aurora["id"])["rows"]
    assert belt["status"] == "withdrawn" and belt.get("period") is None, belt
    settle_the_twins()

with running_on("old_report.tar.gz"):
    [aurora] = call("overview/open_ships")
    [report] = sheet(aurora["id"])["reports"]
    assert (report["testimony"]["times"], report["reason"]) == ("10:15–10:45", "It poured"), report
    assert figures(aurora["id"]) == [200, 400, 0, 600]
END
