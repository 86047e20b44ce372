#!/bin/sh
# Fills one sheet on the built server with the most stoppages that it takes, all overlapping. Its
# agent then gives a version of each and ten reports, and the terminal adopts one and withdraws one.
# The agent accepts one whose version is of a belt, and the terminal moves them all to another ship.
export PYTHONPATH="$(dirname "$0")"
exec python3 -B - <<'END'
import datetime, json, tempfile
from built_server import call, invite_ann, running, sign_in, timed

day = str(datetime.date.today() - datetime.timedelta(days=7))
causes = ["closed_hatch", "broken_belt"] * 50


# `start` and `end` are minutes after 10:00.
def entry(cause, start, end):
    start, end = (f"{10 + it // 60}:{it % 60:02}" for it in (start, end))
    return dict(cause=cause, day=day, start=start, end=end)


def add_ship(name, agent_id):
    ship = dict(name=name, berth="", day=day, zone="UTC", agent_id=agent_id, rate=600, currency="usd")
    return call("ships/add", details=ship)


def fill_a_sheet(agent_id):
    sheet_id = add_ship("Aurora", agent_id)
    for i, cause in enumerate(causes):
        call("stoppages/record", id=sheet_id, entry=entry(cause, i, i + 120))

    shares = timed("statement/get", id=sheet_id)["shares"]
    assert shares == dict(ship=169, terminal=50, nobody=0), shares
    return sheet_id


def contest_it(sheet_id):
    sign_in("ann")
    for i, row in enumerate(call("statement/get", id=sheet_id)["rows"]):
        version = entry(causes[i], 240 + 2 * i, 481 + 2 * i)
        call("answers/dispute", seen=row["shown"], reason="Later", version=version)
    for i in range(10):
        call("reports/give", id=sheet_id, entry=entry("weather", 700 + i, 720 + i), reason="Wet")

    # No version meets its record, so nothing is agreed. The hatches span 218 and 437 minutes.
    sheet = timed("statement/get", id=sheet_id)
    minutes = {name: part["minutes"] for name, part in sheet["charge"].items()}
    assert minutes == dict(agreed=0, disputed=655, waiting=0, at_most=655), minutes
    assert sheet["shares"] == dict(ship=169, terminal=50, nobody=0), sheet["shares"]
    assert timed("overview/open_ships")[0]["disputed"] == 6550

    sign_in("admin")
    timed("adoption/adopt_version", seen=dict(id=sheet_id, stoppage=sheet["rows"][0]["shown"]["stoppage"]))
    timed("stoppages/withdraw", seen=call("statement/get", id=sheet_id)["rows"][1]["shown"])

    # That belt was the only cover for the next hatch's version, which lapses.
    has_version = ["version" in row for row in call("statement/get", id=sheet_id)["rows"]]
    assert has_version == [False] * 3 + [True] * 97, has_version


def accept_a_belt(sheet_id):
    sign_in("ann")
    seen = call("statement/get", id=sheet_id)["rows"][99]["shown"]
    agreed = timed("answers/agreed_if_accepted", id=sheet_id, number=100)
    timed("answers/accept", seen=seen, confirmed=agreed)
    sheet = call("statement/get", id=sheet_id)
    assert sheet["rows"][99]["status"] == "accepted" and sheet["charge"]["agreed"]["amount"] == agreed
    sign_in("admin")


def empty_it(sheet_id):
    other_id = add_ship("Borealis", None)
    for i in [0, *range(2, 100)]:
        seen = call("statement/get", id=sheet_id)["rows"][i]["shown"]
        (timed if i in (0, 99) else call)("moves/move", seen=seen, to_id=other_id)

    assert call("statement/get", id=sheet_id)["charge"]["at_most"]["minutes"] == 0
    assert [row["status"] for row in call("statement/get", id=other_id)["rows"]] == ["waiting"] * 99

    # Borealis isn't Ann's.
    for name, named in [("admin", 99), ("ann", 0)]:
        sign_in(name)
        lines = timed("history/lines", id=sheet_id)
        assert sum("Borealis" in line["description"] for line in lines) == named
        assert json.dumps(lines).count(other_id) == named


with tempfile.TemporaryDirectory() as folder, running(folder) as log:
    sheet_id = fill_a_sheet(invite_ann(log))
    contest_it(sheet_id)
    accept_a_belt(sheet_id)
    empty_it(sheet_id)
END
