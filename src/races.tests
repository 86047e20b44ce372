// Calls that cross. A simulation of a whole scene only gets about ten orders, so each race is
// simulated again for each of many head starts.
import tasks
import server/scenarios { Reply, wait }
import ./account { signed_in }
import ./answers
import ./main { play }
import ./people { invited }
import ./quay { march, Quay }
import ./scenes { two_ships, with_weather_over_a_hatch }
import ./stoppages
import ./stopwatch

with scenarios

// In milliseconds. With the longest, it's certain who wins.
const head_starts = [-1000, -8, -5, -3, -2, -1, 0, 1, 2, 3, 5, 8, 1000]

const overtaken: [Str] = ["changed_elsewhere", "has been closed", "isn't on your list"]

// Returns whether each call was saved. One that wasn't has been refused, and hasn't hit a bug.
fn race(
  first: concurrent fn() -> Reply,
  second: concurrent fn() -> Reply,
  refusals: [Str] = overtaken,
) -> (Bool, Bool) {
  lead = head_starts[each(0..head_starts.size)]
  (a, b) = simulate(
    only: [],
    () => tasks.all(
      () => {
        wait(1ms * max(0, -lead))
        first()
      },
      () => {
        wait(1ms * max(0, lead))
        second()
      },
    ),
  )

  expect [a, b].all(it => it.status() == 200 or refusals.any(words => it.contains(words)))
  expect (lead < 1000 or a.status() == 200) and (lead > -1000 or b.status() == 200)
  (a.status() == 200, b.status() == 200)
}

test "of a close and a dispute that cross, exactly one is saved" {
  play(() => {
    quay = Quay()
    quay.record_hatch()
    quay.accept(1)
    close = quay.closing()
    dispute = Server.answers.dispute(quay.seen(1), "No")
    (is_closed, is_disputed) =
      race(() => quay.foreman.post_call(close), () => quay.agent.post_call(dispute))
    expect is_closed != is_disputed and quay.sheet().is_closed == is_closed
    expect quay.statuses() == [if is_closed { :accepted } else { :disputed("No") }]
  })
}

test "of a close and a new stoppage that cross, exactly one is saved" {
  play(() => {
    (quay, manager) = (Quay(), signed_in("admin"))
    close = quay.closing()
    start = Server.stopwatch.start(quay.id, :closed_hatch)
    (is_closed, is_started) =
      race(() => manager.post_call(close), () => quay.foreman.post_call(start))
    expect is_closed != is_started and quay.sheet().is_closed == is_closed
    expect quay.sheet().rows.size == Int(is_started)
  })
}

test "of two stopwatches that start at once on one ship's two sheets, exactly one is saved" {
  play(() => {
    (quay, manager) = (Quay(), signed_in("admin"))
    next = quay.beside(it => { it.day = march(2) })
    (on_first, on_next) = race(
      () => quay.foreman.post_call(Server.stopwatch.start(quay.id, :closed_hatch)),
      () => manager.post_call(Server.stopwatch.start(next.id, :closed_hatch)),
      refusals: ["overlaps #1 Closed hatch on Aurora's sheet"],
    )
    expect on_first != on_next and quay.sheet().rows.size == Int(on_first)
    expect next.sheet().rows.size == Int(on_next)
  })
}

test "an acceptance never outlasts a change that it crosses" {
  set_time_limit(3m)
  play(() => {
    quay = Quay()
    quay.record_hatch()
    quay.record(:weather, "10:30", "11:00")
    Quay { foreman, agent, .. } = quay
    change = each(
      foreman.new_call(quay.correction(1, quay.entry(:closed_hatch, "09:00", "11:00"))),
      foreman.new_call(Server.stoppages.withdraw(quay.seen(2))),
      foreman.new_call(quay.update(it => { it.rate = 900 })),
      signed_in("admin").new_call(quay.handover(none)),
    )
    accept = Server.answers.accept(quay.seen(1))
    (is_changed, _) = race(() => change.send(), () => agent.post_call(accept))
    expect is_changed and quay.statuses()[0] == :waiting and quay.sheet().charge.agreed.amount == 0
  })
}

test "a foreman's change of agent is never saved after the first stoppage that it crosses" {
  play(() => {
    (quay, (flo, _), (_, bo_id)) = (Quay(), invited("flo", :foreman), invited("bo"))
    (handover, hatch) = (quay.handover(bo_id), quay.recording(:closed_hatch, "10:00", "11:00"))
    (is_changed, is_recorded) = race(
      () => quay.foreman.post_call(handover),
      () => flo.post_call(hatch),
      refusals: ["takes a manager"],
    )
    expect is_recorded
      and quay.sheet().ship.agent_id == if is_changed { bo_id } else { quay.agent_id }
    lines = quay.lines_for(flo)
    expect lines[0].description.starts_with("recorded #1") and lines.size == 2 + Int(is_changed)
  })
}

test "of a foreman's change of agent and a first report that cross, exactly one is saved" {
  play(() => {
    (quay, (_, bo_id)) = (Quay(), invited("bo"))
    (handover, report) = (quay.handover(bo_id), quay.report(:weather, "10:00", "10:30"))
    (is_changed, is_reported) = race(
      () => quay.foreman.post_call(handover),
      () => quay.agent.post_call(report),
      refusals: ["takes a manager", "isn't on your list"],
    )
    expect is_changed != is_reported and quay.sheet().reports.size == Int(is_reported)
    expect quay.sheet().ship.agent_id == if is_changed { bo_id } else { quay.agent_id }
  })
}

test "three foremen who start the same cause at once make one stoppage" {
  play(() => {
    quay = Quay()
    foremen = [copy quay.foreman, invited("flo", :foreman).0, signed_in("admin")]
    lags = [each(0..3), each(0..3), each(0..3)]
    replies = simulate(only: [], () => tasks.map_index(3, i => {
      wait(1ms * lags[i])
      foremen[i].post_call(Server.stopwatch.start(quay.id, :weather))
    }))

    expect replies.count(reply => reply.status() == 200) == 1
    expect replies.count(reply => reply.contains("#1 Weather is already running.")) == 2
    expect quay.statuses() == [:waiting]
  })
}

test "of an adoption and the agent's change of mind that cross, exactly one is saved" {
  set_time_limit(3m)
  play(() => {
    quay = Quay()
    quay.record_hatch()
    quay.agent.send(quay.version(1, :closed_hatch, "10:30", "11:00"))
    (adopt, replace) = (quay.adopting_version(1), quay.version(1, :broken_belt, "10:00", "11:00"))
    (is_adopted, is_replaced) =
      race(() => quay.foreman.post_call(adopt), () => quay.agent.post_call(replace))
    expect is_adopted != is_replaced
    expect quay.figures() == if is_adopted { [0, 0, 300, 300] } else { [0, 600, 0, 600] }
  })
}

test "a report is adopted at most once, and never after it's taken back" {
  set_time_limit(3m)
  play(() => {
    quay = Quay()
    quay.record_hatch()
    for _ in 0..2 { quay.agent.send(quay.report(:weather, "10:15", "10:45")) }
    adopt = quay.adopting_report()
    is_agent = each(true, false)
    rival = if is_agent {
      quay.agent.new_call(quay.taking_back())
    } else {
      signed_in("admin").new_call(adopt)
    }

    (is_adopted, rival_won) = race(
      () => quay.foreman.post_call(adopt),
      () => rival.send(),
      refusals: ["taken back or adopted"],
    )
    expect is_adopted != rival_won and quay.sheet().reports.size == 1
    expect quay.sheet().rows.size == if rival_won and is_agent { 1 } else { 2 }
  })
}

test "of a close and a report that cross, exactly one is saved" {
  play(() => {
    quay = Quay()
    (close, report) = (quay.closing(), quay.report(:weather, "10:15", "10:45"))
    (is_closed, is_reported) =
      race(() => quay.foreman.post_call(close), () => quay.agent.post_call(report))
    expect is_closed != is_reported and quay.sheet().is_closed == is_closed
    expect quay.sheet().reports.size == Int(is_reported)
  })
}

test "a stoppage that two foremen move at once ends up on just one sheet" {
  set_time_limit(3m)
  play(() => {
    ((source, borealis), manager) = (two_ships(), signed_in("admin"))
    iona = source.beside(it => { it.name = "Iona" })
    source.record_hatch()
    (first, second) = (source.moving(1, borealis), source.moving(1, iona))
    (to_borealis, to_iona) = race(
      () => source.foreman.post_call(first),
      () => manager.post_call(second),
      refusals: ["has been withdrawn"],
    )
    expect to_borealis != to_iona and source.statuses() == [:withdrawn]
    expect [borealis, iona].map(it => it.statuses().size) == [Int(to_borealis), Int(to_iona)]
  })
}

test "of a move and an acceptance, or a close of its target, that cross, exactly one is saved" {
  set_time_limit(3m)
  play(() => {
    (source, target) = two_ships()
    source.record_hatch()
    moving = source.moving(1, target)
    is_close = each(true, false)
    rival = if is_close {
      signed_in("admin").new_call(target.closing())
    } else {
      source.agent.new_call(Server.answers.accept(source.seen(1)))
    }

    (is_moved, rival_won) = race(
      () => source.foreman.post_call(moving),
      () => rival.send(),
      refusals: ["changed_elsewhere", "has been closed", "has been withdrawn"],
    )
    expect is_moved != rival_won and target.sheet().is_closed == (is_close and rival_won)
    expect source.statuses()
      == [if is_moved { :withdrawn } else if is_close { :waiting } else { :accepted }]
    expect target.statuses().size == Int(is_moved) and target.statuses().all(it => it == :waiting)
  })
}

test "weather is only dropped at $100 if that comes before the hatch under it is accepted" {
  play(() => {
    quay = with_weather_over_a_hatch()
    (hatch, crew) = (Server.answers.accept(quay.seen(1)), Server.answers.accept(quay.seen(2), 100))
    (has_hatch, has_crew) = race(
      () => quay.agent.post_call(hatch),
      () => quay.agent.post_call(crew),
      refusals: ["Nothing was accepted"],
    )
    expect has_hatch and quay.last_line() == "accepted #1 Closed hatch."
    expect quay.figures() == if has_crew { [1300, 0, 0, 1300] } else { [0, 1300, 0, 1300] }
  })
}
