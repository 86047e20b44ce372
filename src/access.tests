import calls { Edit, ExportCall, Seen }
import server/access_test { Customer }
import server/scenarios { anonymous, TestClient }
import server/two_worlds
import ../share/causes { Cause }
import ./account { joined, signed_in }
import ./closing { HistoryMark }
import ./decision { Shown }
import ./entry { Entry }
import ./main { play }
import ./people { invited }
import ./quay { aurora, clock_time, entry_on, march, Quay }
import ./ships { Details }
import ./stoppage { Facts, Stoppage }
import ./stoppages
import ./statement
import ./stopwatch
import ./history
import ./agent
import ./reports
import ./answers
import ./moves

// This fails if a user can see or change what's another's, or use what's only for staff. It finds
// each export by itself.
test "each route keeps users apart" with scenarios {
  set_time_limit(5m)
  access_test.run(play, set_up_users, [
    :shared("/_calls/account/join"),
    :shared("/_calls/reset/*"),
  ])
}

// The test above lets a `:shared` route send anything. This one plays a scene twice, changing only
// a secret, and fails if any route then sends an outsider something different.
test "only staff can tell what an agent's email address is" with scenarios {
  set_time_limit(5m)
  two_worlds.run(play, worlds => {
    (admin, (bo, _)) = (signed_in("admin"), invited("bo"))
    _ = worlds.secretly_either(
      owner: admin,
      outsiders: [bo, anonymous()],
      () => admin.post_call(Server.people.invite("Ann", "ann@example.com", :agent)),
      () => admin.post_call(Server.people.invite("Ann", "amy@example.com", :agent)),
    )
    try_forms([bo, anonymous()], "no-sheet")
  })
}

test "another agent can't tell what's on a sheet" with scenarios {
  set_time_limit(5m)
  two_worlds.run(play, worlds => {
    (quay, (rival, rival_id)) = (Quay(), invited("bo"))
    _ = quay.beside(it => { it = Details { ..aurora(rival_id), name: "Iona" } })
    recording = quay.recording(:closed_hatch, "10:00", "11:00")
    _ = worlds.secretly(
      owner: quay.foreman,
      outsiders: [rival, anonymous()],
      () => quay.foreman.post_call(recording),
    )
    try_forms([rival, anonymous()], quay.id)
  })
}

test "another agent can't tell what's been said about a sheet, or that it's closed" with scenarios {
  set_time_limit(5m)
  two_worlds.run(play, worlds => {
    (quay, (rival, rival_id)) = (Quay(), invited("bo"))
    _ = quay.beside(it => { it = Details { ..aurora(rival_id), name: "Iona" } })
    _ = worlds.secretly(owner: quay.foreman, outsiders: [rival, anonymous()], () => {
      quay.foreman.send(Server.history.remark(quay.id, "We sail early"))
      quay.foreman.post_call(quay.closing())
    })

    try_forms([rival, anonymous()], quay.id)
  })
}

test "an agent can't tell the address of the one whom they replaced" with scenarios {
  set_time_limit(5m)
  two_worlds.run(play, worlds => {
    (admin, (bo, bo_id)) = (signed_in("admin"), invited("bo"))
    _ = worlds.secretly_either(
      owner: admin,
      outsiders: [bo, anonymous()],
      () => admin.post_call(Server.people.invite("bo", "ann@example.com", :agent)),
      () => admin.post_call(Server.people.invite("bo", "amy@example.com", :agent)),
    )
    namesake = admin.send(Server.people.list()).first_where(it => it.is_invited)?.id
    id = admin.send(Server.ships.add(aurora(copy namesake)))
    quay = Quay { foreman: admin, agent: bo, agent_id: bo_id, id }
    quay.record_hatch()
    _ = admin.send(quay.handover(bo_id))
    _ = (bo.send(Server.statement.get(id)), quay.lines_for(bo))
    _ = bo.send(Server.agent.get(id))
    bo.send(quay.version(1, :closed_hatch, "10:05", "11:00"))
    bo.send(quay.report(:weather, "10:15", "10:45"))
    bo.send(quay.taking_back())
    try_forms([bo, anonymous()], id)
  })
}

test "a version or a report tells an agent nothing of the ship's other sheets" with scenarios {
  set_time_limit(5m)
  two_worlds.run(play, worlds => {
    (quay, (_, bo_id)) = (Quay(), invited("bo"))
    bos = quay.beside(it => { it = Details { ..aurora(bo_id), day: march(2) } })
    quay.record_hatch()
    belt = Server.stoppages.record(bos.id, quay.entry(:broken_belt, "12:00", "13:00"))
    _ = worlds.secretly(
      owner: quay.foreman,
      outsiders: [copy quay.agent],
      () => quay.foreman.post_call(belt),
    )
    quay.agent.send(quay.version(1, :closed_hatch, "10:00", "12:30"))
    quay.agent.send(quay.report(:weather, "12:15", "12:45"))
    quay.accept(1)
    try_forms([copy quay.agent], quay.id)
  })
}

test "an agent can't tell which of another's sheets a stoppage went to, or came from"
    with scenarios {
  set_time_limit(5m)
  is_leaving = each(true, false)
  two_worlds.run(play, worlds => {
    (quay, (_, bo_id)) = (Quay(), invited("bo"))
    iona = quay.beside(it => { it = Details { ..aurora(bo_id), name: "Iona" } })
    vega = quay.beside(it => {
      it = Details { ..aurora(bo_id), name: "Vega", day: march(2) }
    })

    vega.record_entry(quay.entry(:weather, "08:00", "09:00"))
    for it in [quay, iona, vega] { it.record_entry(quay.entry(:closed_hatch, "10:00", "11:00")) }
    quay.record(:no_ship_crew, "12:00", "13:00")
    first = if is_leaving { quay.moving(1, iona) } else { iona.moving(1, quay) }
    second = if is_leaving { quay.moving(1, vega) } else { vega.moving(2, quay) }
    _ = worlds.secretly_either(
      owner: quay.foreman,
      outsiders: [copy quay.agent],
      () => quay.foreman.post_call(first),
      () => quay.foreman.post_call(second),
    )
    _ = quay.lines_for(quay.agent)
    quay.dispute(2)
    quay.accept(2)
    quay.agent.send(quay.report(:weather, "12:15", "12:45"))
    quay.agent.send(quay.taking_back())
    try_forms([copy quay.agent], quay.id)
  })
}

// Makes the calls whose arguments two_worlds can't make up.
fn try_forms(outsiders: [TestClient], id: Str) {
  hatch = entry_on(march(1), :closed_hatch, "10:00", "11:00")
  facts = Facts { cause: :closed_hatch, start: 0, end: 60, note: "" }
  Details { name, day, rate, currency, .. } = aurora(none)
  guess = Shown {
    id,
    stoppage: Stoppage { number: 1, facts },
    name,
    day,
    zone: "UTC",
    rate,
    currency,
    at_stake: 600,
  }

  for outsider in outsiders {
    _ = outsider.post_call(Server.answers.dispute(Seen.of(guess), "No", copy hatch))
    _ = outsider.post_call(Server.answers.agreed_if_accepted(id, 1))
    _ = outsider.post_call(Server.reports.take_back(id, 1))
    _ = outsider.post_call(Server.moves.move(Seen.of(guess), id))
    _ = outsider.post_call(Server.ships.add(aurora(none)))
    _ = outsider.post_call(Server.stoppages.record(id, hatch))
    _ = outsider.post_call(Server.reports.give(id, Entry { ..hatch, cause: :weather }, "Wet"))
    _ = outsider.post_call(Server.stoppages.correct(id, 1, Edit.of(hatch, hatch)))
  }
}

// List what a lower role may use after `except`, so that a route that's added later is refused too.
const only_for_managers = """
  /_calls/people/* except /_calls/people/list /_calls/people/invite /_calls/people/withdraw
  /_calls/people/set_disabled
  """

// This is called for each of two agents, on one server.
fn set_up_users(name: Str) -> Customer {
  ((agent, agent_id), signed_out, admin) = (invited(name), joined("old-{name}"), signed_in("admin"))
  expect signed_out.post("/_calls/sign_out", "").status() == 204
  ((foreman, _), (leaver, leaver_id)) =
    (invited("foreman-{name}", :foreman), invited("left-{name}", :foreman))
  add_closed_sheet(admin, agent_id, name)
  adoptions = add_contested_sheet(admin, agent, agent_id, name)
  moving = add_misplaced_stoppage(admin, agent, agent_id, name)
  add_open_sheet(admin, agent_id, name)
  for call in adoptions + [moving] { admin.send(call) }
  Customer {
    people: [agent],
    staff: [copy admin, copy foreman],  // They may see every agent's ships.
    staff_only: [
      "/_calls/people/*", "/_calls/ships/*", "/_calls/stoppages/*", "/_calls/stopwatch/*",
      "/_calls/closing/*", "/_calls/adoption/*", "/_calls/moves/*",
    ],
    refused: [(signed_out, "/_calls/account/me"), (foreman, only_for_managers)],
    leavers: [(leaver, admin.new_call(Server.people.set_disabled(leaver_id, true)))],
  }
}

fn add_open_sheet(staff: TestClient, agent_id: Text, name: Str) {
  id = staff.send(Server.ships.add(Details { ..aurora(agent_id), name: "MS {name}" }))
  hatch = Entry { ..entry_on(march(1), :closed_hatch, "10:00", "11:00"), note: "Seen by {name}" }
  staff.send(Server.stoppages.record(id, hatch))
  staff.send(Server.stoppages.record(id, entry_on(march(1), :broken_belt, "15:00", "15:30")))
  staff.send(Server.stoppages.record(id, entry_on(march(1), :weather, "16:00", "")))
  for cause in Cause.all {
    staff.send(Server.stoppages.record(id, entry_on(march(1), cause, "12:00", "13:00")))
  }

  rows = staff.send(Server.statement.get(id)).rows

  // Each of these only works once, so the test has the others try it first. It can only do that
  // after the last call that mentions the agent.
  for row in rows[3..] {
    shorter = Entry { ..row.entry, end: clock_time("12:30"), end_day: row.entry.day }
    _ = staff.send(Server.stoppages.correct(id, row.number, Edit.of(row.entry, shorter)))
  }

  staff.send(Server.stoppages.withdraw(Seen.of(rows[1].shown)))
  staff.send(Server.stopwatch.end(Seen.of(rows[2].shown)))
}

// Returns the calls that adopt what the agent said. They only work once, so they're sent last.
fn add_contested_sheet(
  staff: TestClient,
  agent: TestClient,
  agent_id: Text,
  name: Str,
) -> List<ExportCall<()>> {
  id = staff.send(Server.ships.add(Details { ..aurora(agent_id), name: "MV {name}" }))
  quay = Quay { foreman: copy staff, agent: copy agent, agent_id, id }
  quay.record_hatch()
  agent.send(quay.version(1, :closed_hatch, "10:05", "11:00"))
  for _ in 0..3 { agent.send(quay.report(:weather, "10:15", "10:45")) }
  agent.send(quay.taking_back())
  quay.record(:no_ship_crew, "12:00", "13:00")
  agent.send(quay.version(2, :weather, "12:00", "13:00"))
  quay.accept_once_asked(2)
  [quay.adopting_report(), quay.adopting_version(1)]
}

// Returns the call that moves it, which only works once too.
fn add_misplaced_stoppage(
  staff: TestClient,
  agent: TestClient,
  agent_id: Text,
  name: Str,
) -> ExportCall<()> {
  id = staff.send(Server.ships.add(Details { ..aurora(agent_id), name: "MY {name}" }))
  quay = Quay { foreman: copy staff, agent: copy agent, agent_id, id }
  quay.record_hatch()
  quay.moving(1, quay.beside(it => { it.name = "RMS {name}" }))
}

fn add_closed_sheet(manager: TestClient, agent_id: Text, name: Str) {
  id = manager.send(Server.ships.add(Details { ..aurora(agent_id), name: "SS {name}" }))
  manager.send(Server.closing.close(Seen.of(HistoryMark { id, history_length: 1 })))
  manager.send(Server.closing.reopen(Seen.of(HistoryMark { id, history_length: 2 })))
  manager.send(Server.closing.close(Seen.of(HistoryMark { id, history_length: 3 })))
}
