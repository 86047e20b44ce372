// Scenes run the real main on a simulated network, disk and clock.
import test_tabs { css }
import server/access_test { Customer }
import server/request_search
import server/scenarios { kill, start, wait }
import ../share/causes { Cause }
import ./account { signed_in }
import ./people { invited }
import ./quay { aurora, entry_on, march, Quay }
import ./scenes { after_a_bad_day }
import ./ships { Details }
import ./stopwatch

// Starts the server and runs a scene.
pub fn play(scene: fn()) {
  settings: [Str] = [
    "ADMIN_EMAIL=admin@example.com",
    "ADMIN_PASSWORD=a-password",
    "SMTP={scenarios.mail_relay_address("smtp")}",
    "MAIL_FROM=app@example.com",
    "SITE_URL=https://app.example",
  ]

  scenarios.run(main, settings: settings, scene)
}

test "a stoppage is recorded once, whatever the network does" with scenarios, test_tabs {
  play(() => {
    tab = Quay().foremans_tab()
    tab.click("Record a stoppage")
    tab.type("What stopped the work", "Weather")
    tab.type("Start", "10:00")
    tab.set_network(each(:lost_request(1), :lost_reply(1), :repeat(5s)))
    tab.click("Record")
    wait(45s)
    expect tab.texts(css(".cause")) == ["#1 Weather"] and not tab.is_visible("New stoppage")
  })
}

test "a sheet is the same after a restart" with scenarios {
  play(() => {
    quay = after_a_bad_day()
    before = quay.sheet()
    kill()
    start([])
    expect quay.sheet() == before
  })
}

test "a crash never leaves an edit accepted, or out of the history" with scenarios {
  set_time_limit(3m)
  play(() => {
    quay = Quay()
    quay.record(:closed_hatch, "10:00", "10:10")
    quay.accept(1)
    longer = quay.correction(1, quay.entry(:closed_hatch, "10:00", "11:00"))
    reply = simulate(() => quay.foreman.post_call(longer))

    saved =
      (quay.sheet().rows[0].period?.length(), quay.statuses()[0], quay.lines_for(quay.agent).size)
    expect saved == (60, :waiting, 4)
      or (reply.end is not :status(200) and saved == (10, :accepted, 3))
  })
}

test "a crash leaves a move on both sheets and in both histories, or in neither" with scenarios {
  set_time_limit(3m)
  play(() => {
    source = Quay()
    target = source.beside(it => { it.name = "Borealis" })
    source.record_hatch()
    source.accept(1)
    moving = source.moving(1, target)
    reply = simulate(() => source.foreman.post_call(moving))

    saved = (source.statuses()[0], source.lines().size, target.statuses().size, target.lines().size)
    expect saved == (:withdrawn, 4, 1, 2)
      or (reply.end is not :status(200) and saved == (:accepted, 3, 0, 1))
  })
}

test "a full sheet of overlapping stoppages adds up, and is all shown" with scenarios, test_tabs {
  set_time_limit(3m)
  play(() => {
    quay = Quay()

    // Each lasts two hours and starts a minute after the last, so all but the first get one minute.
    for i in 0..100 {
      (hour, minute) = (10 + i / 60, (i % 60).zero_pad(2))
      cause: Cause = if i % 2 == 0 { :closed_hatch } else { :broken_belt }
      quay.record_entry(entry_on(march(1), cause, "{hour}:{minute}", "{hour + 2}:{minute}"))
    }

    tab = quay.agents_tab()
    expect tab.texts(css(".totals b")) == ["219 min", "169 min", "50 min", "0 min"]
    expect tab.count(css(".cause")) == 100 and tab.count(css(".slices tbody tr")) == 100
  })
}

// A proof says nothing of a call that panics, so this looks for one. A seed takes over a minute.
test "no request about a sheet gets a 500" with scenarios {
  set_time_limit(10m)
  request_search.run(play, request_search.Seed(each(0..8)), take_a_sheet_through_its_life, except: [
    "POST /_calls/people/set_role",
    "POST /_calls/people/withdraw",
    "POST /_calls/reset/set_password",
  ])
}

fn take_a_sheet_through_its_life(name: Str) -> Customer {
  (manager, (agent, agent_id)) = (signed_in("admin"), invited(name))
  id = manager.send(Server.ships.add(Details { ..aurora(agent_id), name: "MS {name}" }))
  quay = Quay { foreman: manager, agent, agent_id, id }
  quay.record(:closed_hatch, "15:30", "16:30")
  quay.record(:weather, "16:00", "")
  quay.accept(1)
  manager.send(Server.stopwatch.end(quay.seen(2)))
  quay.dispute(2)
  agent.send(quay.version(1, :closed_hatch, "15:35", "16:30"))
  manager.send(quay.adopting_version(1))
  for _ in 0..2 { agent.send(quay.report(:weather, "15:00", "15:40")) }
  agent.send(quay.taking_back())
  manager.send(quay.adopting_report())
  quay.accept(3)
  _ = manager.send(quay.correction(2, quay.entry(:weather, "16:00", "16:10")))
  quay.withdraw(2)
  quay.accept(1)
  quay.close()
  manager.send(quay.reopening())
  _ = manager.send(quay.update(it => { it.rate = 100 }))
  manager.send(Server.stopwatch.start(id, :broken_belt))
  manager.send(quay.moving(3, quay.beside(it => { it.name = "MV {name}" })))
  Customer { people: [agent], staff: [manager] }
}
