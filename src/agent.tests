// A sheet whose agent can't answer.
import test_tabs { BrowserTab, css }
import server/scenarios { anonymous, wait }
import ./account { signed_in }
import ./answers
import ./main { play }
import ./people { invited }
import ./quay { aurora, Quay }
import ./roles { Role }
import ./ships { Details }

with scenarios

const cant_answer = "This ship's agent can't answer."

// Whether the sheet's tab says so, and whether the list's does.
fn warnings(sheet: BrowserTab, list: BrowserTab) -> (Bool, Bool) {
  wait(5s)
  (sheet.has_text(css("main"), cant_answer), list.has_text(css("tbody"), "Agent can't answer"))
}

test "an open sheet and its row say so while the agent is disabled or on the staff" with test_tabs {
  play(() => {
    (quay, manager) = (Quay.in_january(), signed_in("admin"))
    Quay { foreman, agent_id, .. } = quay
    quay.record_hatch()
    quay.accept(1)
    (sheet, list) = (quay.foremans_tab(), foreman.open_tab("/", browser: "office"))
    expect warnings(sheet, list) == (false, false)

    foreman.send(Server.people.set_disabled(agent_id, true))
    expect warnings(sheet, list) == (true, true)
    expect sheet.is_visible("{cant_answer} Another has to be named, and that takes a manager.")
    expect sheet.texts(css(".amount")) == ["$600.00", "$0.00", "$0.00", "$600.00"]

    foreman.send(Server.people.set_disabled(agent_id, false))
    expect warnings(sheet, list) == (false, false)
    manager.send(Server.people.set_role(agent_id, :foreman))
    expect warnings(sheet, list) == (true, true)

    sheet.click("Close the sheet")
    sheet.click("Close it")
    expect sheet.is_visible("fay closed the sheet at 600.00 USD.")
    list.click("Closed")
    expect warnings(sheet, list) == (false, false) and list.has_text(css("tbody"), "$600.00")

    manager.send(quay.reopening())
    list.click("Open")
    expect warnings(sheet, list) == (true, true)
  })
}

test "before the first stoppage, a foreman can replace an agent who can't answer" with test_tabs {
  play(() => {
    (quay, (_, bo_id)) = (Quay.in_january(), invited("bo"))
    quay.foreman.send(Server.people.set_disabled(quay.agent_id, true))
    (sheet, list) = (quay.foremans_tab(), quay.foreman.open_tab("/", browser: "office"))
    expect warnings(sheet, list) == (true, true)
    expect sheet.is_visible("{cant_answer} Another has to be named.")

    _ = quay.foreman.send(quay.handover(each(some(bo_id), none)))
    expect warnings(sheet, list) == (false, false)
  })
}

test "an invitation that has expired brings no warning" {
  play(() => {
    quay = Quay()
    quay.foreman.send(Server.people.invite("bo", "bo@example.com", :agent))
    bo_id = quay.foreman.send(Server.people.list()).first_where(it => it.is_invited)?.id
    _ = quay.foreman.send(quay.handover(bo_id))
    wait(240h)  // An invitation lasts a week.
    expect quay.foreman.send(Server.agent.get(quay.id))?.is_out_of_reach == false
    expect quay.foreman.send(Server.agent.stranded_sheets()).is_empty()
  })
}

test "an agent who is only invited isn't warned of, and nor is another ship's" {
  play(() => {
    quay = Quay()
    foreman = copy quay.foreman
    foreman.send(Server.people.invite("bo", "bo@example.com", :agent))
    bo_id = foreman.send(Server.people.list()).first_where(it => it.is_invited)?.id
    _ = quay.beside(it => { it = Details { ..aurora(copy bo_id), name: "Iona" } })
    foreman.send(Server.people.set_disabled(quay.agent_id, true))
    expect foreman.send(Server.agent.stranded_sheets()) == [quay.id]
    expect invited("cy").0.send(Server.agent.stranded_sheets()).is_empty()
  })
}

type Change = disable(Bool) | give_role(Role) | hand_over | close | reopen

// This asks the server, and doesn't look at the account.
fn is_able_to_accept(quay: Quay, name: Str) -> Bool {
  reply = anonymous().post_call(Server.account.sign_in("{name}@example.com", "a-password"))
  reply.status() < 300
    and signed_in(name).post_call(Server.answers.accept(quay.seen(1))).status() == 200
}

test "an open sheet and its row warn just when the agent's answer wouldn't get through" (
  changes: [(Change, Bool); 8],
) with test_tabs {
  set_time_limit(3m)
  play(() => {
    (quay, manager) = (Quay(), signed_in("admin"))
    bo_id = invited("bo").1
    quay.record_hatch()
    (sheet, list) = (quay.foremans_tab(), quay.foreman.open_tab("/", browser: "office"))
    for (change, is_about_bo) in changes {
      who = if is_about_bo { bo_id } else { quay.agent_id }
      _ = match change {
        :disable(is_disabled) => manager.post_call(Server.people.set_disabled(who, is_disabled))
        :give_role(role) => manager.post_call(Server.people.set_role(who, role))
        :hand_over => manager.post_call(quay.handover(who))
        :close => manager.post_call(quay.closing())
        :reopen => manager.post_call(quay.reopening())
      }

      shown = quay.sheet()
      list.click(if shown.is_closed { "Closed" } else { "Open" })
      name = if shown.ship.agent_id == bo_id { "bo" } else { "ann" }
      is_stuck = not shown.is_closed and not is_able_to_accept(quay, name)
      expect warnings(sheet, list) == (is_stuck, is_stuck)
    }
  })
}
