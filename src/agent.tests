// A sheet whose agent can't answer.
import calls { Seen }
import test_tabs { BrowserTab, css }
import server/scenarios { wait }
import ./account { signed_in }
import ./closing
import ./main { play }
import ./people { invited }
import ./quay { Quay }

with scenarios

const cant_answer = "This ship's agent can't answer."

// Whether the sheet's tab says so, and whether the list's does.
fn warnings(sheet: BrowserTab, list: BrowserTab) -> (Bool, Bool) {
  wait(5s)
  (sheet.has_text(css("main"), cant_answer), list.has_text(css("tbody"), "Agent can't answer"))
}

test "an open sheet and its row say so while the agent is disabled or on the staff" with test_tabs {
  play(() => {
    (quay, manager) = (Quay.in_january(), signed_in("admin"))
    Quay { foreman, agent_id, .. } = quay
    quay.record_hatch()
    quay.accept(1)
    (sheet, list) = (quay.foremans_tab(), foreman.open_tab("/", browser: "office"))
    expect warnings(sheet, list) == (false, false)

    foreman.send(Server.people.set_disabled(agent_id, true))
    expect warnings(sheet, list) == (true, true)
    expect sheet.is_visible("{cant_answer} Another has to be named, and that takes a manager.")
    expect sheet.texts(css(".amount")) == ["$600.00", "$0.00", "$0.00", "$600.00"]

    foreman.send(Server.people.set_disabled(agent_id, false))
    expect warnings(sheet, list) == (false, false)
    manager.send(Server.people.set_role(agent_id, :foreman))
    expect warnings(sheet, list) == (true, true)

    sheet.click("Close the sheet")
    sheet.click("Close it")
    expect sheet.is_visible("fay closed the sheet at 600.00 USD.")
    list.click("Closed")
    expect warnings(sheet, list) == (false, false) and list.has_text(css("tbody"), "$600.00")

    manager.send(Server.closing.reopen(Seen.of(quay.sheet().version)))
    list.click("Open")
    expect warnings(sheet, list) == (true, true)
  })
}

test "before the first stoppage, a foreman can replace an agent who can't answer" with test_tabs {
  play(() => {
    (quay, (_, bo_id)) = (Quay.in_january(), invited("bo"))
    quay.foreman.send(Server.people.set_disabled(quay.agent_id, true))
    (sheet, list) = (quay.foremans_tab(), quay.foreman.open_tab("/", browser: "office"))
    expect warnings(sheet, list) == (true, true)
    expect sheet.is_visible("{cant_answer} Another has to be named.")

    _ = quay.foreman.send(quay.handover(each(some(bo_id), none)))
    expect warnings(sheet, list) == (false, false)
  })
}
