import calls { Edit }
import tasks
import test_tabs { css }
import server/scenarios
import ./account { joined, signed_in }
import ./main { play }
import ./quay { Quay }
import ./overview
import ./stoppages
import ./stopwatch
import ./answers

with scenarios

fn settled() -> Quay {
  quay = Quay()
  quay.record(:closed_hatch, "10:00", "10:45")
  quay.accept(1)
  quay
}

test "a foreman closes a settled sheet, and a manager finds it and reopens it" with test_tabs {
  play(() => {
    quay = settled()
    pier = quay.foremans_tab()
    pier.click("Close the sheet")
    expect pier.is_visible("Close the sheet at $450.00?")
    pier.click("Close it")
    expect pier.is_visible("This sheet is closed, and its charge is final.")
    expect pier.is_visible("fay closed the sheet at 450.00 USD.")
    expect not ["Edit #1", "Start Weather", "Ship's details", "Reopen the sheet"].any(
      it => pier.is_visible(it)
    )
    expect not quay.agents_tab().is_visible("Dispute #1")

    office = signed_in("admin").open_tab("/")
    expect not office.is_visible("Aurora")
    office.click("Closed")
    expect office.has_text(css("tbody"), "$450.00")
    office.click("Aurora")
    office.click("Reopen the sheet")
    expect office.is_visible("Edit #1")
  })
}

test "a sheet with an unanswered, disputed or running stoppage can't be closed" with test_tabs {
  play(() => {
    quay = settled()
    (end, advice) = each(
      ("16:30", "1 stoppage awaits the agent's answer."),
      ("16:40", "A dispute lasts"),
      ("", "A running stoppage"),
    )
    quay.record(:weather, "16:00", end)
    if end == "16:40" { quay.dispute(2) }
    tab = quay.foremans_tab()
    expect tab.has_text(css(".next-step"), advice) and not tab.is_visible("Close the sheet")
    expect quay.close() fails e and e.message.contains("accepted or withdrawn")
  })
}

test "only staff close a sheet, and only a manager reopens it" {
  play(() => {
    (quay, stranger) = (settled(), joined("mal"))
    closing = quay.closing()
    expect quay.agent.send(closing) fails e and e.kind is :forbidden
    quay.foreman.send(closing)
    expect stranger.send(Server.overview.closed_ships()).is_empty()

    reopening = quay.reopening()
    expect quay.agent.send(reopening) fails e and e.kind is :forbidden
    expect quay.foreman.send(reopening) fails e
      and e.message == "Only a manager can reopen a sheet."
    expect stranger.send(reopening) fails e and e.kind is :not_found
    signed_in("admin").send(reopening)

    // A copy of the first call that arrives late doesn't close it again.
    expect quay.foreman.send(closing) fails e and e.code == "changed_elsewhere"
  })
}

test "a closed sheet takes remarks, and refuses every change" {
  play(() => {
    quay = settled()
    Quay { foreman, agent, id, .. } = quay
    quay.close()
    replies = [
      foreman.post_call(quay.recording(:weather, "10:00", "10:10")),
      foreman.post_call(quay.correction(1, quay.entry(:weather, "10:00", "10:10"))),
      foreman.post_call(Server.stoppages.withdraw(quay.seen(1))),
      foreman.post_call(Server.stopwatch.start(id, :weather)),
      foreman.post_call(quay.update(it => { it.rate = 700 })),
      agent.post_call(Server.answers.dispute(quay.seen(1), "Too late")),
    ]
    expect replies.all(reply => reply.contains("This sheet has been closed."))
    agent.send(Server.history.remark(id, "Please reopen this."))
  })
}
