import test_tabs { css, open_blank_tab }
import server/scenarios { wait }
import ./account { joined, sign_in_by_form }
import ./main { play }
import ./quay { Quay }

with scenarios

test "both sides read a remark by the quay's clock, wherever they are" with test_tabs {
  set_time_limit(2m)
  play(() => {
    quay = Quay()
    (pier, office) = (quay.foremans_tab(), open_blank_tab("abroad"))
    office.set_time_zone("America/New_York")
    office.visit("/ships/{quay.id}")
    sign_in_by_form(office, "ann", "a-password")
    wait(10m)
    office.type("Remark", "It rained at noon")
    office.click("Post")
    wait(5s)
    for tab in [pier, office] {
      expect tab.texts(css(".history li p"))
        == ["ann wrote: “It rained at noon”", "fay opened the sheet."]
      expect tab.texts(css(".history time")) == ["17:10", "17:00"]
    }
  })
}

test "a long history shows its newest lines until the rest are asked for" with test_tabs {
  play(() => {
    quay = Quay()
    for number in 1..=11 { quay.agent.send(Server.history.remark(quay.id, "{number}")) }
    tab = quay.agents_tab()
    expect tab.count(css(".history li")) == 8
      and tab.texts(css(".history li p"))[0] == "ann wrote: “11”"
    tab.click("Show all 12 entries")
    expect tab.count(css(".history li")) == 12
  })
}

test "another agent can't read the history or add to it" {
  play(() => {
    (id, stranger) = (Quay().id, joined("mal"))
    expect stranger.send(Server.history.lines(id)) fails e and e.kind is :not_found
    expect stranger.send(Server.history.remark(id, "Hello")) fails e and e.kind is :not_found
  })
}
