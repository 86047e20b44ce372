import test_tabs { css }
import server/scenarios { wait }
import ./main { play }
import ./quay { Quay }

with scenarios

test "the table is in order of time, and shows what's counted of each stoppage" with test_tabs {
  play(() => {
    quay = Quay()
    quay.record(:weather, "10:20", "10:35")
    quay.record(:broken_belt, "10:10", "11:20")
    quay.record_hatch()
    quay.record(:no_ship_crew, "11:05", "11:10")
    tab = quay.agents_tab()
    expect tab.texts(css(".cause"))
      == ["#3 Closed hatch", "#2 Broken belt", "#1 Weather", "#4 No ship's crew"]
    expect tab.texts(css(".lasted")) == ["60 min", "70 min", "15 min", "5 min"]
    expect tab.texts(css(".counted"))
      == ["45 min, ship", "20 min, terminal", "15 min, nobody", "None"]
  })
}

test "a stoppage that's moved or withdrawn with no end has no length, even a week later"
    with test_tabs {
  set_time_limit(2m)
  play(() => {
    aurora = Quay.in_january()
    aurora.record(:broken_belt, "15:00", "")
    aurora.record_hatch()
    aurora.withdraw(2)
    if each(true, false) {
      borealis = aurora.beside(it => { it.name = "Borealis" })
      aurora.foreman.send(aurora.moving(1, borealis))
      _ = aurora.foreman.send(
        borealis.correction(1, borealis.entry(:broken_belt, "15:00", "15:20"))
      )
      tab = borealis.agents_tab()
      expect tab.texts(css(".lasted")) == ["20 min"]
      tab.close()
    } else {
      aurora.withdraw(1)
    }

    aurora.close()
    first = aurora.agents_tab()
    expect first.texts(css(".cause, .lasted"))
      == ["#2 Closed hatch", "60 min", "#1 Broken belt", "None"]
    shown = first.screen()
    first.close()
    wait(168h)
    expect aurora.agents_tab().screen() == shown
  })
}
