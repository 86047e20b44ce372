import test_tabs { css }
import server/scenarios
import ./division { Drawn }
import ./main { play }
import ./quay { Quay }
import ./scenes { after_a_bad_day }

with scenarios

test "the sheet says whom each run of minutes fell to, and why" with test_tabs {
  play(() => {
    tab = after_a_bad_day().agents_tab()
    expect tab.texts(css(".totals li"))
      == ["90 min idle, as recorded", "Ship 45 min", "Terminal 30 min", "Nobody 15 min"]
    expect tab.texts(css(".slices tbody tr")) == [
      "10:00–10:20 20 Ship #1 was the earliest still running. Agreed",
      "10:20–10:35 15 Nobody Weather (#3) makes it free. On a dispute",
      "10:35–10:40 5 Ship #1 was the earliest still running. Agreed",
      "10:40–11:00 20 Terminal Only #2 was running. None",
      "11:30–11:40 10 Terminal #5 and #4 began together, and ties fall to the terminal. None",
      "11:40–12:00 20 Ship Only #4 was running. Unanswered",
    ]
  })
}

test "a withdrawn stoppage is left off the timeline, and out of the reasons" with test_tabs {
  play(() => {
    quay = Quay()
    quay.record(:weather, "10:20", "10:30")
    quay.withdraw(1)
    expect quay.agents_tab().count(css(".timeline")) == 0
    quay.record(:closed_hatch, "10:02", "10:41")
    tab = quay.agents_tab()
    expect tab.texts(css(".lane .name")) == ["#2 Closed hatch", "Falls to"]
    expect tab.texts(css(".tick")).first() == "10:00" and tab.texts(css(".tick")).last() == "10:45"
    expect tab.texts(css(".slices tbody tr"))
      == ["10:02–10:41 39 Ship Only #2 was running. Unanswered"]
  })
}

test "one stoppage's minutes are split where they stop being agreed" {
  play(() => {
    quay = Quay()
    quay.record_hatch()
    quay.record(:no_ship_crew, "10:00", "10:20")
    quay.accept(2)
    found = quay.sheet().slices.map(it => "{it.times} {it.standing.name}: {it.reason}")
    expect found == [
      "10:00–10:20 agreed: #1 was the earliest still running.",
      "10:20–11:00 waiting: Only #1 was running.",
    ]
  })
}

test "each reason is true of its run" (sample: List<Drawn>) {
  spans = List.filled_by(sample.size, i => Span { ..sample[i].span(), number: i + 1 })
  for run in runs(spans, spans.map(span => Fork { span })) {
    (reason, holder) = (explain(run, spans), run.holder else panic("each of these is recorded"))
    running = spans.filter(
      it => it.start < it.end and it.start < run.period.to and run.period.from < it.end
    )
    is_free = running.any(it => it.party == :nobody)
    is_tie = holder.party == :terminal
      and running.any(it => it.party == :ship and it.start == holder.start)
    expect reason.contains("#{holder.number else never}")
    expect reason.contains("makes it free") == is_free
    expect reason.contains("Only") == (running.size == 1 and not is_free)
    expect reason.contains("began together") == is_tie
  }
}
