// What the timeline draws, as it's measured in the browser.
import test_tabs { BrowserTab, css }
import server/scenarios
import ./main { play }
import ./scenes { after_a_bad_day, contested }

with scenarios

// Measures each bar in the browser, in minutes along an axis of two hours.
fn drawn(tab: BrowserTab, selector: Str) -> List<(Int, Int)> {
  track = tab.bounding_box(css(".ticks"))
  tab.bounding_boxes(css(selector)).map(bar => {
    (along(bar.x - track.x, track.width), along(bar.x + bar.width - track.x, track.width))
  })
}

fn along(x: F64, width: F64) -> Int {
  (x / width * 120.0).round().to_int() else panic("not a number")
}

test "the timeline draws each bar between its own times" with test_tabs {
  set_time_limit(2m)
  play(() => {
    tab = after_a_bad_day().agents_tab()
    expect tab.texts(css(".tick")).join(" ")
      == "10:00 10:15 10:30 10:45 11:00 11:15 11:30 11:45 12:00"
    expect drawn(tab, ".tick").map(it => it.0) == [0, 15, 30, 45, 60, 75, 90, 105, 120]
    expect drawn(tab, ".whole") == [(0, 40), (10, 60), (20, 35), (90, 120), (90, 100)]
    expect drawn(tab, ".held") == [(0, 20), (35, 40), (40, 60), (20, 35), (100, 120), (90, 100)]
    expect drawn(tab, ".verdict .party-ship") == [(0, 20), (35, 40), (100, 120)]
    expect drawn(tab, ".verdict .party-terminal") == [(40, 60), (90, 100)]
    expect drawn(tab, ".verdict .striped") == [(20, 35), (100, 120)]
  })
}

test "the timeline draws each version and report between its own times" with test_tabs {
  set_time_limit(2m)
  play(() => {
    tab = contested().agents_tab()
    expect tab.texts(css(".lane .name")) == [
      "#1 Closed hatch", "Agent's version of #1: Closed hatch", "Agent's report: Weather",
      "Agent's report: Broken belt", "Falls to",
    ]
    expect tab.attribute(css(".whole"), "data-tip") == "Closed hatch, 10:00–11:00"
    expect tab.attribute(css(".party-nobody .testimony"), "data-tip")
      == "Agent's report: Weather, 10:40–10:45"
    expect drawn(tab, ".whole") == [(0, 60)]
    expect drawn(tab, ".agents .bar") == [(30, 90), (40, 45), (100, 120)]
    expect drawn(tab, ".verdict .striped") == [(0, 30), (40, 45), (60, 90)]
    expect drawn(tab, ".verdict .testimony") == [(60, 90)]
  })
}
