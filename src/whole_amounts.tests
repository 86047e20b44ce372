// Whether a sheet's amounts can be read whole, on screens and on paper.
import test_tabs { BrowserTab, css }
import time
import server/scenarios
import ./entry { Entry }
import ./main { play }
import ./quay { Quay }
import ./ship { Currency, HourlyRate }

with scenarios

// Ann has accepted the first hatch, and disputed the second.
fn three_hatches(rate: HourlyRate) -> Quay {
  quay = Quay.in_january()
  _ = quay.foreman.send(quay.update(it => {
    it.rate = rate
    it.currency = :sgd
  }))

  for hour in [10, 12, 14] { quay.record(:closed_hatch, "{hour}:00", "{hour + 1}:00") }

  quay.accept(1)
  quay.dispute(2)
  quay
}

// A width in pixels. Paper's is what's between the margins.
type Medium = screen(Int) | paper(Int)

const a4: Medium = :paper(718)
const letter: Medium = :paper(739)

fn expect_whole_amounts(tab: BrowserTab, medium: Medium) {
  width = match medium {
    :screen(pixels) | :paper(pixels) => pixels
  }

  tab.resize(width, 900)
  tab.set_printing(medium is :paper(_))
  expect not tab.overflows_horizontally(css("html, .charge, .charge > div, .charge > div > *"))

  // An amount that had been broken across lines would be taller.
  amounts = tab.bounding_boxes(css(".amount"))
  expect amounts.size == 4 and amounts.all(it => it.height < 45.0 and it.x + it.width <= F64(width))

  // The rate and the "Up to" amounts are inside the page's margins too.
  panel = tab.bounding_box(css(".charge"))
  others = css(".particulars span, .stake")
  expect not tab.overflows_horizontally(others)
  expect tab.bounding_boxes(others).all(it => it.x + it.width <= panel.x + panel.width + 1.0)
}

test "the four amounts are whole on paper, phones, tablets and desks" with test_tabs {
  set_time_limit(3m)
  play(() => {
    (rate, one, all) = each((1200, "1,200", "3,600"), (1_000_000, "1,000,000", "3,000,000"))
    quay = three_hatches(HourlyRate(rate))
    tab = quay.agents_tab()
    media: List<Medium> = [
      a4,
      letter,
      :screen(320),
      :screen(360),
      :screen(769),
      :screen(820),
      :screen(1280),
    ]
    expect tab.texts(css(".charge > div")) == [
      "Agreed charge SGD {one}.00 60 min",
      "Hangs on disputes SGD {one}.00 60 min",
      "Awaits an answer SGD {one}.00 60 min",
      "Ship pays at most SGD {all}.00 180 min",
    ]
    for medium in media { expect_whole_amounts(tab, medium) }

    for number in [2, 3] { quay.accept(number) }
    quay.close()
    tab.reload()
    expect tab.texts(css(".amount")) == ["SGD {all}.00", "SGD 0.00", "SGD 0.00", "SGD {all}.00"]
    for medium in media { expect_whole_amounts(tab, medium) }
  })
}

// Its days are far apart and its words are long, to crowd the amounts. The longest that a stoppage
// can be is from 1970 until today.
fn crowded(rate: HourlyRate, year: Int) -> Quay {
  quay = Quay(day: time.Date.of(year, 1, 26) else never, zone: "UTC")
  _ = quay.foreman.send(quay.update(it => {
    it.name = "W".repeat(80)
    it.berth = "W".repeat(40)
    it.rate = rate
  }))

  for (start, end_day) in [("10:00", 27), ("11:00", 28), ("12:00", 29)] {
    entry = Entry {
      ..quay.entry(:hold_backed_up, start, start),
      day: time.Date.of(year, 1, 25) else never,
      end_day: time.Date.of(2027, 1, end_day),
      note: "W".repeat(300),
    }

    quay.record_entry(entry)
  }

  quay.dispute(2)
  quay
}

test "every amount is whole, whatever its size and currency, and however wide the page is"
    with test_tabs {
  set_time_limit(5m)
  play(() => {
    (rate, year) = each((1, 2027), (600, 2027), (1_000_000, 2027), (1_000_000, 1970))
    quay = crowded(HourlyRate(rate), year)
    tab = if each(true, false) { quay.agents_tab() } else { quay.foremans_tab() }
    for i, currency in Currency.all {
      _ = quay.foreman.send(quay.update(it => { it.currency = currency }))
      quay.accept(1)
      tab.reload()
      for medium in [a4, letter] { expect_whole_amounts(tab, medium) }

      // The styles change at 768, 960 and 1,056 pixels. Each currency gets its own widths between.
      for width in [320, 768, 769, 960, 1056, 340 + 60 * i, 800 + 70 * i] {
        expect_whole_amounts(tab, :screen(width))
      }
    }
  })
}
