// Why loading can stop, and who answers for each cause.

pub table Party | label: Str {
  ship          | "Ship"
  terminal      | "Terminal"
  nobody        | "Nobody"
}

pub table Cause   | label: Str        | party: Party {
  weather         | "Weather"         | :nobody
  closed_hatch    | "Closed hatch"    | :ship
  hold_backed_up  | "Hold backed up"  | :ship
  no_ship_crew    | "No ship's crew"  | :ship
  other_ship      | "Other, on board" | :ship
  broken_belt     | "Broken belt"     | :terminal
  forklift_down   | "Forklift down"   | :terminal
  screening_delay | "Screening delay" | :terminal
  other_terminal  | "Other, ashore"   | :terminal
}

// How the history and the page name a stoppage, a version or a report: "Weather, 10:30–12:40".
pub fn Cause.with_times(self, times: Str) -> Text { "{@label}, {times}" }

// Weather is free, and nothing else is.
claim every cause: Cause { (cause.party == :nobody) == (cause == :weather) }

expect Cause.all.filter(cause => cause.party == :ship)
  == [:closed_hatch, :hold_backed_up, :no_ship_crew, :other_ship]
