// A ship's stoppage sheet, and the changes that can be made to it.
import calls
import ../share/minutes { Minute }
import ./division { Span }
import ./ship { Ship }
import ./stoppage { Facts, Stoppage }

// A bad day has a dozen. The limit keeps a sheet quick to work out.
const max_stoppages = 100

// The stoppages are in the order that they were recorded, and are numbered from 1.
pub data Sheet { ship: Ship, stoppages: List<Stoppage> = [] }

pub fn Sheet.spans(self, now: Minute) -> List<Span> { @stoppages.map(it => it.span(now)) }

// Returns the new stoppage's number.
pub fn Sheet.record(edit self, facts: Facts) -> Int {
  if @stoppages.size >= max_stoppages {
    fail calls.invalid("This sheet is full, since it has {max_stoppages} stoppages.")
  }

  number = @stoppages.size + 1
  @stoppages.push(Stoppage { number, facts })
  number
}
