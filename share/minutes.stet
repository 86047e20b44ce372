// A sheet counts time in whole minutes since 1970, so a change of the clocks can't stretch or
// shrink a stoppage.

pub const last_minute = 4_223_371_679  // The end of the year 9999.

pub type Minute = Int where 0 <= it <= last_minute

// It includes the minute `from`, and not the minute `to`.
pub data Period { from: Minute, to: Minute }

pub fn Period.length(self) -> Int { @to - @from }
