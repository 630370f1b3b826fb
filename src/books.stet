// Reads how far the books go, and the shares in them. days.stet writes them.
import error
import sql { Row }
import time { Date }
import server/db { Tx }
import ./access { Day, Entries }
import ./calendar
import ./units { Volume }

pub fn last_entered(edit tx: Tx) -> Day? {
  tx.one<Day>("select * from {access.days()} order by day desc limit 1")
}

// The earliest hour whose releases can still be changed. That's the next one, unless the clock has
// been set back into a day that's already in the books. Use this to judge an order, a limit or a
// stretch. Whatever saves an allowance has to use `renewals.first_hour_to_plan` instead.
pub fn first_open_hour(last: Day?) -> Int {
  next = calendar.current_hour() + 1
  if last is some(entered) { max(next, calendar.hour_number(entered.day, 24)) } else { next }
}

// `as_of` is the last day entered, and `first_hour` is the first open hour.
pub data Cutoff { as_of: Date, first_hour: Int }

// Returns none unless the books are open.
pub fn cutoff(edit tx: Tx) -> Cutoff? {
  last = try last_entered(edit tx)
  Cutoff { as_of: last.day, first_hour: first_open_hour(last) }
}

pub fn required_cutoff(edit tx: Tx) -> Cutoff {
  cutoff(edit tx) else fail error.conflict("the books aren't open yet", code: "not_open")
}

data Share is Row { district_id: Int, closing: Volume }

pub fn shares_after(edit tx: Tx, day: Date, entries: sql.Rows<Entries>) -> Map<Int, Volume> {
  shares = tx.all<Share>("select district_id, closing from {entries} where day = {day}")
  Map.of(shares, share => (share.district_id, share.closing))
}
