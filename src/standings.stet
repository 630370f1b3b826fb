// Reads what districts hold, and how much they have ordered.
import sql { Row }
import time { Date }
import server/db { Tx }
import ./access { Day, Entries }
import ./calendar
import ./units { Volume }

pub fn last_entered(edit tx: Tx) -> Day? {
  tx.one<Day>("select * from {access.days()} order by day desc limit 1")
}

// The earliest hour whose releases can still be changed. That's the next one, unless the clock has
// been set back into a day that's already in the books.
pub fn first_open_hour(last: Day?) -> Int {
  next = calendar.current_hour() + 1
  if last is some(entered) { max(next, calendar.hour_number(entered.day, 24)) } else { next }
}

data Share is Row { district_id: Int, closing: Volume }

pub fn shares_after(edit tx: Tx, day: Date, entries: sql.Rows<Entries>) -> Map<Int, Volume> {
  shares = tx.all<Share>("select district_id, closing from {entries} where day = {day}")
  Map.of(shares, share => (share.district_id, share.closing))
}
