// Reads what districts hold, and how much they have ordered.
import sql { Row }
import time { Date }
import server/db { Tx }
import ./access { Day, Draw, Entries }
import ./calendar
import ./units { Volume }

pub fn last_entered(edit tx: Tx) -> Day? {
  tx.one<Day>("select * from {access.days()} order by day desc limit 1")
}

// The earliest hour whose releases can still be changed. That's the next one, unless the clock has
// been set back into a day that's already in the books.
pub fn first_open_hour(last: Day?) -> Int {
  next = calendar.current_hour() + 1
  if last is some(entered) { max(next, calendar.hour_number(entered.day, 24)) } else { next }
}

data Share is Row { district_id: Int, closing: Volume }
data Total is Row { district_id: Int, volume: Size }

pub fn shares_after(edit tx: Tx, day: Date, entries: sql.Rows<Entries>) -> Map<Int, Volume> {
  shares = tx.all<Share>("select district_id, closing from {entries} where day = {day}")
  Map.of(shares, share => (share.district_id, share.closing))
}

// A draw that's stopped partway counts in full, so this is for days that have no allowance.
pub fn ordered_after(edit tx: Tx, day: Date, draws: sql.Rows<Draw>) -> Map<Int, Size> {
  totals = tx.all<Total>("""
    select district_id, sum(volume)::bigint as volume from {draws}
    where day > {day} and stop_hour > 0 group by district_id
    """)

  Map.of(totals, each => (each.district_id, each.volume))
}
