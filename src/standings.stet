// Reads what districts hold, and how much of that their orders have committed.
import sql { Row }
import time { Date }
import server/db { Tx }
import ./access { Day, Draws, Entries }
import ./booking { Standing }
import ./calendar
import ./units { Volume }

pub fn last_entered(edit tx: Tx) -> Day? {
  tx.one<Day>("select * from {access.days()} order by day desc limit 1")
}

// The earliest hour whose releases can still be changed. That's the next one, unless the clock has
// been set back into a day that's already in the books.
pub fn first_open_hour(last: Day?) -> Int {
  next = calendar.current_hour() + 1
  if last is some(entered) { max(next, calendar.hour_number(entered.day, 24)) } else { next }
}

pub type Standings { shares: Map<Int, Volume>, committed: Map<Int, Size> }

data Share is Row { district_id: Int, closing: Volume }
data Commitment is Row { district_id: Int, volume: Size }

// Reads the shares at the end of `day`, and totals those of `draws` that come after it.
pub fn after(
  edit tx: Tx,
  day: Date,
  entries: sql.Rows<Entries>,
  draws: sql.Rows<Draws>,
) -> Standings {
  Standings {
    shares: shares_after(edit tx, day, entries),
    committed: committed_after(edit tx, day, draws),
  }
}

pub fn shares_after(edit tx: Tx, day: Date, entries: sql.Rows<Entries>) -> Map<Int, Volume> {
  shares = tx.all<Share>("select district_id, closing from {entries} where day = {day}")
  Map.of(shares, share => (share.district_id, share.closing))
}

pub fn committed_after(edit tx: Tx, day: Date, draws: sql.Rows<Draws>) -> Map<Int, Size> {
  commitments = tx.all<Commitment>("""
    select district_id, sum(volume)::bigint as volume from {draws}
    where day > {day} group by district_id
    """)

  Map.of(commitments, each => (each.district_id, each.volume))
}

// A district that was added after the day has no entry in it, and holds nothing.
pub fn Standings.of_district(self, id: Int) -> Standing {
  Standing { share: @shares.get(id) else 0, committed: @committed.get(id) else 0 }
}
