// Reads what districts hold, and how much of that their orders have committed.
import sql { Row }
import time { Date }
import server/db { Tx }
import ./access { Allowances, Day, Draws, Entries }
import ./booking { Standing }
import ./units { Volume }

pub fn last_entered(edit tx: Tx) -> Day? {
  tx.one<Day>("select * from {access.days()} order by day desc limit 1")
}

pub type Standings { shares: Map<Int, Volume>, committed: Map<Int, Size> }

data Share is Row { district_id: Int, closing: Volume }
data Commitment is Row { district_id: Int, volume: Size }

// Reads the shares at the end of `day`, and totals those of `draws` that come after it.
pub fn after(
  edit tx: Tx,
  day: Date,
  entries: sql.Rows<Entries>,
  draws: sql.Rows<Draws>,
) -> Standings {
  shares = tx.all<Share>("select district_id, closing from {entries} where day = {day}")
  commitments = tx.all<Commitment>("""
    select district_id, sum(volume)::bigint as volume from {draws}
    where day > {day} group by district_id
    """)

  Standings {
    shares: Map.of(shares, share => (share.district_id, share.closing)),
    committed: Map.of(commitments, each => (each.district_id, each.volume)),
  }
}

pub data Allowance is Row { district_id: Int, day: Date, volume: Volume }

// Returns these standings with the shares that the schedule for `day` goes by. Those differ if the
// books were corrected after that day's water had run.
pub fn Standings.as_scheduled(
  self,
  edit tx: Tx,
  day: Date,
  allowances: sql.Rows<Allowances>,
) -> Standings {
  var shares = @shares
  for allowance in tx.all<Allowance>("select * from {allowances} where day = {day}") {
    shares[allowance.district_id] = allowance.volume
  }

  Standings { shares, committed: @committed }
}

// A district that was added after the day has no entry in it, and holds nothing.
pub fn Standings.of_district(self, id: Int) -> Standing {
  Standing { share: @shares.get(id) else 0, committed: @committed.get(id) else 0 }
}
