// Plans the districts' releases for a day, from their orders and their allowances.
import time { Date }
import server/db { Tx }
import ./access { Accounts }
import ./allowances { Allowance }
import ./books
import ./demands
import ./timetable { Demand, Plan, Release }
import ./units { Volume }

// All that a day's schedule is worked out from. Each map is by district.
pub type Plans {
  shares: Map<Int, Volume>,
  at_books: Map<Int, Allowance>,  // as the day of those shares ended
  at_midnight: Map<Int, Allowance>,
  later: Map<Int, List<Allowance>>,
  demands: Map<Int, List<Demand>>,
}

// The shares are those at the end of `as_of`. Without it, the books aren't open and there are none.
pub fn load(edit tx: Tx, accounts: Accounts, as_of: Date?, day: Date) -> Plans {
  at_midnight = allowances.as_day_begins(edit tx, accounts, day)
  var shares = Map<Int, Volume>(), at_books = copy at_midnight
  if as_of is some(entered) {
    shares = books.shares_after(edit tx, entered, accounts.entries)
    next = entered.plus_days(1) else panic("an entered day has ended")
    if next < day { at_books = allowances.as_day_begins(edit tx, accounts, next) }
  }

  later = tx.all<Allowance>(
    "select * from {accounts.allowances} where day = {day} and hour > 0 order by hour"
  ).group_by(allowance => allowance.district_id)
  Plans {
    shares,
    at_books,
    at_midnight,
    later,
    demands: demands.by_district(edit tx, accounts, day),
  }
}

// A district that was added later has no share or allowance, and was sent nothing.
pub fn Plans.of_district(self, id: Int) -> Plan {
  Plan {
    share: @shares.get(id) else 0,
    sent_by_books: @at_books.get(id)?.sent else 0,
    sent_by_midnight: @at_midnight.get(id)?.sent else 0,
    releases: plan_day(
      @demands.get(id) else [],
      @at_midnight.get(id)?.volume else 0,
      @later.get(id) else [],
    ),
  }
}

// Plans a district's day, by the `water` that it has at midnight and then by each allowance in
// turn.
pub fn plan_day(due: [Demand], water: Volume, later: [Allowance]) -> List<Release> {
  var releases = timetable.replan(due.map(demand => Release { demand }), 0, water)
  for allowance in later {
    releases = timetable.replan(releases, allowance.hour, allowance.volume)
  }

  releases
}
