// Works out a district's standing: its share, and how much of that is committed.
import time { Date }
import server/db { Tx }
import ./access { Accounts }
import ./allowances { Allowance }
import ./booking { Standing }
import ./books { Cutoff }
import ./calendar
import ./demands
import ./plans
import ./timetable { Demand }

pub fn of_district(edit tx: Tx, accounts: Accounts, district_id: Int, cutoff: Cutoff) -> Standing {
  Cutoff { as_of, first_hour } = cutoff
  own = accounts.of_district(district_id)
  share = books.shares_after(edit tx, as_of, own.entries).get(district_id) else 0
  renewed = tx.all<Allowance>(
    "select * from {own.allowances} where day > {as_of} order by day, hour"
  ).group_by(allowance => allowance.day)

  // After `last_day`, no hour has begun and there's no allowance.
  today = calendar.day_and_hour(first_hour).0
  last_day = max(today, renewed.keys().max() else today)
  totals = demands.totals_for_days_without_allowances(edit tx, own, "day > {last_day}")
  later: Size = totals.get(district_id) else 0
  due = demands.by_day(edit tx, own, "day > {as_of} and day <= {last_day}")
  if due.is_empty() { return Standing { share, committed: later } }

  first_day = as_of.plus_days(1) else panic("an entered day has ended")
  at_books = allowances.as_day_begins(edit tx, own, first_day).get(district_id)
    else Allowance { district_id, day: first_day, hour: 0, volume: 0, sent: 0 }
  Standing { share, committed: committed_to(due, at_books, renewed, first_hour) + later }
}

// Returns what the demands that are `due` count against a share. The district had `at_books` as the
// last day entered ended, and then each allowance that was `renewed`.
//
// Each day is planned again, since an allowance's `sent` misses an order that's placed while the
// clock is set back, and its water could then be ordered twice (rule 3).
fn committed_to(
  due: Map<Date, List<Demand>>,
  at_books: Allowance,
  renewed: Map<Date, List<Allowance>>,
  first_hour: Int,
) -> Int {
  var committed = 0, latest = at_books
  for day in Set.of(due.keys() + renewed.keys()).keys().sorted() {
    if latest.day < day {
      latest = latest.carried_to(day, due.get(latest.day) else [], between: 0)
    }

    that_day = renewed.get(day) else []
    releases = plans.plan_day(due.get(day) else [], latest.volume, that_day)
    begun_hours = (first_hour - calendar.hour_number(day, 0)).clamp(0, 24)
    committed += releases.sum(release => release.committed(begun_hours))
    latest = that_day.last() else latest
  }

  committed
}
