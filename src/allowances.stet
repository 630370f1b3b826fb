// Allowances keep what the schedule showed. Each change to the books, and each stop, saves what
// every district has for the hours that haven't begun (renewals.stet), and a day's releases are
// worked out from that (plans.stet). Nothing else has to be saved as the hours pass, since a
// release that has started can't be canceled or moved, and later ones take nothing from it. So past
// days are planned again whenever they're shown, and a change to timetable.stet's rules would have
// to leave those as they were.
import sql { Row }
import time { Date }
import server/db { Tx }
import ./access { Accounts, Operator }
import ./demands
import ./timetable { Demand }
import ./units { HourOfDay, Volume }

// A district has `volume` for its releases from `hour` on `day`, until its next allowance. `sent`
// is like a meter's reading: all that the schedule had ever sent it, as that hour began.
pub data Allowance is Row {
  district_id: Int,
  day: Date,
  hour: HourOfDay,
  volume: Volume,
  sent: Int,
}

// The first opening saves an allowance, and there's one from then on, whatever is taken back.
pub fn books_were_opened(operator: Operator, edit tx: Tx) -> Bool {
  tx.one<Int>("select district_id from {access.all_allowances(operator)} limit 1") is not none
}

// Returns what's left of this allowance as a later `day` begins, if there's no other before then.
// `own_day` has the demands on the allowance's day, and `between` is all that's due on the days
// between.
pub fn Allowance.carried_to(self, day: Date, own_day: [Demand], between: Size) -> Allowance {
  due = own_day.sum(demand => demand.due_from(@hour)) + between
  ran = timetable.total_released(@volume, due)
  Allowance { district_id: @district_id, day, hour: 0, volume: @volume - ran, sent: @sent + ran }
}

// Carries the latest allowances forward to the start of `day`.
pub fn as_day_begins(edit tx: Tx, accounts: Accounts, day: Date) -> Map<Int, Allowance> {
  latest = tx.all<Allowance>("""
    select * from {accounts.allowances} where (day, hour) = (
      select day, hour from {accounts.allowances} where (day, hour) <= ({day}, 0)
      order by day desc, hour desc limit 1)
    """)

  since = latest.first()?.day else return Map()
  if since == day {
    return Map.of(latest, allowance => (allowance.district_id, allowance))
  }

  that_day = demands.by_district(edit tx, accounts, since)
  between =
    demands.totals_for_days_without_allowances(edit tx, accounts, "day > {since} and day < {day}")
  Map.of(latest, allowance => {
    id = allowance.district_id
    (id, allowance.carried_to(day, that_day.get(id) else [], between.get(id) else 0))
  })
}
