// Keeps what the schedule showed. Each change to the books, and each stop, saves what every
// district has for the hours that haven't begun, and a day's releases are worked out from those
// allowances. Nothing else has to be saved as the hours pass, since a release that has started
// can't be canceled or moved, and later ones take nothing from it. So past days are planned again
// whenever they're shown, and a change to timetable.stet's rules would have to leave those as they
// were.
import sql { Row }
import time { Date }
import server/db { Tx }
import ./access { Accounts, Operator }
import ./calendar
import ./demands
import ./books
import ./timetable { Demand, Plan, Release }
import ./units { Volume }

// A district has `volume` for its releases from `hour` on `day`, until its next allowance. `sent`
// is like a meter's reading: all that the schedule had ever sent it, as that hour began.
pub data Allowance is Row {
  district_id: Int,
  day: Date,
  hour: units.HourOfDay,
  volume: Volume,
  sent: Int,
}

// Call this after any change to the books.
pub fn renew(operator: Operator, edit tx: Tx) {
  renew_from(operator, edit tx, first_hour_to_plan(operator, edit tx))
}

pub fn first_hour_to_plan(operator: Operator, edit tx: Tx) -> Int {
  (day, next_hour) = calendar.day_and_hour(books.first_open_hour(books.last_entered(edit tx)))

  // The last change was only later than this one if a clock has been set back.
  hour = tx.one<units.HourOfDay>("""
    select hour from {access.all_allowances(operator)} where day = {day} and hour > {next_hour}
    order by hour desc limit 1
    """)

  calendar.hour_number(day, hour else next_hour)
}

pub fn renew_from(operator: Operator, edit tx: Tx, first_hour: Int) {
  allowances = access.all_allowances(operator)
  last = books.last_entered(edit tx)

  // A stop takes effect through the allowance for its hour, so it needs one even if the clock has
  // been set back to before it.
  for number in [first_hour] + stops_after(operator, edit tx, first_hour) {
    (day, hour) = calendar.day_and_hour(number)
    plans = load(edit tx, access.all_accounts(operator), last?.day, day)
    renewed = tx.all<Int>("select id from {access.all_districts(operator)}").map(district_id => {
      plan = plans.of_district(district_id)
      Allowance { district_id, day, hour, volume: plan.left_at(hour), sent: plan.sent_by(hour) }
    })

    tx.execute("delete from {allowances} where (day, hour) >= ({day}, {hour})")
    _ = tx.insert_all(allowances, renewed)
  }
}

fn stops_after(operator: Operator, edit tx: Tx, hour: Int) -> List<Int> {
  tx.all<Int>("""
    select distinct hour from (
      select (release_day - date '1970-01-01') * 24 + release_hour + stopped_after as hour
      from {access.all_orders(operator)} where stopped_after is not null) stop
    where hour > {hour} order by hour
    """)
}

// The first opening saves an allowance, and there's one from then on, whatever is taken back.
pub fn books_were_opened(operator: Operator, edit tx: Tx) -> Bool {
  tx.one<Int>("select district_id from {access.all_allowances(operator)} limit 1") is not none
}

// All that a day's schedule is worked out from. Each map is by district.
pub type Plans {
  shares: Map<Int, Volume>,
  at_books: Map<Int, Allowance>,  // as the day of those shares ended
  at_midnight: Map<Int, Allowance>,
  later: Map<Int, List<Allowance>>,
  demands: Map<Int, List<Demand>>,
}

// The shares are those at the end of `as_of`. Without it, the books aren't open and there are none.
pub fn load(edit tx: Tx, accounts: Accounts, as_of: Date?, day: Date) -> Plans {
  at_midnight = as_day_begins(edit tx, accounts, day)
  var shares = Map<Int, Volume>(), at_books = copy at_midnight
  if as_of is some(entered) {
    shares = books.shares_after(edit tx, entered, accounts.entries)
    next = entered.plus_days(1) else panic("an entered day has ended")
    if next < day { at_books = as_day_begins(edit tx, accounts, next) }
  }

  later = tx.all<Allowance>(
    "select * from {accounts.allowances} where day = {day} and hour > 0 order by hour"
  ).group_by(allowance => allowance.district_id)
  Plans {
    shares,
    at_books,
    at_midnight,
    later,
    demands: demands.by_district(edit tx, accounts, day),
  }
}

// A district that was added later has no share or allowance, and was sent nothing.
pub fn Plans.of_district(self, id: Int) -> Plan {
  Plan {
    share: @shares.get(id) else 0,
    sent_by_books: @at_books.get(id)?.sent else 0,
    sent_by_midnight: @at_midnight.get(id)?.sent else 0,
    releases: plan_day(
      @demands.get(id) else [],
      @at_midnight.get(id)?.volume else 0,
      @later.get(id) else [],
    ),
  }
}

// Plans a district's day, by the `water` that it has at midnight and then by each allowance in
// turn.
pub fn plan_day(demands: [Demand], water: Volume, allowances: [Allowance]) -> List<Release> {
  var releases = timetable.replan(demands.map(demand => Release { demand }), 0, water)
  for allowance in allowances {
    releases = timetable.replan(releases, allowance.hour, allowance.volume)
  }

  releases
}

// Returns what's left of this allowance as a later `day` begins, if there's no other before then.
// `own_day` has the demands on the allowance's day, and `between` is all that's due on the days
// between.
pub fn Allowance.carried_to(self, day: Date, own_day: [Demand], between: Size) -> Allowance {
  due = own_day.sum(demand => demand.due_from(@hour)) + between
  ran = timetable.total_released(@volume, due)
  Allowance { district_id: @district_id, day, hour: 0, volume: @volume - ran, sent: @sent + ran }
}

// Carries the latest allowances forward to the start of `day`.
pub fn as_day_begins(edit tx: Tx, accounts: Accounts, day: Date) -> Map<Int, Allowance> {
  latest = tx.all<Allowance>("""
    select * from {accounts.allowances} where (day, hour) = (
      select day, hour from {accounts.allowances} where (day, hour) <= ({day}, 0)
      order by day desc, hour desc limit 1)
    """)

  since = latest.first()?.day else return Map()
  if since == day {
    return Map.of(latest, allowance => (allowance.district_id, allowance))
  }

  that_day = demands.by_district(edit tx, accounts, since)
  between =
    demands.totals_for_days_without_allowances(edit tx, accounts, "day > {since} and day < {day}")
  Map.of(latest, allowance => {
    id = allowance.district_id
    (id, allowance.carried_to(day, that_day.get(id) else [], between.get(id) else 0))
  })
}
