// Saves new allowances for the hours to come, after a stop or a change to the books.
import server/db { Tx }
import ./access { Operator }
import ./allowances { Allowance }
import ./books
import ./calendar
import ./plans
import ./units { HourOfDay }

// Call this after any change to the books.
pub fn renew(operator: Operator, edit tx: Tx) {
  renew_from(operator, edit tx, first_hour_to_plan(operator, edit tx))
}

// The hour from which a stop or a change to the books takes effect. That's `books.first_open_hour`,
// unless the clock has been set back to before an allowance that was saved that same day. The hours
// before that allowance have run, so a new one mustn't reach back into them.
pub fn first_hour_to_plan(operator: Operator, edit tx: Tx) -> Int {
  (day, next_hour) = calendar.day_and_hour(books.first_open_hour(books.last_entered(edit tx)))
  hour = tx.one<HourOfDay>("""
    select hour from {access.all_allowances(operator)} where day = {day} and hour > {next_hour}
    order by hour desc limit 1
    """)

  calendar.hour_number(day, hour else next_hour)
}

// `first_hour` comes from `first_hour_to_plan`.
pub fn renew_from(operator: Operator, edit tx: Tx, first_hour: Int) {
  saved = access.all_allowances(operator)
  last = books.last_entered(edit tx)

  // A stop takes effect through the allowance for its hour, so it needs one even if the clock has
  // been set back to before it.
  for number in [first_hour] + stops_after(operator, edit tx, first_hour) {
    (day, hour) = calendar.day_and_hour(number)
    planned = plans.load(edit tx, access.all_accounts(operator), last?.day, day)
    renewed = tx.all<Int>("select id from {access.all_districts(operator)}").map(district_id => {
      plan = planned.of_district(district_id)
      Allowance { district_id, day, hour, volume: plan.left_at(hour), sent: plan.sent_by(hour) }
    })

    tx.execute("delete from {saved} where (day, hour) >= ({day}, {hour})")
    _ = tx.insert_all(saved, renewed)
  }
}

fn stops_after(operator: Operator, edit tx: Tx, hour: Int) -> List<Int> {
  tx.all<Int>("""
    select distinct hour from (
      select (release_day - date '1970-01-01') * 24 + release_hour + stopped_after as hour
      from {access.all_orders(operator)} where stopped_after is not null) stop
    where hour > {hour} order by hour
    """)
}
