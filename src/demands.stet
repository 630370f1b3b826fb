// Reads what the orders ask of the schedule on each day. An order is saved with the number of hours
// that it was `stopped_after`, and this is where that becomes a timetable's `Stop`.
import sql { Row }
import time { Date }
import server/db { Tx }
import ./access { Accounts, Draws }
import ./timetable { Demand, Stop }
import ./units { HourOfDay }

// A draw, or the sum of several that are alike. `stop_hour` is the first hour of `day` that its
// order's stop rules out, if there is one.
data Part is Row {
  day: Date,
  district_id: Int,
  gate_id: Int,
  from_hour: HourOfDay,
  until_hour: HourOfDay,
  stop_hour: HourOfDay?,
  volume: Size,
}

fn Part.stop(self) -> Stop? { Stop { hour: try @stop_hour, volume: @volume } }

// `stop.hour` is counted from the start of the draw's day, so one on the day before rules out all
// of it, and one on the day after none. For an order that wasn't stopped it's null, and so is the
// `case`.
fn parts_on(accounts: Accounts, days: sql.Where<Draws>) -> sql.Rows<Part> {
  """
    select draw.day, draw.district_id, draw.gate_id, from_hour, until_hour, draw.volume,
      case when stop.hour < 24 then greatest(stop.hour, 0) end as stop_hour
    from {accounts.draws.where(days)}
      left join {accounts.orders} on water_order.id = order_id and stopped_after is not null,
      lateral (select (water_order.release_day - draw.day) * 24 + water_order.release_hour
        + water_order.stopped_after as hour) stop
    """
}

pub fn by_day(edit tx: Tx, accounts: Accounts, days: sql.Where<Draws>) -> Map<Date, List<Demand>> {
  rows = tx.all<Part>("""
    select day, district_id, gate_id, from_hour, until_hour, stop_hour, sum(volume)::bigint as volume
    from {parts_on(accounts, days)}
    group by day, from_hour, gate_id, until_hour, district_id, stop_hour
    order by day, from_hour, gate_id, until_hour
    """)

  var found = Map<Date, List<Demand>>()
  for parts in rows.chunks_by(row => (row.day, row.from_hour, row.gate_id, row.until_hour)) {
    Part { day, district_id, gate_id, from_hour, until_hour, .. } = parts[0]
    volume = parts.sum(part => Int(part.volume))
    stops = parts.filter_map(part => part.stop())
    found.get_or_insert(day, [])
      .push(Demand { district_id, gate_id, from_hour, until_hour, volume, stops })
  }

  found
}

pub fn by_district(edit tx: Tx, accounts: Accounts, day: Date) -> Map<Int, List<Demand>> {
  found = by_day(edit tx, accounts, "day = {day}")
  (found.get(day) else []).group_by(demand => demand.district_id)
}

data Total is Row { district_id: Int, volume: Size }

// Returns what each district has on order for `days`, without the draws that were stopped. That
// would be too little if one had been stopped partway, but a stop always saves an allowance on its
// day.
pub fn totals_for_days_without_allowances(
  edit tx: Tx,
  accounts: Accounts,
  days: sql.Where<Draws>,
) -> Map<Int, Size> {
  totals = tx.all<Total>("""
    select district_id, sum(volume)::bigint as volume from {parts_on(accounts, days)}
    where stop_hour is null group by district_id
    """)

  Map.of(totals, each => (each.district_id, each.volume))
}
