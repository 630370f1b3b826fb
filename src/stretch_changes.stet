// Changes a stretch, and gives the waiting orders below it new releases to suit.
import error
import json { Json }
import server/db { Tx }
import server/http
import server/verbs { Verbs }
import ./access { Day, Operator, Stretch }
import ./booking
import ./books { Cutoff }
import ./calendar
import ./canals { Gate }
import ./flows
import ./orders { Order }
import ./routing { Seepage, TravelHours }
import ./standings
import ./units { Name }

pub fn add_routes(edit router: http.Router<Text>) {
  // This may plan every open order again, and one gate can have 10,000 of them.
  router.with(http.Options { time_limit: canals.longest_change, cpu: 10s }, group => {
    group.change("PATCH /stretches/:id", change_stretch)
  })
}

data Terms is Json { name: Name, travel_hours: TravelHours, seepage_percent: Seepage }

fn change_stretch(operator: Operator, edit tx: Tx, id: Int, patch: http.Patch<Terms>) -> Stretch {
  stretches = access.all_stretches(operator)
  before = error.found(tx.find<Stretch>(stretches, id))
  Terms { name, travel_hours, seepage_percent } = patch.applied_to(Terms {
    name: before.name,
    travel_hours: before.travel_hours,
    seepage_percent: before.seepage_percent,
  })

  units.check_renaming(before.name, name)
  after = Stretch { ..copy before, name, travel_hours, seepage_percent }
  tx.save(stretches, before, after)
  if (travel_hours, seepage_percent) != (before.travel_hours, before.seepage_percent) {
    gates = gates_below(operator, edit tx, id)
    last = books.last_entered(edit tx)

    // Both steps go by one reading of the clock, or a release that's moved could miss the second.
    first_hour = books.first_open_hour(last)
    rebook_orders(operator, edit tx, gates, last, first_hour)
    flows.check_waiting_orders(operator, edit tx, first_hour)
  }

  after
}

// Returns the gates whose water passes through a stretch.
fn gates_below(operator: Operator, edit tx: Tx, stretch_id: Int) -> List<Gate> {
  tx.all<Gate>("""
    with recursive below as (
      select id from {access.stretches()} where id = {stretch_id}
      union all
      select stretch.id from below join {access.stretches()} on stretch.upstream_id = below.id)
    select * from {access.all_gates(operator)}
    where stretch_id in (select id from below) order by id
    """)
}

// Works out a new release for each order at `gates` whose water hasn't started to leave the dam.
// It fails if one of them could no longer be kept.
fn rebook_orders(operator: Operator, edit tx: Tx, gates: [Gate], last: Day?, first_hour: Int) {
  (first_day, hour) = calendar.day_and_hour(first_hour)
  (all_orders, all_draws) = (access.all_orders(operator), access.all_draws(operator))
  waiting = all_orders.read_only()
    .where("day >= {first_day} and (release_day, release_hour) >= ({first_day}, {hour})")
    .where("stopped_after is null")

  in_use = Set.of(tx.all<Int>("select distinct gate_id from {waiting}"))
  affected = gates.filter(gate => in_use.has(gate.id.value))
  if affected.is_empty() { return }

  as_of = last?.day else fail error.conflict("open the books first", code: "not_open")
  accounts = access.all_accounts(operator)
  for district_id, own_gates in affected.group_by(gate => gate.district_id) {
    var standing =
      standings.of_district(edit tx, accounts, district_id, Cutoff { as_of, first_hour })
    for gate in own_gates {
      route = canals.route_to(edit tx, gate).stretches
      for order in tx.all<Order>("select * from {waiting} where gate_id = {gate.id} order by id") {
        release = standing.accept_change(
          route,
          order.wanted(),
          order.release_volume,
          first_hour,
        ) catch refusal {
          fail explain_obstacle(refusal, order)
        }

        _ = orders.save_release(edit tx, all_orders, all_draws, order, release)
      }
    }
  }
}

fn explain_obstacle(refusal: booking.Refusal, order: Order) -> error.Error {
  match refusal {
    :too_late =>
      error.conflict("order {order.id} would be late, so cancel it first", code: "too_late")
    :not_covered => error.conflict(
      "order {order.id} would no longer be covered, so cancel it first",
      code: "not_covered",
    )
  }
}
