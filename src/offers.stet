// Shows the room at a gate, which is the largest order that it could have on a day.
import error
import time { Date }
import server/db { Tx }
import server/http
import server/verbs { Verbs }
import ./access { Viewer }
import ./books
import ./calendar
import ./canals { Gate }
import ./flows
import ./orders
import ./room { Offer }
import ./routing
import ./standings

pub fn add_routes(edit router: http.Router<Text>) {
  router.with(
    http.Options { cpu: flows.longest_check },
    group => group.query("GET /gates/:id/room/:day", show_room),
  )
}

// Rule 9. This has to allow for each way that `orders.place_order` refuses.
fn show_room(viewer: Viewer, edit tx: Tx, id: Int, day: Date) -> Offer {
  gate = error.found(tx.find<Gate>(access.visible_gates(viewer), id))
  cutoff = books.cutoff(edit tx) else return Offer { volume: 0, limited_by: :not_open }
  placed = access.visible_orders(viewer).where("district_id = {gate.district_id}")
  if orders.is_at_quota(edit tx, placed, cutoff) {
    return Offer { volume: 0, limited_by: :over_quota }
  }

  standing =
    standings.of_district(edit tx, access.visible_accounts(viewer), gate.district_id, cutoff)
  route = canals.route_to(edit tx, gate)
  hour = calendar.hour_number(day, 0)
  flows.room_on(edit tx, route, hour - routing.travel_hours(route.stretches))
    .offer(route.stretches, hour, standing, cutoff.first_hour)
}
