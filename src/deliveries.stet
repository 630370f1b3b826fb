// Readings at the districts' own gates, which show whether what was ordered arrived. They move no
// water between owners, since a district has paid for its water when that left the dam.
import error
import json { Json }
import sql { Row }
import time { Date }
import server/db { Page, Tx }
import server/http
import server/owned
import server/verbs { Verbs }
import ./access { Operator, Viewer }
import ./calendar
import ./canals { Gate }
import ./units { Volume }

pub fn add_routes(edit router: http.Router<Text>) {
  router.change("PUT /gates/:id/readings/:day", put_reading)
  router.read("GET /deliveries/:day", list_deliveries)
}

data Reading is Json { volume: Volume }

// A second reading for the same day replaces the first.
fn put_reading(operator: Operator, edit tx: Tx, id: Int, day: Date, reading: Reading) {
  gate = error.found(tx.find<Gate>(access.all_gates(operator), id))
  calendar.check_has_ended(day)
  tx.execute("""
    insert into {access.all_gate_readings(operator)} (district_id, gate_id, day, volume)
    values ({gate.district_id}, {id}, {day}, {reading.volume})
    on conflict (district_id, gate_id, day) do update set volume = excluded.volume
    """)
}

// `delivered` is null until the gate has been read.
data Delivery is Row { gate_id: Int, district_id: Int, ordered: Int, delivered: Volume? }
Delivery is Json { writes_null = true }

fn list_deliveries(viewer: Viewer, day: Date, paging: owned.Wanted<500>) -> Page<Delivery> {
  deliveries: sql.Rows<Delivery> = """
    select gate.id as gate_id, gate.district_id,
      (select coalesce(sum(volume), 0)::bigint from {access.visible_orders(viewer)}
        where district_id = gate.district_id and gate_id = gate.id and day = {day}) as ordered,
      (select volume from {access.visible_gate_readings(viewer)}
        where district_id = gate.district_id and gate_id = gate.id and day = {day}) as delivered
    from {access.visible_gates(viewer)}
    """

  db.page<Delivery>(deliveries, "gate_id", paging.page())
}
