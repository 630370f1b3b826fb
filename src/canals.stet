// The canal stretches, which branch out from the dam, and the districts' gates at their ends.
import error
import json { Json }
import sql { Row }
import server/db { Page, Tx }
import server/http { Created, SignedIn }
import server/owned
import server/row
import server/row_ids { Id }
import server/verbs { Verbs }
import ./access { Gates, Operator, Stretch, Viewer }
import ./routing { Seepage, TravelHours }
import ./units { Name, NewName }

pub fn add_routes(edit router: http.Router<Text>) {
  router.change("POST /stretches", add_stretch)
  router.read("GET /stretches", list_stretches)
  router.change("POST /gates", add_gate)
  router.read("GET /gates", list_gates)
}

// How long a stretch's change may take, and so how long other writes may have to wait for one.
pub const longest_change = 5m

const max_stretches = 2_000
const max_gates = 5_000

// ## Stretches

// A stretch with no `upstream_id` starts at the dam.
data NewStretch is Json {
  name: NewName,
  upstream_id: Int? = none,
  travel_hours: TravelHours,
  seepage_percent: Seepage,
}

fn add_stretch(operator: Operator, edit tx: Tx, new: NewStretch) -> Created<Stretch> {
  stretches = access.all_stretches(operator)
  if row.required(tx.one<Int>("select count(*) from {stretches}")) >= max_stretches {
    fail error.conflict("there can be at most {max_stretches} stretches", code: "over_quota")
  }

  if new.upstream_id is some(id) { check_stretch_exists(edit tx, "upstream_id", id) }
  Created(row.required(tx.execute_one<Stretch>("""
    insert into {stretches} (name, upstream_id, travel_hours, seepage_percent)
    values ({new.name}, {new.upstream_id}, {new.travel_hours}, {new.seepage_percent})
    returning *
    """)))
}

pub fn check_stretch_exists(edit tx: Tx, field: Str, id: Int) {
  _ = error.check_field(field, tx.find<Stretch>(access.stretches(), id), "isn't a stretch")
}

fn list_stretches(_: SignedIn<Text>, paging: owned.Wanted<500>) -> Page<Stretch> {
  db.page<Stretch>(access.stretches(), "id", paging.page())
}

// ## Gates

data NewGate is Json { name: NewName, district_id: Int, stretch_id: Int }
pub data Gate is Json, Row { id: Id<Gates>, name: Name, district_id: Int, stretch_id: Int }

fn add_gate(operator: Operator, edit tx: Tx, new: NewGate) -> Created<Gate> {
  gates = access.all_gates(operator)
  if row.required(tx.one<Int>("select count(*) from {gates}")) >= max_gates {
    fail error.conflict("there can be at most {max_gates} gates", code: "over_quota")
  }

  owner =
    tx.one<Int>("select id from {access.all_districts(operator)} where id = {new.district_id}")
  _ = error.check_field("district_id", owner, "isn't a district")
  check_stretch_exists(edit tx, "stretch_id", new.stretch_id)
  Created(row.required(tx.execute_one<Gate>("""
    insert into {gates} (name, district_id, stretch_id)
    values ({new.name}, {new.district_id}, {new.stretch_id})
    returning *
    """)))
}

data Leg is Row { id: Int, travel_hours: TravelHours, seepage_percent: Seepage }
pub data Route { stretch_ids: List<Int>, stretches: List<routing.Stretch> }

// Returns the stretches from the dam to `gate`. Ids rise downstream, by a check in the table. The
// limit makes Postgres look each one up, where a join would scan the table at every step.
pub fn route_to(edit tx: Tx, gate: Gate) -> Route {
  legs = tx.all<Leg>("""
    with recursive route as (
      select * from {access.stretches()} where id = {gate.stretch_id}
      union all
      select above.* from route,
        lateral (select * from {access.stretches()} where id = route.upstream_id limit 1) above)
    select id, travel_hours, seepage_percent from route order by id
    """)

  Route {
    stretch_ids: legs.map(leg => leg.id),
    stretches: legs.map(leg => routing.Stretch {
      travel_hours: leg.travel_hours,
      seepage: leg.seepage_percent,
    }),
  }
}

fn list_gates(viewer: Viewer, paging: owned.Wanted<500>) -> Page<Gate> {
  db.page<Gate>(access.visible_gates(viewer), "id", paging.page())
}
