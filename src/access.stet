// Who is calling, and which rows they may reach. A statement takes each table from one of these
// functions, and the library adds the owner's condition, so a handler can't forget it.

import error
import json
import keys
import sql
import time { Date }
import server/auth
import server/db
import server/http { MaybeStaff, Staff }
import server/row_ids
import server/tables
import server/verbs
import ./curve
import ./network
import ./routing
import ./units { Name, Volume }

// ## Callers

// In order of rank, since the library knows a role by its number.
pub type Role = district | operator

pub type Operator = Staff<Text>

// The operator, who sees every district's rows, or a district, which sees its own.
pub type Viewer = MaybeStaff<Text>

// A district, acting for itself. The operator can't order in its name.
pub check District { owner: auth.Owner }

pub District is verbs.Caller<Text> {
  checks = ["district"]
  fn admit(take by: http.SignedIn<Text>, _: (), edit _tx: verbs.NoDatabase) -> District {
    if by.role != Int(Role.district) { fail error.forbidden("only a district can do that") }
    District { owner: by.owner() }
  }
}

data TokenOwner is sql.Row { id: Int }

// The operator's token is a setting. A district's is stored, as its hash.
pub fn sign_in(request: http.SignInRequest, operator_token: keys.Key) -> auth.SignIn<Text> {
  proof = auth.verify_key("OPERATOR_TOKEN", request.bearer(), operator_token) catch e {
    return auth.key_unavailable(e)
  }

  if proof is not none {
    return auth.by_proof_lookup(proof, _ => :found("operator", Int(Role.operator)))
  }

  auth.by_hash(request.bearer(), hash => {
    owner = Districts.whole().find_by_token<TokenOwner>("token_hash", hash) else return :unknown
    :found("{owner.id}", Int(Role.district))
  })
}

// ## Tables

pub type Districts {}

Districts is tables.OfMember {
  name = "district"
  member_column = "id"
}

pub Districts is row_ids.Table {
  Key = Int
  fn column() -> row_ids.Column { Districts.whole().ids_in("id") }
}

pub fn all_districts(operator: Operator) -> sql.Writable<Districts, sql.Everyone> {
  Districts.whole().for_staff(operator)
}

pub fn visible_districts(viewer: Viewer) -> sql.Rows<Districts> {
  if viewer.staff is some(operator) { return all_districts(operator).read_only() }
  Districts.readable(viewer.caller.owner())
}

pub type SurveyPoints {}

SurveyPoints is tables.Unowned {
  name = "survey_point"
  Public = curve.Point
}

pub fn survey_points() -> sql.Rows<curve.Point> { SurveyPoints.readable() }

pub fn all_survey_points(operator: Operator) -> sql.Writable<SurveyPoints, sql.Everyone> {
  SurveyPoints.whole().for_staff(operator)
}

// The whole reservoir's water on one day, which every district may see. `gain` is what the level
// shows to have come in beyond the measured inflow.
pub data Day is json.Json, sql.Row {
  day: Date,
  level: curve.Level,
  opening: Volume,
  inflow: Volume = 0,
  gain: Int = 0,
  outlet: Volume = 0,
  evaporation: Int = 0,
  spillway: Volume = 0,
  stored: Volume,
}

pub type Days {}

Days is tables.Unowned {
  name = "day"
  Public = Day
}

pub Days is row_ids.Table {
  Key = Int
  fn column() -> row_ids.Column { Days.whole().ids_in("id") }
}

pub fn days() -> sql.Rows<Day> { Days.readable() }

pub fn all_days(operator: Operator) -> sql.Writable<Days, sql.Everyone> {
  Days.whole().for_staff(operator)
}

pub type Entries {}

Entries is tables.OfMember {
  name = "entry"
  member_column = "district_id"
}

pub fn all_entries(operator: Operator) -> sql.Writable<Entries, sql.Everyone> {
  Entries.whole().for_staff(operator)
}

pub fn visible_entries(viewer: Viewer) -> sql.Rows<Entries> {
  if viewer.staff is some(operator) { return all_entries(operator).read_only() }
  Entries.readable(viewer.caller.owner())
}

// What the schedule had to go by, after each stop and each change to the books.
pub type Allowances {}

Allowances is tables.OfMember {
  name = "allowance"
  member_column = "district_id"
}

pub fn all_allowances(operator: Operator) -> sql.Writable<Allowances, sql.Everyone> {
  Allowances.whole().for_staff(operator)
}

fn visible_allowances(viewer: Viewer) -> sql.Rows<Allowances> {
  if viewer.staff is some(operator) { return all_allowances(operator).read_only() }
  Allowances.readable(viewer.caller.owner())
}

pub data Stretch is json.Json, sql.Row {
  id: row_ids.Id<Stretches>,
  name: Name,
  upstream_id: Int?,
  travel_hours: routing.TravelHours,
  seepage_percent: routing.Seepage,
}

pub type Stretches {}

Stretches is tables.Unowned {
  name = "stretch"
  Public = Stretch
  fixed = ["upstream_id"]
}

pub Stretches is row_ids.Table {
  Key = Int
  fn column() -> row_ids.Column { Stretches.whole().ids_in("id") }
}

pub fn stretches() -> sql.Rows<Stretch> { Stretches.readable() }

pub fn all_stretches(operator: Operator) -> sql.Writable<Stretches, sql.Everyone> {
  Stretches.whole().for_staff(operator)
}

// With no `stretch_id`, it's on the dam's outlet. A day that's left out is no bound.
pub data Limit is json.Json, sql.Row {
  id: row_ids.Id<Limits>,
  stretch_id: Int?,
  capacity: Volume,
  first_day: Date?,
  last_day: Date?,
}

pub type Limits {}

Limits is tables.Unowned {
  name = "flow_limit"
  Public = Limit
}

pub Limits is row_ids.Table {
  Key = Int
  fn column() -> row_ids.Column { Limits.whole().ids_in("id") }
}

pub fn limits() -> sql.Rows<Limit> { Limits.readable() }

pub fn all_limits(operator: Operator) -> sql.Writable<Limits, sql.Everyone> {
  Limits.whole().for_staff(operator)
}

pub type Gates {}

Gates is tables.OfMember {
  name = "gate"
  member_column = "district_id"
}

pub Gates is row_ids.Table {
  Key = Int
  fn column() -> row_ids.Column { Gates.whole().ids_in("id") }
}

pub fn all_gates(operator: Operator) -> sql.Writable<Gates, sql.Everyone> {
  Gates.whole().for_staff(operator)
}

pub fn own_gates(district: District) -> sql.Rows<Gates> { Gates.readable(district.owner) }

pub fn visible_gates(viewer: Viewer) -> sql.Rows<Gates> {
  if viewer.staff is some(operator) { return all_gates(operator).read_only() }
  Gates.readable(viewer.caller.owner())
}

pub type Orders {}

Orders is tables.OfMember {
  name = "water_order"
  member_column = "district_id"
}

pub Orders is row_ids.Table {
  Key = Int
  fn column() -> row_ids.Column { Orders.whole().ids_in("id") }
}

pub fn own_orders(district: District) -> sql.Writable<Orders> { Orders.writable(district.owner) }

pub fn all_orders(operator: Operator) -> sql.Writable<Orders, sql.Everyone> {
  Orders.whole().for_staff(operator)
}

pub fn visible_orders(viewer: Viewer) -> sql.Rows<Orders> {
  if viewer.staff is some(operator) { return all_orders(operator).read_only() }
  Orders.readable(viewer.caller.owner())
}

pub fn delete_order(viewer: Viewer, edit tx: db.Tx, id: Int) {
  if viewer.staff is some(operator) {
    tx.must_change("delete from {all_orders(operator)} where id = {id}")
  } else {
    tx.must_change("delete from {Orders.writable(viewer.caller.owner())} where id = {id}")
  }
}

data AnyRelease is sql.Row {
  id: Int,
  gate_id: Int,
  release_volume: Volume,
  release_day: Date,
  release_hour: Int,
}

data AnyGate is sql.Row { id: Int, stretch_id: Int }

// Every district's releases that start from hour `first` through `last`, without whose they are. A
// district may be told how much room they leave on its own route, and nothing else (rule 6). The
// hours stay numbers, since a long route can put one outside a Date's years. `left_out` is an
// order's id.
pub fn everyones_releases(first: Int, last: Int, left_out: Int? = none) -> sql.Rows<network.Batch> {
  gates = Gates.whole().any_owner_read<AnyGate>("true")
  releases = Orders.whole().any_owner_read<AnyRelease>("""
    (release_day, release_hour)
      between (date '1970-01-01' + {first.floor_div(24)}::int, {first.floor_mod(24)})
      and (date '1970-01-01' + {last.floor_div(24)}::int, {last.floor_mod(24)})
    """)

  """
    select stretch_id, (release_day - date '1970-01-01') * 24 + release_hour as hour,
      array_agg(release_volume) as volumes, max(water_order.id) as newest_id
    from {releases} join {gates} on gate.id = gate_id
    where water_order.id is distinct from {left_out}
    group by release_day, release_hour, stretch_id
    """
}

// The part of an order's release that leaves the dam on each day.
pub type Draws {}

Draws is tables.OfMember {
  name = "draw"
  member_column = "district_id"
}

pub fn own_draws(district: District) -> sql.Writable<Draws> { Draws.writable(district.owner) }

pub fn all_draws(operator: Operator) -> sql.Writable<Draws, sql.Everyone> {
  Draws.whole().for_staff(operator)
}

fn visible_draws(viewer: Viewer) -> sql.Rows<Draws> {
  if viewer.staff is some(operator) { return all_draws(operator).read_only() }
  Draws.readable(viewer.caller.owner())
}

// The rows that a schedule is worked out from.
pub data Accounts {
  entries: sql.Rows<Entries>,
  allowances: sql.Rows<Allowances>,
  orders: sql.Rows<Orders>,
  draws: sql.Rows<Draws>,
}

pub fn Accounts.of_district(self, id: Int) -> Accounts {
  Accounts {
    entries: @entries.where("district_id = {id}"),
    allowances: @allowances.where("district_id = {id}"),
    orders: @orders.where("district_id = {id}"),
    draws: @draws.where("district_id = {id}"),
  }
}

pub fn own_accounts(district: District) -> Accounts {
  Accounts {
    entries: Entries.readable(district.owner),
    allowances: Allowances.readable(district.owner),
    orders: Orders.readable(district.owner),
    draws: Draws.readable(district.owner),
  }
}

pub fn all_accounts(operator: Operator) -> Accounts {
  Accounts {
    entries: all_entries(operator).read_only(),
    allowances: all_allowances(operator).read_only(),
    orders: all_orders(operator).read_only(),
    draws: all_draws(operator).read_only(),
  }
}

pub fn visible_accounts(viewer: Viewer) -> Accounts {
  Accounts {
    entries: visible_entries(viewer),
    allowances: visible_allowances(viewer),
    orders: visible_orders(viewer),
    draws: visible_draws(viewer),
  }
}

pub type GateReadings {}

GateReadings is tables.OfMember {
  name = "gate_reading"
  member_column = "district_id"
}

pub fn all_gate_readings(operator: Operator) -> sql.Writable<GateReadings, sql.Everyone> {
  GateReadings.whole().for_staff(operator)
}

pub fn visible_gate_readings(viewer: Viewer) -> sql.Rows<GateReadings> {
  if viewer.staff is some(operator) { return all_gate_readings(operator).read_only() }
  GateReadings.readable(viewer.caller.owner())
}
