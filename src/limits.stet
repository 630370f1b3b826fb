// The operator limits how much may pass the dam's outlet, or enter a stretch, in an hour.
import error
import json { Json }
import time { Date }
import server/db { Page, Tx }
import server/http { Created, SignedIn }
import server/owned
import server/row
import server/verbs { Verbs }
import ./access { Limit, Operator }
import ./books
import ./canals
import ./flows
import ./units { Volume }

pub fn add_routes(edit router: http.Router<Text>) {
  router.read("GET /limits", list_limits)
  router.change("DELETE /limits/:id", remove_limit)

  // This reads every waiting order, so while districts keep ordering it may have to run alone.
  router.with(
    http.Options { time_limit: canals.longest_change, cpu: flows.longest_check },
    group => { group.change("POST /limits", add_limit) },
  )
}

const max_limits = 10_000

data NewLimit is Json {
  stretch_id: Int? = none,
  capacity: Volume,
  first_day: Date? = none,
  last_day: Date? = none,
}

fn add_limit(operator: Operator, edit tx: Tx, new: NewLimit) -> Created<Limit> {
  if new.first_day is some(first) and new.last_day is some(last) and last < first {
    fail error.bad_request("last_day is before first_day")
  }

  if new.stretch_id is some(id) { canals.check_stretch_exists(edit tx, "stretch_id", id) }
  limits = access.all_limits(operator)
  if row.required(tx.one<Int>("select count(*) from {limits}")) >= max_limits {
    fail error.conflict("there can be at most {max_limits} limits", code: "over_quota")
  }

  added = row.required(tx.execute_one<Limit>("""
    insert into {limits} (stretch_id, capacity, first_day, last_day)
    values ({new.stretch_id}, {new.capacity}, {new.first_day}, {new.last_day})
    returning *
    """))

  first_hour = books.first_open_hour(books.last_entered(edit tx))
  flows.check_waiting_orders(operator, edit tx, first_hour)
  Created(added)
}

fn list_limits(_: SignedIn<Text>, paging: owned.Wanted<500>) -> Page<Limit> {
  db.page<Limit>(access.limits(), "id", paging.page())
}

fn remove_limit(operator: Operator, edit tx: Tx, id: Int) {
  tx.must_change("delete from {access.all_limits(operator)} where id = {id}")
}
