// The districts that own the water, and the space that's allotted to each.
import error
import json { Json }
import sql { Row }
import server/auth
import server/db { Page, Tx }
import server/http { Created }
import server/owned
import server/row
import server/row_ids { Id }
import server/verbs { Verbs }
import ./access { Districts, Operator, Viewer }
import ./allowances
import ./calendar
import ./units { Name, NewName, PositiveVolume }

pub fn add_routes(edit router: http.Router<Text>) {
  router.change("POST /districts", add_district)
  router.read("GET /districts", list_districts)
  router.change("PATCH /districts/:id", change_district)

  // A token is never stored, so a retry can't be sent the same one. It gets a new one.
  router.change("POST /districts/:id/token", replace_token, key: :ignored)
}

const max_districts = 500

data NewDistrict is Json { name: NewName, space: PositiveVolume }
data Terms is Json, Row { name: Name, space: PositiveVolume }
data District is Json, Row { id: Id<Districts>, name: Name, space: PositiveVolume }

fn add_district(operator: Operator, edit tx: Tx, new: NewDistrict) -> Created<District> {
  districts = access.all_districts(operator)
  if row.required(tx.one<Int>("select count(*) from {districts}")) >= max_districts {
    fail error.conflict("there can be at most {max_districts} districts", code: "over_quota")
  }

  // A latecomer has no part in a day that has ended, whenever that's entered.
  is_latecomer = allowances.books_were_opened(operator, edit tx)
  first_day = if is_latecomer { some(calendar.today()) } else { none }
  Created(row.required(tx.execute_one<District>("""
    insert into {districts} (name, space, first_day) values ({new.name}, {new.space}, {first_day})
    returning *
    """)))
}

fn list_districts(viewer: Viewer, paging: owned.Wanted<max_districts>) -> Page<District> {
  db.page<District>(access.visible_districts(viewer), "id", paging.page())
}

// New space counts from the next day that's entered. It moves no water.
fn change_district(operator: Operator, edit tx: Tx, id: Int, patch: http.Patch<Terms>) -> District {
  districts = access.all_districts(operator)
  before = error.found(tx.find<District>(districts, id))
  terms = patch.applied_to(Terms { name: before.name, space: before.space })
  units.check_renaming(before.name, terms.name)
  after = District { id: before.id, name: terms.name, space: terms.space }
  tx.save(districts, before, after)
  after
}

// The district's last token stops working.
fn replace_token(operator: Operator, edit tx: Tx, id: Int) -> http.Response {
  token = auth.new_token()
  tx.must_change(
    "update {access.all_districts(operator)} set token_hash = {token.hash} where id = {id}"
  )
  http.json_with_token(201, "token", token)
}
