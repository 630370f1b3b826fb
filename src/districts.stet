// The districts that own the water, and the space that's allotted to each.
import error
import json { Json }
import sql { Row }
import server/db { Tx }
import server/http { Created }
import server/row
import server/row_ids { Id }
import server/verbs { Verbs }
import ./access { Districts, Operator }
import ./units { Name, PositiveVolume }

pub fn add_routes(edit router: http.Router<Text>) { router.change("POST /districts", add_district) }

const max_districts = 500

data Terms is Json, Row { name: Name, space: PositiveVolume }
data District is Json, Row { id: Id<Districts>, name: Text, space: PositiveVolume }

fn add_district(operator: Operator, edit tx: Tx, new: Terms) -> Created<District> {
  districts = access.all_districts(operator)
  if row.required(tx.one<Int>("select count(*) from {districts}")) >= max_districts {
    fail error.conflict("there can be at most {max_districts} districts", code: "over_quota")
  }

  Created(
    row.required(
      tx.execute_one<District>(
        "insert into {districts} (name, space) values ({new.name}, {new.space}) returning *"
      )
    )
  )
}
