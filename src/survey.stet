// The reservoir's table of levels and volumes.
import error
import json { Json }
import server/db { Tx }
import server/http { SignedIn }
import server/verbs { Verbs }
import ./access { Operator }
import ./curve { Level, Point }
import ./units { Volume }

pub fn add_routes(edit router: http.Router<Text>) {
  router.query("GET /survey", show_survey)
  router.with(http.Options { max_body: 1 << 20 }, group => {
    group.change("PUT /survey", replace_survey)
  })
}

data Survey is Json { points: List<Point> }

fn load_points(edit tx: Tx) -> List<Point> {
  tx.all<Point>("select * from {access.survey_points()} order by level")
}

pub fn volume_at(edit tx: Tx, level: Level) -> Volume {
  points = load_points(edit tx)
  if points.is_empty() {
    fail error.conflict("enter the survey first", code: "no_survey")
  }

  curve.volume_at(points, level)
    else fail error.bad_request("that level is outside the survey", code: "outside_survey")
}

fn show_survey(_: SignedIn<Text>, edit tx: Tx) -> Survey { Survey { points: load_points(edit tx) } }

// Days that are already entered keep their volumes.
fn replace_survey(operator: Operator, edit tx: Tx, new: Survey) {
  if not curve.is_rising(new.points) {
    fail error.bad_request("give two or more points, with both level and volume rising")
  }

  points = access.all_survey_points(operator)
  tx.execute("delete from {points}")
  _ = tx.insert_all(points, new.points)
}
