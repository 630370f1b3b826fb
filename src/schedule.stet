// The releases for a day, and what each district has left after them.
import error
import json { Json }
import time { Date }
import server/db { Tx }
import server/http
import server/verbs { Verbs }
import ./access { Viewer }
import ./plans
import ./timetable { Demand }
import ./units { HourOfDay, Volume }

pub fn add_routes(edit router: http.Router<Text>) {
  // Every release is planned again for each hour that had a stop or a change to the books.
  router.with(http.Options { cpu: 10s }, group => group.query("GET /schedule/:day", show_schedule))
}

// `volume` is the sum of its hours. It's less than `ordered` if the district hadn't the water, or
// an order was stopped.
data Release is Json {
  gate_id: Int,
  from_hour: HourOfDay,
  until_hour: HourOfDay,
  ordered: Int,
  volume: Int,
}

// `left` is the share at the end of `as_of`, less the releases from then to the end of this day,
// and never below zero.
data DistrictPlan is Json { district_id: Int, share: Volume, releases: List<Release>, left: Int }

// `hourly` is the volume for the outlet to pass in each hour. It's a forecast until the day before
// is entered, since evaporation or overflow may yet take water that its hours to come count on.
data Schedule is Json {
  day: Date,
  as_of: Date,
  is_forecast: Bool,
  total: Int,
  hourly: List<Int>,
  districts: List<DistrictPlan>,
}

// A district sees only its own part, in the totals too.
fn show_schedule(viewer: Viewer, edit tx: Tx, day: Date) -> Schedule {
  as_of = tx.one<Date>(
    "select day from {access.days()} where day < {day} order by day desc limit 1"
  ) else fail error.conflict("the books don't open before that day", code: "not_open")

  is_forecast = time.days_between(as_of, day) > 1
  planned = plans.load(edit tx, access.visible_accounts(viewer), as_of, day)
  var districts = List<DistrictPlan>(), all = List<timetable.Release>()
  for district_id in tx.all<Int>("select id from {access.visible_districts(viewer)} order by id") {
    plan = planned.of_district(district_id)
    releases = plan.releases.map(show)
    districts.push(DistrictPlan {
      district_id,
      share: plan.share,
      releases,
      left: plan.left_at(24),
    })

    all.append(plan.releases)
  }

  hourly = timetable.by_hour(all)
  Schedule { day, as_of, is_forecast, total: hourly.sum(), hourly, districts }
}

fn show(release: timetable.Release) -> Release {
  Demand { gate_id, from_hour, until_hour, volume: ordered, .. } = release.demand
  Release { gate_id, from_hour, until_hour, ordered, volume: release.volume() }
}
