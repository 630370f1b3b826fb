// The releases for a day, and what each district has left after them.
import error
import json { Json }
import time { Date }
import server/db { Tx }
import server/http
import server/verbs { Verbs }
import ./access { Viewer }
import ./booking { HourOfDay }
import ./standings
import ./timetable { Demand }
import ./units { Volume }

pub fn add_routes(edit router: http.Router<Text>) {
  router.query("GET /schedule/:day", show_schedule)
}

// `volume` is what to release. It's less than `ordered` if the district no longer has that much.
data Release is Json {
  gate_id: Int,
  from_hour: HourOfDay,
  until_hour: HourOfDay,
  ordered: Int,
  volume: Int,
}

// `left` is the share at the end of `as_of`, less the releases from then to the end of this day.
data DistrictPlan is Json { district_id: Int, share: Volume, releases: List<Release>, left: Int }

// `hourly` is the volume for the outlet to pass in each hour. It's a forecast until the day before
// is entered, since evaporation or overflow may yet take water that it counts on.
data Schedule is Json {
  day: Date,
  as_of: Date,
  is_forecast: Bool,
  total: Int,
  hourly: List<Int>,
  districts: List<DistrictPlan>,
}

// A district sees only its own part, in the totals too.
fn show_schedule(viewer: Viewer, edit tx: Tx, day: Date) -> Schedule {
  as_of = tx.one<Date>(
    "select day from {access.days()} where day < {day} order by day desc limit 1"
  ) else fail error.conflict("the books don't open before that day", code: "not_open")

  is_forecast = time.days_between(as_of, day) > 1
  draws = access.visible_draws(viewer)
  held = standings.after(edit tx, as_of, access.visible_entries(viewer), draws.where("day < {day}"))
    .as_scheduled(edit tx, day, access.visible_allowances(viewer))
  demands = tx.all<Demand>("""
    select district_id, gate_id, from_hour, until_hour, sum(volume)::bigint as volume
    from {access.visible_draws(viewer)} where day = {day}
    group by district_id, gate_id, from_hour, until_hour order by from_hour, gate_id, until_hour
    """)
    .group_by(demand => demand.district_id)

  ids = tx.all<Int>("select id from {access.visible_districts(viewer)} order by id")
  var districts = List<DistrictPlan>(), all = List<timetable.Release>()
  for district_id in ids {
    standing = held.of_district(district_id)
    unplanned = (demands.get(district_id) else []).map(demand => timetable.Release { demand })
    releases = timetable.replan(unplanned, 0, standing.available())
    left = standing.available() - releases.sum(release => release.volume())
    districts.push(DistrictPlan {
      district_id,
      share: standing.share,
      releases: releases.map(show),
      left,
    })

    all.append(releases)
  }

  hourly = timetable.by_hour(all)
  Schedule { day, as_of, is_forecast, total: hourly.sum(), hourly, districts }
}

fn show(release: timetable.Release) -> Release {
  Demand { gate_id, from_hour, until_hour, volume: ordered, .. } = release.demand
  Release { gate_id, from_hour, until_hour, ordered, volume: release.volume() }
}
