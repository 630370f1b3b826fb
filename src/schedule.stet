// The releases for a day, and what each district has left after them.
import error
import json { Json }
import sql { Row }
import time { Date }
import server/db { Tx }
import server/http
import server/verbs { Verbs }
import ./access { Viewer }
import ./booking { HourOfDay }
import ./standings
import ./units { Volume }

pub fn add_routes(edit router: http.Router<Text>) {
  router.query("GET /schedule/:day", show_schedule)
}

// A gate's orders that leave the dam over the same hours.
data Demand is Row {
  district_id: Int,
  gate_id: Int,
  from_hour: HourOfDay,
  until_hour: HourOfDay,
  volume: Size,
}

// `volume` is what to release. It's less than `ordered` if the district no longer has that much.
data Release is Json {
  gate_id: Int,
  from_hour: HourOfDay,
  until_hour: HourOfDay,
  ordered: Int,
  volume: Int,
}

// `left` is the share at the end of `as_of`, less the releases from then to the end of this day.
data DistrictPlan is Json { district_id: Int, share: Volume, releases: List<Release>, left: Int }

// `hourly` is the volume for the outlet to pass in each hour. It's a forecast until the day before
// is entered, since evaporation or overflow may yet take water that it counts on.
data Schedule is Json {
  day: Date,
  as_of: Date,
  is_forecast: Bool,
  total: Int,
  hourly: List<Int>,
  districts: List<DistrictPlan>,
}

// A district sees only its own part, in the totals too.
fn show_schedule(viewer: Viewer, edit tx: Tx, day: Date) -> Schedule {
  as_of = tx.one<Date>(
    "select day from {access.days()} where day < {day} order by day desc limit 1"
  ) else fail error.conflict("the books don't open before that day", code: "not_open")

  is_forecast = time.days_between(as_of, day) > 1
  draws = access.visible_draws(viewer)
  held = standings.after(edit tx, as_of, access.visible_entries(viewer), draws.where("day < {day}"))
    .as_scheduled(edit tx, day, access.visible_allowances(viewer))
  demands = tx.all<Demand>("""
    select district_id, gate_id, from_hour, until_hour, sum(volume)::bigint as volume
    from {access.visible_draws(viewer)} where day = {day}
    group by district_id, gate_id, from_hour, until_hour order by from_hour, gate_id, until_hour
    """)
    .group_by(demand => demand.district_id)

  ids = tx.all<Int>("select id from {access.visible_districts(viewer)} order by id")
  districts = ids.map(id => plan_for(id, held.of_district(id), demands.get(id) else []))
  hourly = by_hour(districts.flat_map(district => district.releases))
  Schedule { day, as_of, is_forecast, total: hourly.sum(), hourly, districts }
}

fn plan_for(district_id: Int, standing: booking.Standing, demands: [Demand]) -> DistrictPlan {
  spec spare = max(standing.share - standing.committed, 0)

  // A district's releases come out of its own water, and are only cut when that's all gone.
  claim result.left >= 0 and result.left + result.releases.sum(release => release.volume) == spare
  claim result.releases.size == demands.size
  claim every i, release in result.releases {
    (release.gate_id, release.from_hour, release.until_hour, release.ordered)
        == (demands[i].gate_id, demands[i].from_hour, demands[i].until_hour, demands[i].volume)
      and 0 <= release.volume <= demands[i].volume
      and (release.volume == demands[i].volume or result.left == 0)
  }

  // A release may be under way while later ones can still be changed, so they take nothing from it.
  claim every early in result.releases {
    every late in result.releases {
      if early.from_hour < late.from_hour and late.volume > 0 { early.volume == early.ordered }
    }
  }

  volumes =
    standing.ration(demands.map(demand => demand.volume), demands.map(demand => demand.from_hour))
  releases = List.filled_by(demands.size, i => Release {
    gate_id: demands[i].gate_id,
    from_hour: demands[i].from_hour,
    until_hour: demands[i].until_hour,
    ordered: demands[i].volume,
    volume: volumes[i],
  })

  left = standing.available() - volumes.sum()
  DistrictPlan { district_id, share: standing.share, releases, left }
}

// Spreads each release evenly over its hours, with any odd cubic meters in the earliest.
fn by_hour(releases: [Release]) -> List<Int> {
  require releases.all(release => release.from_hour < release.until_hour)

  // The hours come to just what the districts are charged for.
  claim result.size == 24 and result.sum() == releases.sum(release => release.volume)

  var hourly = List.filled(24, 0)
  for at, release in releases {
    invariant hourly.size == 24 and hourly.sum() == releases[..at].sum(each => each.volume)

    hours = release.until_hour - release.from_hour
    (each_hour, odd) = (release.volume.floor_div(hours), release.volume.floor_mod(hours))
    spec before = hourly.sum()
    for i in 0..hours {
      invariant hourly.size == 24 and hourly.sum() == before + i * each_hour + min(i, odd)

      hourly[release.from_hour + i] += if i < odd { each_hour + 1 } else { each_hour }
    }
  }

  hourly
}
