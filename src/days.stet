// The books: a row for each day at the dam, and an entry in it for each district. They run from the
// opening day with no gaps, so the last day's entries are the districts' shares.
import error
import format
import json { Json }
import sql { Row }
import time { Date }
import server/db { Tx }
import server/http { Created }
import server/verbs { Verbs }
import ./access { Day, Operator, Viewer }
import ./calendar
import ./curve { Level }
import ./ledger { Entry }
import ./portions
import ./survey
import ./units { PositiveVolume, Volume }

pub fn add_routes(edit router: http.Router<Text>) {
  router.change("POST /opening", open_books)
  router.query("GET /days/:day", show_day)
}

data Posting is Row { day: Date, district_id: Int, entry: Entry }
data DistrictEntry is Json { district_id: Int, entry: format.Flat<Entry> }
data DayReport is Json { totals: format.Flat<Day>, districts: List<DistrictEntry> }

fn report(totals: Day, postings: [Posting]) -> DayReport {
  districts = postings.map(posting => DistrictEntry {
    district_id: posting.district_id,
    entry: format.Flat(posting.entry),
  })

  DayReport { totals: format.Flat(totals), districts }
}

fn show_day(viewer: Viewer, edit tx: Tx, day: Date) -> DayReport {
  totals = error.found(tx.one<Day>("select * from {access.days()} where day = {day}"))
  postings = tx.all<Posting>(
    "select * from {access.visible_entries(viewer)} where day = {day} order by district_id"
  )

  report(totals, postings)
}

pub fn last_entered(edit tx: Tx) -> Day? {
  tx.one<Day>("select * from {access.days()} order by day desc limit 1")
}

// A day's level is the one at its end. Waiting for that also means that no order can be placed or
// canceled for a release that's already in the books.
fn check_has_ended(day: Date) {
  if day >= calendar.today() {
    fail error.conflict("that day hasn't ended yet", code: "too_early")
  }
}

data Allotment is Row { id: Int, space: PositiveVolume }

fn load_allotments(operator: Operator, edit tx: Tx) -> List<Allotment> {
  tx.all<Allotment>("select id, space from {access.all_districts(operator)} order by id")
}

fn save(operator: Operator, edit tx: Tx, totals: Day, postings: [Posting]) -> Created<DayReport> {
  tx.insert(access.all_days(operator), totals)
  _ = tx.insert_all(access.all_entries(operator), postings)
  Created(report(totals, postings))
}

// ## Opening the books

data OpeningShare is Json { district_id: Int, volume: Volume }
data Opening is Json { day: Date, level: Level, shares: List<OpeningShare>? = none }

fn open_books(operator: Operator, edit tx: Tx, opening: Opening) -> Created<DayReport> {
  if last_entered(edit tx) is not none {
    fail error.conflict("the books are already open", code: "already_open")
  }

  check_has_ended(opening.day)
  stored = survey.volume_at(edit tx, opening.level)
  districts = load_allotments(operator, edit tx)
  if districts.is_empty() {
    fail error.conflict("add the districts first", code: "no_districts")
  }

  shares = match opening.shares {
    some(given) => shares_as_given(given, districts, stored)
    none => portions.divide(stored, districts.map(district => district.space))
  }

  postings = List.filled_by(districts.size, i => Posting {
    day: opening.day,
    district_id: districts[i].id,
    entry: Entry { opening: shares[i], closing: shares[i] },
  })

  totals = Day { day: opening.day, level: opening.level, opening: stored, stored }
  save(operator, edit tx, totals, postings)
}

// Returns a share for each district. One that isn't listed has nothing.
fn shares_as_given(given: [OpeningShare], districts: [Allotment], stored: Volume) -> List<Int> {
  by_id = Map.of(given, share => (share.district_id, Int(share.volume)))
  if districts.count(district => by_id.has(district.id)) != given.size {
    fail error.bad_request("each share has to be for a different district, and one that exists")
  }

  total = given.sum(share => Int(share.volume))
  if total != stored {
    fail error.bad_request("the shares add up to {total}, but {stored} is stored")
  }

  districts.map(district => by_id.get(district.id) else 0)
}
