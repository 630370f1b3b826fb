// The books: a row for each day at the dam, and an entry in it for each district. They run from the
// opening day with no gaps, so the last day's entries are the districts' shares.
import error
import format
import json { Json }
import sql { Row }
import time { Date }
import server/db { Page, Tx }
import server/http { Created, SignedIn }
import server/owned
import server/row
import server/row_ids { Id }
import server/verbs { Verbs }
import ./access { Day, Days, Operator, Viewer }
import ./books { last_entered }
import ./calendar
import ./canals
import ./curve { Level }
import ./ledger { Entry }
import ./plans
import ./portions
import ./renewals
import ./survey
import ./units { PositiveVolume, Volume }

pub fn add_routes(edit router: http.Router<Text>) {
  router.read("GET /days", list_days)
  router.query("GET /days/:day", show_day)

  // These plan today's releases again. While districts keep ordering, one may have to try several
  // times, and then wait for its turn to run alone.
  router.with(http.Options { time_limit: canals.longest_change, cpu: 10s }, group => {
    group.change("POST /opening", open_books)
    group.change("POST /days", enter_day)
    group.change("DELETE /days/:day", take_back_day)
  })
}

data Posting is Row { day: Date, district_id: Int, entry: Entry }
data DistrictEntry is Json { district_id: Int, entry: format.Flat<Entry> }
data DayReport is Json { totals: format.Flat<Day>, districts: List<DistrictEntry> }

fn report(totals: Day, postings: [Posting]) -> DayReport {
  districts = postings.map(posting => DistrictEntry {
    district_id: posting.district_id,
    entry: format.Flat(posting.entry),
  })

  DayReport { totals: format.Flat(totals), districts }
}

fn list_days(_: SignedIn<Text>, paging: owned.Wanted<400>) -> Page<Day> {
  db.page<Day>(access.days(), "day desc", paging.page())
}

fn show_day(viewer: Viewer, edit tx: Tx, day: Date) -> DayReport {
  totals = error.found(tx.one<Day>("select * from {access.days()} where day = {day}"))
  postings = tx.all<Posting>(
    "select * from {access.visible_entries(viewer)} where day = {day} order by district_id"
  )

  report(totals, postings)
}

data Allotment is Row { id: Int, space: PositiveVolume }

// Returns the districts that share in every day, are `included`, or were added by that date, with
// their spaces as they are now.
fn load_allotments(
  operator: Operator,
  edit tx: Tx,
  included: [Int],
  added_by: Date?,
) -> List<Allotment> {
  tx.all<Allotment>("""
    select id, space from {access.all_districts(operator)}
    where first_day is null or id = any({included}) or first_day <= {added_by} order by id
    """)
}

// `id` isn't sent. It's there so that a repeat gets `already_done` once this day is taken back.
data SavedDay { id: Id<Days>, report: DayReport }

SavedDay is http.Reply {
  fn respond(take self) -> http.Response { Created(@report).respond() }
}

fn save(operator: Operator, edit tx: Tx, totals: Day, postings: [Posting]) -> SavedDay {
  tx.insert(access.all_days(operator), totals)
  _ = tx.insert_all(access.all_entries(operator), postings)
  renewals.renew(operator, edit tx)
  id = tx.one<Id<Days>>(
    "select id from {access.all_days(operator)} where day = {totals.day} and id is not null"
  )
  SavedDay { id: row.required(id), report: report(totals, postings) }
}

// ## Opening the books

data OpeningShare is Json { district_id: Int, volume: Volume }
data Opening is Json { day: Date, level: Level, shares: List<OpeningShare>? = none }

fn open_books(operator: Operator, edit tx: Tx, opening: Opening) -> SavedDay {
  if last_entered(edit tx) is not none {
    fail error.conflict("the books are already open", code: "already_open")
  }

  calendar.check_has_ended(opening.day)
  stored = survey.volume_at(edit tx, opening.level)

  // If the opening is entered again, listing a district that was added since says that it was left
  // out by mistake.
  listed = (opening.shares else []).map(share => share.district_id)
  districts = load_allotments(operator, edit tx, listed, added_by: none)
  if districts.is_empty() {
    fail error.conflict("add the districts first", code: "no_districts")
  }

  shares = match opening.shares {
    some(given) => shares_as_given(given, districts, stored)
    none => portions.divide(stored, districts.map(district => district.space))
  }

  postings = List.filled_by(districts.size, i => Posting {
    day: opening.day,
    district_id: districts[i].id,
    entry: Entry { opening: shares[i], closing: shares[i] },
  })

  totals = Day { day: opening.day, level: opening.level, opening: stored, stored }
  save(operator, edit tx, totals, postings)
}

// Returns a share for each district. One that isn't listed has nothing.
fn shares_as_given(given: [OpeningShare], districts: [Allotment], stored: Volume) -> List<Int> {
  by_id = Map.of(given, share => (share.district_id, Int(share.volume)))
  if districts.count(district => by_id.has(district.id)) != given.size {
    fail error.bad_request("each share has to be for a different district, and one that exists")
  }

  total = given.sum(share => Int(share.volume))
  if total != stored {
    fail error.bad_request("the shares add up to {total}, but {stored} is stored")
  }

  districts.map(district => by_id.get(district.id) else 0)
}

// ## Entering a day

// `level` is read at the end of the day, and the rest are the day's volumes. None has a default,
// since a forgotten gate would be booked as evaporation.
data Readings is Json { day: Date, level: Level, inflow: Volume, outlet: Volume, spillway: Volume }

fn enter_day(operator: Operator, edit tx: Tx, readings: Readings) -> SavedDay {
  Readings { day, level, inflow, outlet, spillway } = readings
  last = last_entered(edit tx) else fail error.conflict("open the books first", code: "not_open")
  if time.days_between(last.day, day) != 1 {
    fail error.conflict("only the day after the last one can be entered", code: "out_of_order")
  }

  calendar.check_has_ended(day)
  stored = survey.volume_at(edit tx, level)

  // A district that the opening lists goes on from its entry there, even before its first day.
  shares = books.shares_after(edit tx, last.day, access.all_entries(operator).read_only())
  districts = load_allotments(operator, edit tx, shares.keys(), added_by: day)
  planned = plans.load(edit tx, access.all_accounts(operator), last.day, day)
  owners = districts.map(district => {
    plan = planned.of_district(district.id)
    ledger.Owner { space: district.space, share: plan.share, scheduled: plan.total() }
  })

  entries = ledger.settle(owners, ledger.Measured { inflow, outlet, spillway, stored })
  postings = List.filled_by(districts.size, i => Posting {
    day,
    district_id: districts[i].id,
    entry: entries[i],
  })

  totals = Day {
    day,
    level,
    opening: last.stored,
    inflow,
    gain: entries.sum(entry => entry.inflow) - inflow,
    outlet,
    evaporation: entries.sum(entry => entry.evaporation),
    spillway,
    stored,
  }

  save(operator, edit tx, totals, postings)
}

// This is how a wrong reading is corrected. Each day starts from the one before, so only the last
// can be taken back.
fn take_back_day(operator: Operator, edit tx: Tx, day: Date) {
  last = error.found(last_entered(edit tx))
  if day > last.day { fail error.not_found() }
  if day < last.day {
    fail error.conflict("take back the later days first", code: "not_last")
  }

  tx.must_change("delete from {access.all_days(operator)} where day = {day}")
  renewals.renew(operator, edit tx)
}
