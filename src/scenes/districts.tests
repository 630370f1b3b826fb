// Districts, their tokens, and the days that they share in.
import server/scenarios { anonymous, day, move_clock }
import ../main { with_server }
import ./support/requests {
  add_district, column, enter_day, go_to_march, march, open_books, open_with_shares, operator,
  post_district, take_back,
}
import ./support/season
import ./support/set_ups { add_equal_districts, add_low_south, add_valley }

with main

test "the operator adds a district, with a name of its own and some space" {
  with_server(() => {
    expect post_district(operator(), "North", 600).body == `{"id":1,"name":"North","space":600}`
    expect post_district(operator(), "North", 600).status() == 409
    expect post_district(operator(), "South", 0).status() == 400
    expect post_district(anonymous(), "South", 400).status() == 401
  })
}

test "only the operator hands out tokens, and a new token ends the last one" {
  with_server(() => {
    north = add_district("North", 600)
    expect north.get("/districts").status() == 200
    expect north.post("/districts/1/token", "").status() == 403
    expect operator().post("/districts/1/token", "").status() == 201
    expect north.get("/districts").status() == 401
  })
}

test "a district sees only itself, and only the operator changes its space" {
  with_server(() => {
    (north, south) = (add_district("North", 600), add_district("South", 400))
    expect south.patch("/districts/2", `{"space":900}`).status() == 403
    expect operator().patch("/districts/2", `{"space":500}`).status() == 200
    expect operator().get("/districts").int_at("items.size") == 2
    expect north.get("/districts").json_at("items") == `[{"id":1,"name":"North","space":600}]`
    expect south.get("/districts").json_at("items") == `[{"id":2,"name":"South","space":500}]`
  })
}

// ## Districts that join later

test "a district gets nothing from a day that ended before it was added" {
  with_server(() => {
    _ = add_low_south()
    move_clock(day)
    first = enter_day("2027-03-01", "105.3", inflow: 3_000)
    expect column(first, "closing") == [46_700, 6_300]

    _ = add_district("East", 50_000)
    take_back("2027-03-01")
    expect enter_day("2027-03-01", "105.3", inflow: 3_000).body == first.body

    move_clock(day)
    expect column(enter_day("2027-03-02", "105.6", inflow: 3_000), "inflow")
      == [1_000, 1_000, 1_000]
  })
}

test "a district that was left out of the opening can be listed when that's entered again" {
  with_server(() => {
    _ = add_equal_districts()
    _ = open_books("2027-02-27")
    _ = add_district("East", 50_000)
    take_back("2027-02-27")
    body = `{"day":"2027-02-27","level":105,"shares":[{"district_id":3,"volume":50000}]}`
    expect column(operator().post("/opening", body), "closing") == [0, 0, 50_000]
    expect column(enter_day("2027-02-28", "105.3", inflow: 3_000), "closing")
      == [1_000, 1_000, 51_000]
  })
}

test "a district that's added while the opening is taken back has no part in the next one" {
  with_server(() => {
    _ = add_valley()
    go_to_march("02T09:00")
    take_back("2027-02-28")
    _ = add_district("East", 500_000)
    expect column(open_books(), "closing") == [250_000, 250_000]

    go_to_march("03T09:00")
    expect column(enter_day(march(1), "105.9", inflow: 90_000), "district_id") == [1, 2]
    expect column(enter_day(march(2), "106.8", inflow: 90_000), "closing")
      == [325_000, 325_000, 30_000]

    for on_day in [march(2), march(1), "2027-02-28"] { take_back(on_day) }
    expect column(open_books(march(2)), "closing") == [250_000, 250_000]
  })
}

test "listing a new district in an opening is undone by taking that back" {
  with_server(() => {
    _ = add_valley()
    go_to_march("02T09:00")
    _ = add_district("East", 500_000)
    take_back("2027-02-28")
    _ = open_with_shares([(1, 250_000), (2, 250_000), (3, 0)])
    expect column(enter_day(march(1), "105.9", inflow: 90_000), "inflow")
      == [30_000, 30_000, 30_000]

    for on_day in [march(1), "2027-02-28"] { take_back(on_day) }
    expect column(open_with_shares([(1, 250_000), (2, 250_000)]), "district_id") == [1, 2]
    expect column(enter_day(march(1), "105.9", inflow: 90_000), "closing") == [295_000, 295_000]
  })
}

// Each item is a day, and has the space of a district that's added during it.
type Newcomers = List<season.Amount?> where it.size <= 4

test "the same readings give the same books again, whoever has been added" (spaces: Newcomers) {
  with_server(() => {
    _ = add_equal_districts()
    var books: List<Text> = [open_books().body]
    dates = List.filled_by(spaces.size, i => "2027-03-0{i + 1}")
    for i, space in spaces {
      if space is some(volume) { _ = add_district("District {i}", 100 * volume) }
      move_clock(day)
      books.push(enter_day(dates[i], "105.{i + 1}", inflow: 1_500).body)
    }

    _ = add_district("East", 50_000)
    for on_day in dates.reversed() + ["2027-02-28"] { take_back(on_day) }

    expect open_books().body == books[0]
    for i, on_day in dates {
      expect enter_day(on_day, "105.{i + 1}", inflow: 1_500).body == books[i + 1]
    }
  })
}

type Joining = while_open | while_taken_back

// The books are all taken back, and opened again the next day. If `shares` is given, it has North
// with all the water, and the newest few of the others with none.
data Reopening { joining: Joining?, days_ago: season.DaysAhead, newest_listed: FewDistricts? }

type FewDistricts = Int where 0 <= it <= 2
type Reopenings = List<Reopening> where it.size <= 4

test "a district shares in just the days since it joined, unless the present opening lists it" (
  reopenings: Reopenings,
) {
  with_server(() => {
    _ = add_equal_districts()
    go_to_march("05T09:00")
    _ = open_books(march(4))
    var first_day = 4, today = 5, ids: List<Int> = [1, 2], joined_on = Map<Int, Int>()
    for Reopening { joining, days_ago, newest_listed } in reopenings {
      if joining == :while_open { _ = add_district("District {today}", 50_000) }
      for on_day in reverse first_day..today { take_back(march(on_day)) }
      if joining == :while_taken_back { _ = add_district("District {today}", 50_000) }
      if joining is not none {
        ids.push(ids.size + 1)
        joined_on[ids.size] = today
      }

      move_clock(day)
      today += 1
      first_day = today - days_ago
      listed = ids[1..].last_items(newest_listed else 0)
      opening = if newest_listed is none {
        open_books(march(first_day))
      } else {
        open_with_shares(listed.map(id => (id, 0)) + [(1, 50_000)], march(first_day))
      }

      from_the_start = ids.filter(id => not joined_on.has(id) or listed.has(id))
      expect column(opening, "district_id") == from_the_start
      for on_day in first_day + 1..today {
        expect column(enter_day(march(on_day), "105", inflow: 600), "district_id")
          == ids.filter(id => from_the_start.has(id) or joined_on[id] <= on_day)
      }
    }
  })
}
