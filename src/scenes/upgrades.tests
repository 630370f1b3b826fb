// Starting on a database that an older build wrote.
import sql
import server/scenarios { day, move_clock }
import ../main { with_saved_rows }
import ./support/requests {
  change_order, column, enter_day, expect_in_the_way, get_flows, hourly, hours_of, north_id,
  operator, post_limit, schedule_on, stated, stop_order, take_back, with_token,
}

with main

test "an order from before the rules on draws is kept, and charged by the day before's shares" {
  old_rows: Sql = """
    insert into survey_point values (100, 0), (110, 10000);
    insert into district values (1, 'North', 6000);
    insert into stretch values (1, 'Main', null, 6, 10);
    insert into gate values (1, 'Orchard', 1, 1);
    with added as (insert into day values ('2027-02-28', 105, 5000, 0, 0, 0, 0, 0, 5000))
    insert into entry values (1, '2027-02-28', 5000, 0, 0, 0, 0, 0, 5000);
    with drawn as (insert into draw values
      (1, 1, 1, '2027-03-01', 18, 24, 250), (1, 1, 1, '2027-03-02', 0, 18, 750))
    insert into water_order values (1, 1, 1, '2027-03-02', 900, 1000, default, '2027-03-01', 18)
    """

  with_saved_rows([old_rows], steps_run: 11, () => {
    expect schedule_on(1).int_at("total") == 250
    move_clock(day)
    expect column(enter_day("2027-03-01", "104.75", outlet: 250), "released") == [250]
  })
}

test "a district that was saved with no first day shares in every day" {
  old_rows: Sql = """
    insert into survey_point values (100, 0), (110, 10000);
    insert into district values (1, 'North', 6000), (2, 'Added later', 4000);
    with added as (insert into day values ('2027-02-27', 105, 5000, 0, 0, 0, 0, 0, 5000))
    insert into entry values (1, '2027-02-27', 5000, 0, 0, 0, 0, 0, 5000)
    """

  with_saved_rows([old_rows], steps_run: 11, () => {
    expect column(enter_day("2027-02-28", "106", inflow: 1_000), "closing") == [5_600, 400]
  })
}

// North orders 1,000 for each day from February 24 to March 2.
const orders_before_upgrade: Sql = """
  insert into survey_point values (100, 0), (110, 10000);
  insert into district values (1, 'North', 6000), (2, 'Added later', 4000);
  insert into stretch values (1, 'Pipe', null, 0, 0);
  insert into gate values (1, 'Orchard', 1, 1);
  with added as (insert into day values ('2027-02-23', 107, 7000, 0, 0, 0, 0, 0, 7000))
  insert into entry values (1, '2027-02-23', 7000, 0, 0, 0, 0, 0, 7000);
  with placed as (insert into water_order
    (district_id, gate_id, day, volume, release_volume, release_day, release_hour)
    select 1, 1, date '2027-02-23' + n, 1000, 1000, date '2027-02-23' + n, 0
    from generate_series(1, 7) n returning id, day)
  insert into draw select 1, id, 1, day, 0, 24, 1000 from placed
  """

// Its share is then corrected. The 25th and the 27th ran by shares that are no longer in the books.
const books_before_upgrade: Sql = """
  delete from day;
  insert into allowance values (1, '2027-02-25', 700), (1, '2027-02-27', 480);
  with added as (insert into day values
    ('2027-02-23', 100.6, 600, 0, 0, 0, 0, 0, 600),
    ('2027-02-24', 100.9, 600, 900, 0, 600, 0, 0, 900),
    ('2027-02-25', 104.2, 900, 4000, 0, 700, 0, 0, 4200))
  insert into entry values
    (1, '2027-02-23', 600, 0, 0, 0, 0, 0, 600),
    (1, '2027-02-24', 600, 900, 600, 0, 0, 0, 900),
    (1, '2027-02-25', 900, 4000, 700, 0, 0, 0, 4200)
  """

fn totals_from_february_24() -> List<Int> {
  days = ["02-24", "02-25", "02-26", "02-27", "02-28", "03-01", "03-02"]
  days.map(on_day => operator().get("/schedule/2027-{on_day}").int_at("total"))
}

test "the schedules that an older build showed are kept, through a correction too" {
  old_rows = [orders_before_upgrade, books_before_upgrade]
  with_saved_rows(old_rows, steps_run: 17, () => {
    expect totals_from_february_24() == [600, 700, 1_000, 480, 1_000, 1_000, 720]
    expect schedule_on(1).int_at("districts.0.left") == 720

    // It's just after 09:00, so 420 of today's has been sent.
    for on_day in ["2027-02-25", "2027-02-24"] { take_back(on_day) }
    expect totals_from_february_24() == [600, 700, 1_000, 480, 1_000, 420, 0]
    report = enter_day("2027-02-24", "109", inflow: 9_000, outlet: 600)
    expect column(report, "released") == [600, 0] and column(report, "closing") == [5_400, 3_600]
    expect totals_from_february_24() == [600, 700, 1_000, 480, 1_000, 1_000, 1_000]
    expect schedule_on(2).int_at("districts.0.left") == 5_400 - 5_180
  })
}

test "orders that an older build saved have flows, and keep their room" {
  with_saved_rows([orders_before_upgrade], steps_run: 17, () => {
    expect hourly(get_flows(1, "2027-02-24")) == hours_of([(24, 42)])
    expect_in_the_way(post_limit(1, 41), 7)

    north = with_token("North", operator().post("/districts/1/token", "").text_at("token"))
    expect change_order(north, 7, 984).status() == 200 and post_limit(1, 41).status() == 201
  })
}

test "a release that an older build saved can be stopped" {
  with_saved_rows([orders_before_upgrade], steps_run: 17, () => {
    expect stop_order(6).int_at("stopped_after") == 10 and stated(north_id, "available") == 580
    expect totals_from_february_24() == [1_000, 1_000, 1_000, 1_000, 1_000, 420, 1_000]
  })
}
