// The rules that the database keeps by itself. These tests write to it behind the server's back.
import server/scenarios { day, move_clock }
import ../main { with_server }
import ./support/requests { enter_day, open_books, order, post_gate, refusal_of }
import ./support/set_ups {
  add_everything, add_reservoir, cut_and_restore_south, meadow, orchard, refusal_of_order,
}

with main

// ## The books

test "the database refuses shares that don't add up, or don't follow from the day before" {
  with_server(() => {
    _ = add_reservoir()
    _ = open_books()
    expect refusal_of("delete from entry where district_id = 1").contains("shares_add_up")
    expect refusal_of("update entry set closing = closing + 1").contains("entry_balances")
    expect refusal_of("""
      with added as (insert into day values ('2027-03-01', 105, 5000, 0, 0, 0, 0, 0, 5000))
      insert into entry values (1, '2027-03-01', 5000, 0, 0, 0, 0, 0, 5000)
      """)
      .contains("share_carries_over")
  })
}

test "the database refuses to charge a district for another's order" {
  with_server(() => {
    _ = order(add_everything().0, orchard, "2027-03-03", 720)
    expect refusal_of("""
      with added as (insert into day values ('2027-03-01', 104.75, 5000, 0, 0, 250, 0, 0, 4750))
      insert into entry values
        (1, '2027-03-01', 3000, 0, 0, 0, 0, 0, 3000), (2, '2027-03-01', 2000, 0, 250, 0, 0, 0, 1750)
      """)
      .contains("pays_only_for_own_orders")
  })
}

// ## Orders and their draws

test "the database refuses an order that isn't covered" {
  with_server(() => {
    _ = add_everything()
    expect refusal_of("""
      with drawn as (insert into draw values (2, 1, 2, '2027-03-03', 0, 24, 2001))
      insert into water_order values (1, 2, 2, '2027-03-04', 1800, 2001, default, '2027-03-03', 0)
      """)
      .contains("order_is_covered")
  })
}

test "the database allows for water that was cut, and no more" {
  with_server(() => {
    _ = cut_and_restore_south()
    expect refusal_of_order(130_001).contains("order_is_covered")
    expect refusal_of_order(130_000).is_empty()
  })
}

test "the database refuses draws that aren't just their order's release" {
  with_server(() => {
    // Each of these is more than South has, but leaves its later draws within its share.
    expect order(add_everything().1, meadow, "2027-03-04", 90).status() == 201
    expect refusal_of("""
      with drawn as (insert into draw values (2, 9, 2, '2027-03-03', 0, 24, 1))
      insert into water_order values (9, 2, 2, '2027-03-04', 9000, 10000, default, '2027-03-03', 0)
      """)
      .contains("draws_make_up_release")
    expect refusal_of("""
      with drawn as (insert into draw values (2, 9, 2, '2027-02-28', 0, 24, 10000))
      insert into water_order values (9, 2, 2, '2027-03-01', 9000, 10000, default, '2027-02-28', 0)
      """)
      .contains("draw_is_not_backdated")
  })
}

test "the database keeps an order and its draws together, and keeps those that were paid for" {
  with_server(() => {
    (north, _) = add_everything()
    _ = post_gate("Vineyard", 1, 3)
    expect order(north, orchard, "2027-03-03", 720).status() == 201
    for refusal in [
      refusal_of("update water_order set release_volume = 999"),
      refusal_of("update water_order set release_hour = 17"),
      refusal_of("update water_order set release_day = '2027-03-02'"),
      refusal_of("update water_order set gate_id = 3"),
      refusal_of("delete from draw where day = '2027-03-02'"),
    ] {
      expect refusal.contains("draws_make_up_release")
    }

    expect refusal_of("update draw set volume = 500").contains("draw_is_not_edited")
    move_clock(day)
    expect enter_day("2027-03-01", "104.75", outlet: 250).status() == 201
    expect refusal_of("delete from water_order").contains("paid_draw_is_kept")
  })
}
