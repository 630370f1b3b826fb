// Divides one day's water among the owners.
import json { Json }
import sql { Row }
import ./portions { has_no_negatives, is_in_proportion, minus, plus, take_from }
import ./units { PositiveVolume, Volume }

// `share` is what the owner held as the day began, and `scheduled` is what was to be released for
// its orders. That's only more than the share if the books were entered after the water had run.
pub data Owner { space: PositiveVolume, share: Volume, scheduled: Volume }

// What was measured. `stored` is the volume at the end of the day.
pub data Measured { inflow: Volume, outlet: Volume, spillway: Volume, stored: Volume }

// What happened to one owner's share, in the order that it's applied.
pub data Entry is Json, Row {
  opening: Int,
  inflow: Int = 0,
  released: Int = 0,   // for its own orders
  unordered: Int = 0,  // its part of what the outlet passed beyond the schedule
  evaporation: Int = 0,
  overflow: Int = 0,
  closing: Int,
}

// The water that's gone without passing a gate. It's negative if there's more than was seen coming.
spec fn missing(owners: [Owner], day: Measured) -> Int {
  owners.sum(owner => owner.share) + day.inflow - day.outlet - day.spillway - day.stored
}

// `paid` is an owner's part of `amount`, or all that it `held` if that's less.
spec fn pays_its_part(paid: Int, held: Int, amount: Int, scheduled: Int, total: Int) -> Bool {
  is_in_proportion(paid, amount, scheduled, total)
    or (paid == held and paid * total < amount * scheduled)
}

// `arrived` is an owner's part of `inflow`, by space, and its part of `gain`, by what it then
// holds.
spec fn gets_its_part(
  arrived: Int,
  share: Int,
  opened: Int,
  space: Int,
  allotted: Int,
  inflow: Int,
  gain: Int,
) -> Bool {
  if opened + inflow == 0 { return is_in_proportion(arrived, gain, space, allotted) }
  any by_space: Int {
    is_in_proportion(by_space, inflow, space, allotted)
      and is_in_proportion(arrived - by_space, gain, share + by_space, opened + inflow)
  }
}

pub fn settle(owners: [Owner], day: Measured) -> List<Entry> {
  require not owners.is_empty()

  spec opened = owners.sum(owner => owner.share)
  spec allotted = owners.sum(owner => owner.space)
  spec gained = max(-missing(owners, day), 0)
  spec evaporated = max(missing(owners, day), 0)
  spec planned = owners.sum(owner => owner.scheduled)

  claim result.size == owners.size

  // The shares add up to the stored volume, and each kind of flow to what was measured.
  claim result.sum(entry => entry.closing) == day.stored
  claim result.sum(entry => entry.overflow) == day.spillway
  claim result.sum(entry => entry.released) + result.sum(entry => entry.unordered) == day.outlet
  claim if every i, entry in result { owners[i].scheduled <= entry.opening + entry.inflow } {
    result.sum(entry => entry.released) == min(day.outlet, planned)
  }

  claim result.sum(entry => entry.evaporation) == evaporated
  claim result.sum(entry => entry.inflow) == day.inflow + gained

  // Each owner's entry explains its share, and charges it for no more than its own orders.
  claim every i, entry in result {
    entry.opening == owners[i].share
      and 0 <= entry.released <= owners[i].scheduled
      and entry.inflow >= 0
      and entry.unordered >= 0
      and entry.evaporation >= 0
      and entry.overflow >= 0
      and entry.closing >= 0
      and entry.closing
        == entry.opening
          + entry.inflow
          - entry.released
          - entry.unordered
          - entry.evaporation
          - entry.overflow
  }

  claim every i, entry in result {
    pays_its_part(
      entry.released,
      entry.opening + entry.inflow,
      min(day.outlet, planned),
      owners[i].scheduled,
      planned,
    )
  }

  // If the outlet kept to a schedule that the shares covered, nobody pays for another's water.
  claim if day.outlet <= planned and (every owner in owners { owner.scheduled <= owner.share }) {
    every entry in result { entry.unordered == 0 }
  }

  claim every entry in result {
    is_in_proportion(
      entry.unordered,
      result.sum(each => each.unordered),
      entry.opening + entry.inflow - entry.released,
      day.stored + day.spillway + evaporated + result.sum(each => each.unordered),
    )
  }

  claim every i, entry in result {
    gets_its_part(
      entry.inflow,
      entry.opening,
      opened,
      owners[i].space,
      allotted,
      day.inflow,
      gained,
    )
  }

  // Evaporation goes by the water that's held once the outlet has been paid.
  claim every entry in result {
    is_in_proportion(
      entry.evaporation,
      evaporated,
      entry.opening + entry.inflow - entry.released - entry.unordered,
      day.stored + day.spillway + evaporated,
    )
  }

  // Nobody loses water that fit in their space, while someone else keeps water that doesn't.
  claim every i, loser in result {
    if loser.overflow > 0 and loser.closing < owners[i].space {
      every j, other in result { other.closing <= owners[j].space }
    }
  }

  opening: List<Int> = owners.map(owner => owner.share)
  spaces: List<Int> = owners.map(owner => owner.space)
  scheduled: List<Int> = owners.map(owner => owner.scheduled)
  unexplained = opening.sum() + day.inflow - day.outlet - day.spillway - day.stored
  prove unexplained == missing(owners, day)

  inflow = divide_arrivals(opening, spaces, day.inflow, max(-unexplained, 0))
  after_inflow = plus(opening, inflow)
  released = charge(scheduled, after_inflow, day.outlet)
  after_orders = minus(after_inflow, released)
  unordered = take_from(after_orders, day.outlet - released.sum())
  after_outlet = minus(after_orders, unordered)
  evaporation = take_from(after_outlet, max(unexplained, 0))
  after_evaporation = minus(after_outlet, evaporation)
  overflow = spill(after_evaporation, spaces, day.spillway)
  closing = minus(after_evaporation, overflow)

  entries = List.filled_by(owners.size, i => Entry {
    opening: opening[i],
    inflow: inflow[i],
    released: released[i],
    unordered: unordered[i],
    evaporation: evaporation[i],
    overflow: overflow[i],
    closing: closing[i],
  })

  prove opened == opening.sum() and allotted == spaces.sum()
  prove planned == scheduled.sum()
  prove entries.sum(each => each.unordered) == unordered.sum()
  prove after_orders.sum() == day.stored + day.spillway + evaporated + unordered.sum()
  prove every i in 0..owners.size {
    is_in_proportion(unordered[i], unordered.sum(), after_orders[i], after_orders.sum())
  }

  entries
}

// If nothing flowed, then whatever the gauge reads, each owner keeps its fraction of the water.
pub proof fn gauge_moves_no_water(owners: [Owner], day: Measured, i: Int) {
  require 0 <= i < owners.size and owners.sum(owner => owner.share) > 0
  require day.inflow == 0 and day.outlet == 0 and day.spillway == 0

  spec opened = owners.sum(owner => owner.share)
  claim if settle(owners, day) returns entries {
    is_in_proportion(entries[i].closing, day.stored, owners[i].share, opened)
  }

  prove if settle(owners, day) returns entries {
    entries[i].released == 0 and entries[i].unordered == 0 and entries[i].overflow == 0
  }

  prove if settle(owners, day) returns entries {
    is_in_proportion(entries[i].inflow, max(day.stored - opened, 0), owners[i].share, opened)
  }

  prove if settle(owners, day) returns entries {
    is_in_proportion(entries[i].evaporation, max(opened - day.stored, 0), owners[i].share, opened)
  }
}

// If the outlet kept to the schedule, all that the owners bear for each other is what some couldn't
// pay, and each of those ends the day with nothing.
pub proof fn others_pay_only_for_the_empty(owners: [Owner], day: Measured, i: Int) {
  require 0 <= i < owners.size and day.outlet == owners.sum(owner => owner.scheduled)

  claim if settle(owners, day) returns entries {
    entries.sum(entry => entry.unordered)
        == owners.sum(owner => owner.scheduled) - entries.sum(entry => entry.released)
      and (entries[i].released == owners[i].scheduled or entries[i].closing == 0)
  }
}

// A gain may just be undoing a low reading, so it goes by water held, as that loss did.
fn divide_arrivals(shares: [Int], spaces: [Int], inflow: Int, gain: Int) -> List<Int> {
  require shares.size == spaces.size
  proved require has_no_negatives(shares) and has_no_negatives(spaces) and spaces.sum() > 0
  proved require inflow >= 0 and gain >= 0

  claim result.size == shares.size and result.sum() == inflow + gain and has_no_negatives(result)
  claim every i in 0..shares.size {
    gets_its_part(result[i], shares[i], shares.sum(), spaces[i], spaces.sum(), inflow, gain)
  }

  by_space = portions.divide(inflow, spaces)
  held = plus(shares, by_space)
  plus(by_space, portions.divide(gain, if held.sum() > 0 { held } else { spaces }))
}

// Divides what the outlet passed on schedule among those that it was scheduled for.
fn charge(scheduled: [Int], held: [Int], outlet: Int) -> List<Int> {
  require scheduled.size == held.size
  proved require has_no_negatives(scheduled) and has_no_negatives(held) and outlet >= 0

  spec passed = min(outlet, scheduled.sum())

  claim result.size == held.size and result.sum() <= passed
  claim every i in 0..held.size { 0 <= result[i] <= min(scheduled[i], held[i]) }
  claim if every i in 0..held.size { scheduled[i] <= held[i] } { result.sum() == passed }
  claim every i in 0..held.size {
    pays_its_part(result[i], held[i], passed, scheduled[i], scheduled.sum())
  }

  portions.at_most(take_from(scheduled, outlet), held)
}

// Takes overflow from the water that owners hold above their space, in proportion to it. Only when
// that's all gone does it take from the water that's left.
fn spill(held: [Int], spaces: [Int], amount: Int) -> List<Int> {
  require held.size == spaces.size
  proved require has_no_negatives(held) and has_no_negatives(spaces) and 0 <= amount <= held.sum()

  claim result.size == held.size and result.sum() == amount
  claim every i in 0..held.size { 0 <= result[i] <= held[i] }
  claim (every i in 0..held.size { result[i] <= max(held[i] - spaces[i], 0) })
    or (every i in 0..held.size { result[i] >= held[i] - spaces[i] })

  excess = List.filled_by(held.size, i => max(held[i] - spaces[i], 0))
  first = take_from(excess, amount)
  plus(first, take_from(minus(held, first), amount - first.sum()))
}
