import random
import ./model { Account, Flows }

fn owner(space: PositiveVolume, share: Volume, scheduled: Volume = 0) -> Owner {
  Owner { space, share, scheduled }
}

fn measured(
  stored: Volume,
  inflow: Volume = 0,
  outlet: Volume = 0,
  spillway: Volume = 0,
) -> Measured {
  Measured { inflow, outlet, spillway, stored }
}

fn closings(entries: [Entry]) -> List<Int> { entries.map(entry => entry.closing) }

test "inflow goes by space, and a gain by what each owner then holds" {
  owners = [owner(600, 100), owner(400, 300)]
  expect closings(settle(owners, measured(500, inflow: 100))) == [160, 340]
  expect closings(settle(owners, measured(500, inflow: 50))) == [144, 356]
  expect closings(settle([owner(600, 0), owner(400, 0)], measured(100))) == [60, 40]
}

test "evaporation goes by what each owner holds" {
  entries = settle([owner(600, 100), owner(400, 300), owner(50, 0)], measured(360))
  expect entries.map(entry => entry.evaporation) == [10, 30, 0]
}

test "overflow comes from water above its owner's space, and then from everyone's" {
  owners = [owner(100, 160), owner(100, 120), owner(100, 50)]
  expect closings(settle(owners, measured(290, spillway: 40))) == [130, 110, 50]
  expect closings(settle(owners, measured(250, spillway: 80))) == [100, 100, 50]
  expect closings(settle(owners, measured(225, spillway: 105))) == [90, 90, 45]
}

test "an owner's release makes room for its water before anything spills" {
  owners = [owner(100, 150, scheduled: 50), owner(100, 120)]
  expect closings(settle(owners, measured(200, outlet: 50, spillway: 20))) == [100, 100]
}

test "a short release is shared by those who ordered, and a surplus by everyone" {
  owners = [owner(900, 400, scheduled: 300), owner(900, 200, scheduled: 100), owner(900, 200)]
  expect closings(settle(owners, measured(600, outlet: 200))) == [250, 150, 200]
  expect closings(settle(owners, measured(360, outlet: 440))) == [90, 90, 180]
}

test "an empty reservoir can pass a flood and end up empty" {
  flood = units.max_volume
  entries = settle([owner(1, 0), owner(flood, 0)], measured(0, outlet: flood, spillway: flood))
  expect closings(entries) == [0, 0]
}

test "any day's readings can be settled" (first: Owner, others: List<Owner>, day: Measured) {
  expect closings(settle([first] + others, day)).sum() == day.stored
}

// Small volumes make for many ties and odd cubic meters.
test "a day is divided just as the plain version divides it" (seed: u64) {
  var rng = random.new(seed)
  for most in [3, 10, 100, 1_000_000] {
    owners = List.filled_by(1 + rng.below(6), _ => {
      owner(1 + rng.below(most), rng.below(most), rng.below(2) * rng.below(most))
    })

    day = measured(rng.below(3 * most), rng.below(most), rng.below(most), rng.below(2 * most))
    shares = owners.map(each => Int(each.share))
    gone = shares.sum() + day.inflow - day.outlet - day.spillway - day.stored
    expected = model.divide_day(
      shares,
      owners.map(each => Int(each.space)),
      owners.map(each => Int(each.scheduled)),
      Flows {
        inflow: day.inflow,
        gain: max(-gone, 0),
        outlet: day.outlet,
        evaporation: max(gone, 0),
        spillway: day.spillway,
      },
    )

    entries = settle(owners, day)
    expect closings(entries) == model.holdings(expected)
    expect expected == entries.map(entry => {
      Entry { opening, inflow, released, unordered, evaporation, overflow, closing: _ } = entry
      Account { opening, inflow, released, unordered, evaporation, overflow }
    })
  }
}

test "a wobbling gauge costs an owner no more than rounding does" (seed: u64) {
  var rng = random.new(seed)
  first = List.filled_by(2 + rng.below(5), _ => {
    owner(1 + rng.below(50_000_000), 100_000 + rng.below(50_000_000))
  })

  total = first.sum(each => Int(each.share))
  var owners = copy first
  readings = List.filled_by(119, _ => total - 100_000 + rng.below(200_001)) + [total]
  for stored in readings {
    for i, entry in settle(owners, measured(stored)) { owners[i].share = entry.closing }
  }

  for i, each in owners { expect (each.share - first[i].share).abs() <= readings.size }
}
