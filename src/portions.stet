// Divides water among owners in whole cubic meters, with none lost to rounding. Each list has an
// item for each owner.

type Whole = Decimal(0)

pub spec fn has_no_negatives(amounts: [Int]) -> Bool {
  every amount in amounts { amount >= 0 }
}

// `part` is less than a cubic meter away from `amount * weight / total`.
pub spec fn is_in_proportion(part: Int, amount: Int, weight: Int, total: Int) -> Bool {
  if amount == 0 { return part == 0 }
  (part - 1) * total < amount * weight < (part + 1) * total
}

// Divides all of `amount` in proportion to `weights`. Odd cubic meters go to the largest
// remainders, and in a tie to the earlier owner.
pub fn divide(amount: Int, weights: [Int]) -> List<Int> {
  proved require amount >= 0 and has_no_negatives(weights)
  proved require amount == 0 or weights.sum() > 0

  claim result.size == weights.size and result.sum() == amount and has_no_negatives(result)
  claim every i in 0..weights.size {
    is_in_proportion(result[i], amount, weights[i], weights.sum())
  }

  if amount == 0 { return List.filled(weights.size, 0) }
  parts = Whole.units(amount).split_by_weights(weights) else panic("some weight is positive")
  parts.map(part => part.units)
}

// Takes `amount` from `holdings` in proportion, or all of them if that's less.
pub fn take_from(holdings: [Int], amount: Int) -> List<Int> {
  proved require amount >= 0 and has_no_negatives(holdings)

  claim result.size == holdings.size and result.sum() == min(amount, holdings.sum())
  claim every i in 0..holdings.size { 0 <= result[i] <= holdings[i] }
  claim if amount >= holdings.sum() { result == holdings }
  claim if amount <= holdings.sum() {
    every i in 0..holdings.size {
      is_in_proportion(result[i], amount, holdings[i], holdings.sum())
    }
  }

  if amount >= holdings.sum() { return copy holdings }
  divide(amount, holdings)
}

pub fn plus(left: [Int], right: [Int]) -> List<Int> {
  require left.size == right.size

  claim result.size == left.size and result.sum() == left.sum() + right.sum()
  claim every i in 0..left.size { result[i] == left[i] + right[i] }

  List.filled_by(left.size, i => left[i] + right[i])
}

pub fn minus(left: [Int], right: [Int]) -> List<Int> {
  require left.size == right.size

  claim result.size == left.size and result.sum() == left.sum() - right.sum()
  claim every i in 0..left.size { result[i] == left[i] - right[i] }

  List.filled_by(left.size, i => left[i] - right[i])
}

pub fn at_most(amounts: [Int], limits: [Int]) -> List<Int> {
  require amounts.size == limits.size

  claim result.size == amounts.size and result.sum() <= amounts.sum()
  claim every i in 0..amounts.size { result[i] == min(amounts[i], limits[i]) }
  claim if every i in 0..amounts.size { amounts[i] <= limits[i] } { result == amounts }

  List.filled_by(amounts.size, i => min(amounts[i], limits[i]))
}

expect divide(100, [1, 1, 1]) == [34, 33, 33]
expect divide(10, [0, 1, 2]) == [0, 3, 7]
expect divide(0, [0, 0]) == [0, 0]
expect take_from([30, 0, 10], 20) == [15, 0, 5]
expect take_from([30, 0, 10], 50) == [30, 0, 10]
expect take_from([], 5).is_empty()
