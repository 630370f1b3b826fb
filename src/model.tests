// A slow, plain version of a day's division and of the schedule, written from NOTES.md. It mustn't
// call the real code, or one slip would change both.
import json { Json }

pub data Account is Json {
  opening: Int,
  inflow: Int = 0,
  released: Int = 0,
  unordered: Int = 0,
  evaporation: Int = 0,
  overflow: Int = 0,
}

pub fn Account.held(self) -> Int {
  @opening + @inflow - @released - @unordered - @evaporation - @overflow
}

pub data Flows { inflow: Int, gain: Int, outlet: Int, evaporation: Int, spillway: Int }

// Rounds each part down, and hands out what's left by the largest remainder, and then by position.
pub fn shared_out(amount: Int, weights: [Int]) -> List<Int> {
  if amount == 0 { return weights.map(_ => 0) }
  total = weights.sum()
  var parts = weights.map(weight => amount * weight / total)
  queue = List.filled_by(weights.size, i => i).sorted_by(i => -(amount * weights[i] % total))
  for i in queue[..amount - parts.sum()] { parts[i] += 1 }
  parts
}

pub fn up_to(amount: Int, limits: [Int]) -> List<Int> {
  shared_out(min(amount, limits.sum()), limits)
}

pub fn divide_day(shares: [Int], spaces: [Int], scheduled: [Int], flows: Flows) -> List<Account> {
  var accounts = shares.map(share => Account { opening: share })
  for i, part in shared_out(flows.inflow, spaces) { accounts[i].inflow = part }
  is_empty = accounts.all(account => account.held() == 0)
  weights = if is_empty { copy spaces } else { holdings(accounts) }
  for i, part in shared_out(flows.gain, weights) { accounts[i].inflow += part }
  for i, part in up_to(flows.outlet, scheduled) {
    accounts[i].released = min(part, accounts[i].held())
  }

  surplus = flows.outlet - accounts.sum(account => account.released)
  for i, part in shared_out(surplus, holdings(accounts)) { accounts[i].unordered = part }
  for i, part in shared_out(flows.evaporation, holdings(accounts)) {
    accounts[i].evaporation = part
  }

  excess = List.filled_by(spaces.size, i => max(accounts[i].held() - spaces[i], 0))
  for i, part in up_to(flows.spillway, excess) { accounts[i].overflow = part }
  rest = flows.spillway - accounts.sum(account => account.overflow)
  for i, part in shared_out(rest, holdings(accounts)) { accounts[i].overflow += part }
  accounts
}

pub fn holdings(accounts: [Account]) -> List<Int> { accounts.map(account => account.held()) }

// ## The schedule

// `hourly` has the day's 24 hours, and those before `kept_until` can't be planned again.
pub data Run {
  day: Int,
  gate_id: Int,
  from_hour: Int,
  until_hour: Int,
  ordered: Int = 0,
  stopped: Int = 0,  // the part of `ordered` whose orders have been stopped
  hourly: List<Int> = List.filled(24, 0),
  kept_until: Int = 0,
}

fn spread(volume: Int, from_hour: Int, until_hour: Int) -> List<Int> {
  shared_out(volume, List.filled_by(24, hour => if from_hour <= hour < until_hour { 1 } else { 0 }))
}

pub fn Run.ordered_from(self, hour: Int) -> Int {
  spread(@ordered - @stopped, @from_hour, @until_hour)[hour..].sum()
}

// Plans the hours that aren't kept, for one district's runs in order. It had `share` at the end of
// day `as_of`.
pub fn plan_runs(edit runs: List<Run>, share: Int, as_of: Int) {
  sent = runs.filter(run => run.day > as_of).sum(run => run.hourly[..run.kept_until].sum())
  var water = max(share - sent, 0)
  open = List.filled_by(runs.size, i => i).filter(i => runs[i].kept_until < 24)
  for _, together in open.group_by(i => (runs[i].day, runs[i].from_hour)) {
    for at, part in up_to(water, together.map(i => runs[i].ordered_from(runs[i].kept_until))) {
      edit run = runs[together[at]]
      to_come = spread(part, max(run.from_hour, run.kept_until), run.until_hour)
      run.hourly = run.hourly[..run.kept_until] + to_come[run.kept_until..]
      water -= part
    }
  }
}
