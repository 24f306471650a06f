// Takes a step in which some assembly runs out. Stopping its amount at 0 wouldn't do, since its
// products would gain parts that it never had. So the exchanges that use it up run for less time.
//
// Each exchange has one time for both its sides, so each kind of part is conserved whatever the
// times are. The work is in finding times that leave no assembly short.

import ./exchanges { Direction, Exchanges }
import ./sums { add_positive, rounding_count }

// No assembly loses more than this many times what it began with. Flows around a cycle could
// otherwise be so large that their rounding swamps the amounts. Even at this turnover, the rounding
// of a Balance is well under one in a billion of what the assembly began with.
const max_turnover = 1e4

// Losses of up to this much can be added together without overflowing.
const max_safe_loss = 1e300

// A remainder is also rounded outside its sums: in each flow times its time, in the subtraction and
// the addition, and in the division that gave a cutoff. This many roundings cover those.
const other_roundings = 8

// Shortages can go around a cycle for ever, so they're followed for only as much work as this many
// passes over all the assemblies, and a little more for the sake of small catalogs.
const max_passes = 3
const extra_work = 1000

type Rationing {
  exchanges: read Exchanges,
  flows: [F64],
  amounts: [F64],
  length: F64,
  // For each assembly, the sum of the flows that use it up, and the longest that they may run.
  demands: List<F64>,
  limits: List<F64>,
  // How long each exchange runs, which is the least limit of the assemblies that it uses up.
  times: List<F64>,
}

// What an assembly gains and is left with, and how far rounding may have moved the latter.
data Balance { gained: F64, left: F64, rounding: F64 }

fn Balance.is_short(self) -> Bool { @left < -@rounding }
fn Balance.has_spare(self) -> Bool { @left > @rounding }

// Returns the new amounts, given each exchange's flow.
pub fn ration(exchanges: Exchanges, flows: [F64], amounts: [F64], length: F64) -> List<F64> {
  claim result.size == amounts.size and every amount in result { not amount < 0.0 }

  demands = exchanges.uses.map(uses => {
    add_positive(uses, use => [positive(use.sign * flows[use.at])])[0]
  })

  limits = List.filled(amounts.size, length)
  times = List.filled(flows.size, length)
  var rationing = Rationing { exchanges, flows, amounts, length, demands, limits, times }

  // The rest have enough for the whole step, even if they gain nothing.
  var at_risk = List<Size>()
  for id, demand in demands {
    if demand * length > amounts[id] { at_risk.push(id) }
  }

  for id in at_risk { rationing.lower_limit(id, rationing.longest(id)) }
  if not rationing.follow_shortages(at_risk) { rationing.end_shortages(at_risk) }

  // No assembly is short by more than rounding now. A NaN from an overflow is left to be reported.
  List.filled_by(amounts.size, id => {
    Balance { left, rounding, .. } = rationing.balance(id)
    if left < 0.0 or left <= rounding { 0.0 } else { left }
  })
}

inline fn positive(value: F64) -> F64 {
  if value > 0.0 { value } else { 0.0 }
}

fn Rationing.balance(self, id: Size) -> Balance {
  uses = @exchanges.uses[id]
  [lost, gained] = add_positive(uses, use => {
    moved = use.sign * @flows[use.at] * @times[use.at]
    [positive(moved), positive(-moved)]
  })

  rounding = F64(rounding_count(uses.size) + other_roundings) * F64.epsilon() * lost
  Balance { gained, left: @amounts[id] - lost + gained, rounding }
}

// Returns the highest limit that `max_turnover` allows an assembly that's at risk.
fn Rationing.longest(self, id: Size) -> F64 {
  most = max(@amounts[id], min(max_turnover * @amounts[id], max_safe_loss))
  min(@length, most / @demands[id])
}

// Lets each assembly that's short lose just what it has and gains. That may leave its products
// short in turn, or give something back to a reactant that was limited before it, so it takes
// several passes. They go back and forth, since ids tend to rise along a chain that builds
// assemblies, and fall along one that breaks them. Returns false if it gave up.
fn Rationing.follow_shortages(edit self, take ids: List<Size>) -> Bool {
  budget = max_passes * @exchanges.uses.sum(uses => uses.size) + extra_work
  var work = 0
  while work < budget {
    // Raising a limit can cause a new shortage, so that stops while there's time to follow it.
    may_raise = work < budget / 2
    var is_settled = true
    for id in ids {
      work += @exchanges.uses[id].size
      balance = @balance(id)
      if balance.is_short() {
        @lower_limit(id, @affordable_limit(id, balance.gained))
        is_settled = false
      } else if may_raise and balance.has_spare() and @limits[id] < @longest(id) {
        @raise_limit(id, min(@affordable_limit(id, balance.gained), @longest(id)))
        is_settled = false
      }
    }

    if is_settled { return true }
    ids.reverse()
  }

  false
}

// Returns a limit at which an assembly loses no more than it has and gains. It loses all of that,
// unless the new limit changes which of its exchanges are stopped sooner by other reactants.
fn Rationing.affordable_limit(self, id: Size, gained: F64) -> F64 {
  [lost_to_stopped, running_flow] = add_positive(@exchanges.uses[id], use => {
    flow = positive(use.sign * @flows[use.at])
    time = @times[use.at]
    if time < @limits[id] { [flow * time, 0.0] } else { [0.0, flow] }
  })

  supply = @amounts[id] + gained
  spare = supply - lost_to_stopped
  max(supply / @demands[id], if spare > 0.0 { spare / running_flow } else { 0.0 })
}

// Lets each assembly that's still short lose just what it began with, and likewise any that was
// counting on it. Nothing can make those short again, so each is visited once.
fn Rationing.end_shortages(edit self, ids: [Size]) {
  var is_at_risk = List.filled(@amounts.size, false), pending = List<Size>()
  for id in ids {
    if @balance(id).is_short() { pending.push(id) } else { is_at_risk[id] = true }
  }

  while pending.pop() is some(id) {
    // A time this short has so few digits that rounding it up would take far too much.
    var limit = @amounts[id] / @demands[id]
    if limit < F64.smallest_normal() { limit = limit.nextafter(0.0) }

    for use in @exchanges.uses[id] {
      flow = @flows[use.at]
      if use.sign * flow <= 0.0 or @times[use.at] <= limit { continue }
      for product in @exchanges.sides.key_at(use.at).gained(flow) {
        if replace(edit is_at_risk[product], false) { pending.push(product) }
      }
    }

    @lower_limit(id, limit)
  }
}

fn Rationing.lower_limit(edit self, id: Size, limit: F64) {
  if limit >= @limits[id] { return }

  @limits[id] = limit
  for use in @exchanges.uses[id] {
    time = @times[use.at]
    cap = if use.sign * @flows[use.at] > 0.0 { limit } else { time }
    @times[use.at] = if cap < time { cap } else { time }
  }
}

fn Rationing.raise_limit(edit self, id: Size, limit: F64) {
  before = replace(edit @limits[id], limit)
  for use in @exchanges.uses[id] {
    flow = @flows[use.at]
    if use.sign * flow <= 0.0 or @times[use.at] < before { continue }

    var time = limit
    for other in @exchanges.sides.key_at(use.at).lost(flow) { time = min(time, @limits[other]) }
    @times[use.at] = time
  }
}
