// Takes a step in which some assembly runs out. Stopping its amount at 0 wouldn't do, since its
// products would gain parts that it never had. So the exchanges that use it up run for less time.
//
// Each exchange has one time for both its sides, so each kind of part is conserved whatever the
// times are. The work is in finding times that leave no assembly short.

import ./exchanges { Exchanges }
import ./sums { add_positive, rounding_count }

// No assembly loses more than this many times what it began with. Flows around a cycle could
// otherwise be so large that their rounding swamps the amounts. Even at this turnover, the rounding
// of a Balance is well under one in a billion of what the assembly began with.
const max_turnover = 1e4

// Losses of up to this much can be added together without overflowing.
const max_safe_loss = 1e300

// A remainder is also rounded outside its sums: in each flow times its time, in the subtraction and
// the addition, and in the division that gave a cutoff. This many roundings cover those.
const other_roundings = 8

// Shortages can go around a cycle for ever, so they're followed for only as much work as this many
// passes over all the assemblies, and a little more for the sake of small catalogs.
const max_passes = 3
const extra_work = 1000

type Rationing {
  exchanges: read Exchanges,
  flows: [F64],
  amounts: [F64],
  length: F64,
  // For each assembly, the sum of the flows that use it up, and the time at which they must stop.
  demands: List<F64>,
  cutoffs: List<F64>,
  // How long each exchange runs, which is the earliest cutoff of the assemblies that it uses up.
  times: List<F64>,
}

// What an assembly gains, what remains of it, and how far rounding may have moved that remainder.
data Balance { gained: F64, remainder: F64, rounding: F64 }

fn Balance.is_short(self) -> Bool { @remainder < -@rounding }
fn Balance.has_spare(self) -> Bool { @remainder > @rounding }

// An assembly whose remainder is only rounding has run out, and ends at exactly 0. A NaN from an
// overflow is kept, for the step to report.
fn Balance.new_amount(self) -> F64 {
  // The second test covers the first, since rounding is never negative. The first is there for the
  // proof that no amount is below 0, which then needn't rely on the arithmetic of the sums.
  if @remainder < 0.0 or @remainder <= @rounding { 0.0 } else { @remainder }
}

// Returns the new amounts, given each exchange's flow.
pub fn ration(exchanges: Exchanges, flows: [F64], amounts: [F64], length: F64) -> List<F64> {
  claim result.size == amounts.size and every amount in result { not amount < 0.0 }

  demands = exchanges.uses.map(uses => add_positive(uses, use => [positive(use.flow(flows))])[0])
  cutoffs = List.filled(amounts.size, length)
  times = List.filled(flows.size, length)
  var rationing = Rationing { exchanges, flows, amounts, length, demands, cutoffs, times }

  // The rest have enough for the whole step, even if they gain nothing.
  var at_risk = List<Size>()
  for id, demand in demands {
    if demand * length > amounts[id] { at_risk.push(id) }
  }

  for id in at_risk { rationing.lower_cutoff(id, rationing.latest_cutoff(id)) }
  if not rationing.follow_shortages(at_risk) { rationing.end_shortages(at_risk) }

  // No assembly is short by more than rounding now.
  List.filled_by(amounts.size, id => rationing.balance(id).new_amount())
}

inline fn positive(value: F64) -> F64 {
  if value > 0.0 { value } else { 0.0 }
}

fn Rationing.balance(self, id: Size) -> Balance {
  uses = @exchanges.uses[id]
  [lost, gained] = add_positive(uses, use => {
    moved = use.flow(@flows) * @times[use.at]
    [positive(moved), positive(-moved)]
  })

  rounding = F64(rounding_count(uses.size) + other_roundings) * F64.epsilon() * lost
  Balance { gained, remainder: @amounts[id] - lost + gained, rounding }
}

// Returns the latest cutoff that `max_turnover` allows an assembly that's at risk.
fn Rationing.latest_cutoff(self, id: Size) -> F64 {
  most = max(@amounts[id], min(max_turnover * @amounts[id], max_safe_loss))
  min(@length, most / @demands[id])
}

// Lets each assembly that's short lose just what it has and gains. That may leave its products
// short in turn, or give something back to a reactant that was cut off before it, so it takes
// several passes. They go back and forth, since ids tend to rise along a chain that builds
// assemblies, and fall along one that breaks them. Returns false if it gave up.
fn Rationing.follow_shortages(edit self, take ids: List<Size>) -> Bool {
  budget = max_passes * @exchanges.uses.sum(uses => uses.size) + extra_work
  var work = 0
  while work < budget {
    // Raising a cutoff can cause a new shortage, so that stops while there's time to follow it.
    may_raise = work < budget / 2
    var is_settled = true
    for id in ids {
      work += @exchanges.uses[id].size
      balance = @balance(id)
      if balance.is_short() {
        @lower_cutoff(id, @affordable_cutoff(id, balance.gained))
        is_settled = false
      } else if may_raise and balance.has_spare() and @cutoffs[id] < @latest_cutoff(id) {
        @raise_cutoff(id, min(@affordable_cutoff(id, balance.gained), @latest_cutoff(id)))
        is_settled = false
      }
    }

    if is_settled { return true }
    ids.reverse()
  }

  false
}

// Returns a cutoff at which an assembly loses no more than it has and gains. It loses all of that,
// unless the new cutoff changes which of its exchanges are stopped sooner by other reactants.
fn Rationing.affordable_cutoff(self, id: Size, gained: F64) -> F64 {
  [lost_to_stopped, running_flow] = add_positive(@exchanges.uses[id], use => {
    flow = positive(use.flow(@flows))
    time = @times[use.at]
    if time < @cutoffs[id] { [flow * time, 0.0] } else { [0.0, flow] }
  })

  supply = @amounts[id] + gained
  spare = supply - lost_to_stopped
  max(supply / @demands[id], if spare > 0.0 { spare / running_flow } else { 0.0 })
}

// Lets each assembly that's still short lose just what it began with, and likewise any that was
// counting on it. Nothing can make those short again, so each is visited once.
fn Rationing.end_shortages(edit self, ids: [Size]) {
  // The assemblies that are at risk and haven't been in `pending` yet.
  var is_unqueued = List.filled(@amounts.size, false), pending = List<Size>()
  for id in ids {
    if @balance(id).is_short() { pending.push(id) } else { is_unqueued[id] = true }
  }

  while pending.pop() is some(id) {
    // A time this short has so few digits that rounding it up would take far too much.
    var cutoff = @amounts[id] / @demands[id]
    if cutoff < F64.smallest_normal() { cutoff = cutoff.nextafter(0.0) }

    for use in @exchanges.uses[id] {
      if use.flow(@flows) <= 0.0 or @times[use.at] <= cutoff { continue }
      for product in @exchanges.sides.key_at(use.at).gained(@flows[use.at]) {
        if replace(edit is_unqueued[product], false) { pending.push(product) }
      }
    }

    @lower_cutoff(id, cutoff)
  }
}

// Stops the exchanges that use an assembly up no later than a new cutoff.
fn Rationing.lower_cutoff(edit self, id: Size, cutoff: F64) {
  if cutoff >= @cutoffs[id] { return }

  @cutoffs[id] = cutoff
  for use in @exchanges.uses[id] {
    // An exchange that makes the assembly keeps its time. That's written as a choice of value, and
    // not as a test around the store, since that branch is so hard to predict that it slows a long
    // step.
    time = @times[use.at]
    latest = if use.flow(@flows) > 0.0 { cutoff } else { time }
    @times[use.at] = if latest < time { latest } else { time }
  }
}

// Lets the exchanges that an assembly had stopped run on, as far as their other reactants allow.
fn Rationing.raise_cutoff(edit self, id: Size, cutoff: F64) {
  before = replace(edit @cutoffs[id], cutoff)
  for use in @exchanges.uses[id] {
    if use.flow(@flows) <= 0.0 or @times[use.at] < before { continue }

    var time = cutoff
    for other in @exchanges.sides.key_at(use.at).lost(@flows[use.at]) {
      time = min(time, @cutoffs[other])
    }

    @times[use.at] = time
  }
}
