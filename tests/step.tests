import assemblies { Limits, StepError, WrongAmountCount, expand, parse }
import random
import ./checks { Census, expect_near }
import ./models { beads, dimers, moves, up_to }

const marking = """
  part E
  part S(y = u | p)
  start E
  start S
  rule mark: E + S s(y=u) -> set s.y = p @ 0.25
  """

test "a step adds its length times each rate of change" {
  expect up_to(3, beads).kinetics().step([4.0, 2.0, 6.0, 1.0, 1.0], 0.0625)
    == [1.0, 4.1875, 6.125, 0.6875, 0.625]

  kinetics = up_to(2, dimers).kinetics()
  expect kinetics.step([10.0, 5.0], 0.015625) == [4.21875, 7.890625]
  expect kinetics.step([0.0, 0.0], 100.0) == [0.0, 0.0]
}

test "a step of 0 gives the same amounts back, whatever their rates of change" {
  kinetics = up_to(2, dimers).kinetics()
  expect kinetics.step([10.0, 5.0], each(0.0, -0.0)) == [10.0, 5.0]
  expect kinetics.step([1e200, -0.0], 0.0) == [1e200, 0.0]
}

test "many short steps follow the exact solution" {
  kinetics = up_to(2, dimers).kinetics()
  var amounts: List<F64> = [10.0, 0.0]
  for n in 1..=4000 {
    amounts = kinetics.step(amounts, 0.0001)
    if n == 1000 { expect amounts[0].to_fixed(2) == "2.76" }
  }

  expect amounts[0].to_fixed(2) == "2.39"
}

test "an assembly runs out, and its product gains no more than it had" {
  kinetics = up_to(1, marking).kinetics()
  expect kinetics.step([2.0, 6.0, 1.0], 1.0) == [2.0, 3.0, 4.0]
  expect kinetics.step([2.0, 6.0, 1.0], 2.0) == [2.0, 0.0, 7.0]
  expect kinetics.step([2.0, 6.0, 1.0], each(2.5, 4.0, 1e9, 1e308)) == [2.0, 0.0, 7.0]
  expect up_to(2, dimers).kinetics().step([10.0, 0.0], 1.0) == [0.0, 5.0]
}

test "an assembly that runs out stops at 0, though a reverse reaction makes it" {
  kinetics = up_to(2, dimers).kinetics()
  length = each(0.125, 1.0, 100.0, 1e20, 1e308)
  expect_near(kinetics.step([10.0, 5.0], length), [0.0, 10.0])
  expect_near(kinetics.step([1.0, 5.0], 4.0 + length / 2.0), [11.0, 0.0])
}

test "a fast equilibrium is left alone when something else runs out" {
  kinetics = moves(4, [(0, 1, 1e9), (1, 0, 2e9), (2, 3, 1.0)])
  expect_near(kinetics.step([2.0, 1.0, 3.0, 0.0], 4.0), [2.0, 1.0, 0.0, 3.0])
}

test "a slow leak from a fast equilibrium is taken from it, in any order of the rules" {
  var rules: List<(Int, Int, F64)> = [(0, 1, 1e9), (1, 0, 1e9)]
  if each(false, true) { rules.reverse() }
  rules.insert(each(0..3), (1, 2, 1e-9))
  kinetics = moves(3, rules)
  expect_near(kinetics.step([1.0, 1.0, 0.0], 1e8), [1.0, 0.9, 0.1])
  expect_near(kinetics.step([1.0, 1.0, 0.0], 1e12), [1.0, 0.0, 1.0])
}

test "a step of any length from an equilibrium keeps every bead" {
  catalog = up_to(3, beads)
  (kinetics, census) = (catalog.kinetics(), Census(catalog))
  ten_beads: List<F64> = [10.0, 0.0, 0.0, 0.0, 0.0]
  var amounts = ten_beads
  for _ in 0..200_000 { amounts = kinetics.step(amounts, 0.001) }
  for power in 0..=300 {
    census.expect_conserved(ten_beads, kinetics.step(amounts, 10.0.powi(power)))
  }
}

test "an assembly that runs out passes on what it gains, and its supplier is left alone" {
  kinetics = moves(3, [(0, 1, 0.25), (1, 2, 10.0)])
  expect_near(kinetics.step([8.0, 1.0, 0.0], 1.0), [6.0, 0.0, 3.0])
}

test "an assembly that gains enough may lose more than it began with" {
  kinetics = moves(5, [(0, 1, 0.5), (1, 2, 3.0), (3, 4, 2.0)])
  expect_near(kinetics.step([8.0, 1.0, 0.0, 1.0, 0.0], 1.0), [4.0, 2.0, 3.0, 0.0, 1.0])
}

test "an assembly runs out if it counted on a supplier that has" {
  kinetics = moves(3, [(0, 1, 10.0), (1, 2, 5.0)])
  expect_near(kinetics.step([1.0, 1.0, 0.0], 1.0), [0.0, 0.0, 2.0])
}

test "reactions share an assembly that runs out in proportion to their flows" {
  kinetics = moves(3, [(0, 1, 1.0), (0, 2, 3.0)])
  expect_near(kinetics.step([8.0, 0.0, 0.0], each(0.5, 1e9, 1e308)), [0.0, 2.0, 6.0])
}

// The amounts are of A, B, A's other state and the pair, whichever of A and B has the first id.
fn step_with_pairing(decay: F64, amounts: [F64], length: F64) -> List<F64> {
  catalog = up_to(2, """
    part A(x, y = u | p) part B(x)
    {each("start A start B", "start B start A")}
    rule pair: A a(y=u) + B b -> bind a.x b.x
    rule decay: A a(x[free]) -> set a.y = p @ {decay}
    """)

  ids = ["A", "B", "A(y=p)", "A(x[1]), B(x[1])"].map(
    text => catalog.find(text) else panic("{text}")
  )
  var given = List.filled(catalog.size(), 0.0)
  for n, id in ids { given[id] = amounts[n] }
  next = catalog.kinetics().step(given, length)
  ids.map(id => next[id])
}

test "a reaction stops with its scarcest reactant, and the other keeps the rest" {
  expect_near(step_with_pairing(0.0, [2.0, 1.0, 0.0, 0.0], 10.0), [1.0, 0.0, 0.0, 1.0])
  expect_near(step_with_pairing(0.0, [1.0, 2.0, 0.0, 0.0], 10.0), [0.0, 1.0, 0.0, 1.0])
  expect_near(step_with_pairing(0.0, [0.3, 0.3, 0.0, 0.0], 10.0), [0.0, 0.0, 0.0, 0.3])
}

test "what a stopped reaction doesn't take is left for the others, whatever the ids" {
  expect_near(step_with_pairing(1.0, [10.0, 1.0, 0.0, 0.0], 10.0), [0.0, 0.0, 9.0, 1.0])
  expect_near(step_with_pairing(1.0, [10.0, 1.0, 0.0, 0.0], 0.75), [1.5, 0.0, 7.5, 1.0])
}

test "a long chain runs out all the way along, whichever way its ids run" {
  ids = List.filled_by(300, id => Int(id))
  order = if each(false, true) { ids.reversed() } else { ids }
  kinetics = moves(300, List.filled_by(299, n => (order[n], order[n + 1], 1000.0 + F64(n))))
  expected = ids.map(id => if id == order[299] { 300.0 } else { 0.0 })
  expect_near(kinetics.step([1.0; 300], 1.0), expected)
}

test "a cycle that leaks is emptied" {
  kinetics = moves(4, [(0, 1, 10.0), (1, 2, 10.0), (2, 0, 10.0), (2, 3, 10.0)])
  expect_near(kinetics.step([1.0, 1.0, 1.0, 0.0], 1.0), [0.0, 0.0, 0.0, 3.0])
}

test "a cycle whose shortages take too long to follow loses just what it began with" {
  kinetics = moves(4, [(0, 1, 999.0), (1, 2, 999.0), (2, 0, 999.0), (2, 3, 1.0)])
  expect_near(kinetics.step([1.0, 1.0, 1.0, 0.0], 5.0), [0.999, 1.0, 1.0, 0.001])
}

test "giving up on a cycle leaves the assemblies that don't rely on it alone" {
  cycle = [(0, 1, 999.0), (1, 2, 999.0), (2, 0, 999.0), (2, 3, 1.0)]
  kinetics = moves(8, cycle + [(3, 4, 2.0), (5, 6, 0.1), (6, 7, 2.0)])
  expect_near(kinetics.step([1.0, 1.0, 1.0, 0.001, 0.0, 8.0, 1.0, 0.0], 5.0), [
    0.999, 1.0, 1.0, 0.001, 0.001, 4.0, 0.0, 5.0,
  ])
}

test "an assembly passes on at most 10,000 times what it began with" {
  kinetics = moves(3, [(0, 1, 0.5), (1, 2, 1e9)])
  expect_near(kinetics.step([1e5, 1.0, 0.0], 1.0), [5e4, 40_001.0, 1e4])
}

test "a cycle's huge flows don't round its amounts away" {
  kinetics = moves(4, [(0, 1, 1.0), (1, 2, 1.0), (2, 0, 1.0), (3, 0, 1.0)])
  expect_near(kinetics.step([1.0; 4], each(2.0, 1e20, 1e308)), [2.0, 1.0, 1.0, 0.0])
}

test "a step in an incomplete catalog uses just the reactions that it lists" {
  expect up_to(1, dimers).kinetics().step([10.0], 5.0) == [10.0]
  expect up_to(0, "").kinetics().step([], 5.0).is_empty()

  unsplit = expand(parse(dimers), Limits { max_parts: 2, max_rounds: 1 })
  expect unsplit.kinetics().step([10.0, 5.0], 0.015625) == [3.75, 8.125]
}

test "a step refuses the wrong number of amounts" {
  kinetics = up_to(2, dimers).kinetics()
  length = each(0.0, 1.0, -1.0)
  expect kinetics.step([1.0], length) fails WrongAmountCount { expected: 2, given: 1 }
  expect kinetics.step([-1.0; 3], length) fails WrongAmountCount { expected: 2, given: 3 }
}

test "a step refuses an amount or a length that's negative or not finite" {
  kinetics = up_to(2, dimers).kinetics()
  bad = each(-1.0, -0.5, -5e-324, F64.infinity(), -F64.infinity(), 0.0 / 0.0)
  expect kinetics.step([bad, 5.0], 1.0) fails StepError.bad_amount(0)
  expect kinetics.step([5.0, bad], 0.0) fails StepError.bad_amount(1)
  expect kinetics.step([10.0, 5.0], bad) fails StepError.bad_length
}

test "a step fails if a rate of change or a new amount is too large to hold" {
  expect up_to(2, dimers).kinetics().step([1e200, 0.0], 1.0) fails StepError.too_large(0)

  // The rates of change are finite here, and the longer step uses up S(y=u).
  kinetics = up_to(1, marking).kinetics()
  expect kinetics.step([2.0, 1e308, 1.5e308], each(1.0, 8.0)) fails StepError.too_large(2)
  expect kinetics.step([2.0, 1e308, 0.0], 1e10) == [2.0, 0.0, 1e308]
}

test "a step's failures say what's wrong" {
  expect "{StepError.bad_amount(3)}" == "the amount of assembly 3 is negative or not finite"
  expect "{StepError.bad_length}" == "the step's length is negative or not finite"
  expect "{StepError.too_large(3)}"
    == "the rate of change or the new amount of assembly 3 is too large to hold"
}

// With no cycle, each assembly can be worked out after all those that it's made from.
test "assemblies run out as they do when each is taken in turn" (seed: u64) {
  var rng = random.new(seed)
  var order = List.filled_by(2 + rng.below(7), id => Int(id)), list = List<(Int, Int, F64)>()
  rng.shuffle(edit order)
  for n, from in order {
    for to in order[n + 1..] {
      if rng.below(2) == 0 { list.push((from, to, 10.0 * rng.float())) }
    }
  }

  amounts = order.map(_ => F64(rng.below(10)))
  length = 2.0 * rng.float()
  var expected = copy amounts
  for id in order {
    wanted =
      list.filter(move => move.0 == id).map(((_, to, rate)) => (to, length * rate * amounts[id]))
    var total = 0.0
    for (_, amount) in wanted { total += amount }
    share = if total > expected[id] { expected[id] / total } else { 1.0 }
    for (to, amount) in wanted { expected[to] += share * amount }
    expected[id] = max(expected[id] - total, 0.0)
  }

  expect_near(moves(order.size, list).step(amounts, length), expected)
}

test "a step of any size conserves the parts, or has something that's too large" (seed: u64) {
  catalog = up_to(3, beads)
  (kinetics, census) = (catalog.kinetics(), Census(catalog))
  var rng = random.new(seed)
  for _ in 0..50 {
    amounts = List.filled_by(5, _ => 10.0.pow([0.0, -320.0, 305.0][rng.below(3)] * rng.float()))
    length = 10.0.pow(628.0 * rng.float() - 320.0)
    if not kinetics.rates_of_change(amounts).all(rate => rate.is_finite()) {
      expect kinetics.step(amounts, length) fails StepError.too_large(_)
      continue
    }

    census.expect_conserved(amounts, kinetics.step(amounts, length))
  }
}

// Each of eight sites goes around a cycle of its own. The step gives up on these shortages.
test "a step that's only a little too long for a large catalog keeps its parts" {
  sites = List.filled_by(8, n => "s{n}")
  var text = "part P({sites.map(site => "{site} = a | b | c").join(", ")}) start P\n"
  for site in sites {
    for (from, to, rate) in [("a", "b", 1), ("b", "c", 3), ("c", "a", 10)] {
      text.add("rule {site}{from}: P p({site}={from}) -> set p.{site} = {to} @ {rate}\n")
    }
  }

  catalog = up_to(1, text)
  kinetics = catalog.kinetics()
  amounts = List.filled(6561, 1.0)
  rates = kinetics.rates_of_change(amounts)
  expect kinetics.step(amounts, 0.017) == rates.map(rate => 1.0 + 0.017 * rate)
  expect rates.any(rate => 1.0 + 0.03 * rate < 0.0)
  Census(catalog).expect_conserved(amounts, kinetics.step(amounts, 0.03))
}

test "a trace that runs out holds an unrelated assembly to 10,000 times what it began with" {
  kinetics = moves(5, [(0, 1, 0.5), (1, 2, 20_000.0), (3, 4, 2.0)])
  expect kinetics.step([1e5, 1.0, 0.0, 0.0, 0.0], 1.0) == [5e4, 30_001.0, 2e4, 0.0, 0.0]
  expect kinetics.step([1e5, 1.0, 0.0, 1e-9, 0.0], 1.0) == [5e4, 40_001.0, 1e4, 0.0, 1e-9]
}

test "an infinite constant fails any step that's valid and longer than 0" {
  catalog = up_to(2, """
    part B(l, r)
    start B(l[1], r[2]), B(l[2], r[1])
    rule cut: B a -> release a.r @ 1e308
    """)

  kinetics = catalog.kinetics()
  expect catalog.size() == 3 and kinetics.constants == [F64.infinity(), 1e308]
  expect kinetics.step([0.0, 0.0, 0.0], 1.0) fails StepError.too_large(0)
  expect kinetics.step([1.0, 2.0, 3.0], 0.0) == [1.0, 2.0, 3.0]
  expect kinetics.step([1.0, 2.0, 3.0], -1.0) fails StepError.bad_length
  expect kinetics.step([1.0, -2.0, -3.0], -1.0) fails StepError.bad_amount(1)
}

test "a flow that overflows before it's multiplied by an amount of 0 is too large" {
  catalog = up_to(2, "part A(x) part B(x) start A start B rule r: A a + B b -> bind a.x b.x @ 1e9")
  expect catalog.kinetics().step([1e300, 0.0, 0.0], 1.0) fails StepError.too_large(0)
  expect catalog.kinetics().step([0.0, 1e300, 0.0], 1.0) == [0.0, 1e300, 0.0]
}
