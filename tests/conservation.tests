// Steps from amounts whose flows nearly cancel. Any rounding of the flows is then far larger than
// the real change, and a long step multiplies it.

import assemblies { Catalog }
import random { Rng }
import ./checks { Census, expect_near }
import ./models { catalog_of_moves, moves, up_to }

fn expect_steps_conserve(catalog: Catalog, amounts: [F64], lengths: [F64]) {
  (kinetics, census) = (catalog.kinetics(), Census(catalog))
  for length in lengths {
    census.expect_conserved(amounts, kinetics.step(amounts, length))
  }
}

fn any_size(edit rng: Rng, most_digits: F64) -> F64 {
  10.0.pow(most_digits * (2.0 * rng.float() - 1.0))
}

// The amounts are powers of two, so each cycle has the very same flow all the way around.
test "cycles that balance change nothing, whatever their speeds and their order" (seed: u64) {
  var rng = random.new(seed)
  amounts = List.filled_by(2 + rng.below(5), _ => 1.0.ldexp(rng.below(20) - 10))
  digits = [3.0, 20.0, 150.0][rng.below(3)]
  var ids = List.filled_by(amounts.size, id => Int(id)), rules = List<(Int, Int, F64)>()
  rng.shuffle(edit ids)
  leak = (ids[0], ids[1], any_size(edit rng, digits))

  are_pairs = rng.below(2) == 0
  for _ in 0..1 + rng.below(8) {
    rng.shuffle(edit ids)
    cycle = ids[..if are_pairs { 2 } else { 2 + rng.below(ids.size - 1) }]
    flow = any_size(edit rng, digits)
    for n, from in cycle {
      rules.push((from, cycle[(n + 1) % cycle.size], flow / amounts[from]))
    }
  }

  rules.push(leak)
  rng.shuffle(edit rules)
  catalog = catalog_of_moves(amounts.size, rules)
  (kinetics, census) = (catalog.kinetics(), Census(catalog))
  alone = moves(amounts.size, [leak])
  for power in -150..=300 {
    length = 10.0.powi(power)
    next = kinetics.step(amounts, length)
    census.expect_conserved(amounts, next)

    // Once something runs out, a longer cycle is cut short too.
    if are_pairs or length * leak.2 < 0.9 { expect_near(next, alone.step(amounts, length)) }
  }
}

test "a step of any length conserves the parts, all the way to an equilibrium" (seed: u64) {
  var rng = random.new(seed)
  var rules = [
    "join: A a + A b -> bind a.r b.l",
    "close: A a, A b -> bind a.r b.l",
    "cut: A a -> release a.r",
    "cap: A a + B b -> bind a.l b.r",
    "uncap: B b -> release b.r",
  ].map(rule => "rule {rule} @ {0.5 + 2.0 * rng.float()}")

  rng.shuffle(edit rules)
  catalog = up_to(2 + rng.below(3), "part A(l, r) part B(r) start A start B {rules.join(" ")}")
  kinetics = catalog.kinetics()
  var amounts = List.filled_by(catalog.size(), _ => rng.float())
  for _ in 0..5 {
    for _ in 0..500 { amounts = kinetics.step(amounts, 0.02) }
    expect_steps_conserve(catalog, amounts, List.filled_by(20, n => 10.0.powi(n)) + [1e300])
  }
}

// The carrier goes around a cycle 9,000 times in the step, by way of any of 8,000 loads. A leak
// takes nearly all of it, or a little more than all, while the fuse runs out.
test "an assembly with thousands of reactions isn't rounded away when something runs out" {
  states = List.filled_by(20, n => "v{n}")
  sites = ["a", "b", "c"].map(site => "{site} = {states.join(" | ")}")
  loads = List.filled_by(8000, n => "start Load(a=v{n % 20}, b=v{n / 20 % 20}, c=v{n / 400})")
  catalog = up_to(2, """
    part Carrier(x, phase = ready | spent | lost) part Fuse(x = whole | blown)
    part Load(x, {sites.join(", ")})
    start Carrier start Carrier(phase=spent) start Fuse {loads.join(" ")}
    rule lift: Carrier c(phase=ready) + Load l -> bind c.x l.x @ 9000
    rule drop: Carrier c -> release c.x, set c.phase = spent @ 9000
    rule reset: Carrier c(phase=spent) -> set c.phase = ready @ 9000
    rule leak: Carrier c(x[free], phase=ready) -> set c.phase = lost
    rule blow: Fuse f -> set f.x = blown @ 2
    """)

  amounts = List.filled_by(catalog.size(), id => if id < 3 { 1.0 } else { 1.0 / 8000.0 })
  lengths = List.filled_by(6, n => 10.0.powi(-5 - n)).flat_map(gap => [1.0 - gap, 1.0 + gap])
  expect_steps_conserve(catalog, amounts, lengths)
}

// The time in which A runs out is below 1e-308, where a float has few digits.
test "a reactant that runs out at once gives no more than it had" {
  catalog =
    up_to(2, "part A(x) part B(x) start A start B rule r: A a + B b -> bind a.x b.x @ 1e300")
  expect_steps_conserve(catalog, [1e-30, 10.0.powi(each(8..26)), 0.0], [1e-9, 1.0, 1e300])
}
