// Goes from a model's rules to a time course, as README.md shows.

import assemblies

fn main() {
  // 1. Give the rules their rates, and say what to measure.
  model = assemblies.parse("""
    part A(x)
    start A
    rule pair: A a + A b -> bind a.x b.x @ 4
    rule split: A a -> release a.x @ 3
    observe single: A(x[free])
    observe paired: A(x[bound])
    """)

  // 2. Expand them, and work out the constants and the counts once.
  catalog = assemblies.expand(model, assemblies.Limits { max_parts: 2 })
  kinetics = catalog.kinetics()
  observables = catalog.observables()

  // 3. Give each assembly an amount to begin with.
  var amounts = List.filled(catalog.size(), 0.0)
  amounts[catalog.find("A") else panic("A is a start")] = 10.0

  // 4. Take small steps in time, and measure along the way.
  length = 0.0001
  Console.print("time {observables.names().join(" ")}")
  for n in 0..=4000 {
    if n % 1000 == 0 {
      totals = observables.totals(amounts).map(total => total.to_fixed(2))
      Console.print("{(F64(n) * length).to_fixed(1)} {totals.join(" ")}")
    }

    amounts = kinetics.step(amounts, length)
  }
}
