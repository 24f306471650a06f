// A time course of receptor signalling, in steps that are too long for plain Euler.

import assemblies { Catalog }
import ./checks { Census, expect_near }
import ./models { up_to }

const receptors = """
  part EGF(r)
  part R(l, r, a = u | p, b = u | p)
  part Shc(ptb, y = u | p)
  part Grb2(sh2, sh3)
  part Sos(dom)
  start EGF start R start Shc start Grb2 start Sos
  rule ligand: R r(r[free]) + EGF e -> bind r.l e.r @ 1.667e-6
  rule unligand: R r(r[free]) -> release r.l @ 0.06
  rule pair: R x(l[bound]) + R y(l[bound]) -> bind x.r y.r @ 5.556e-6
  rule unpair: R x -> release x.r @ 0.1
  rule mark_a: R x(r[bound], a=u) -> set x.a = p @ 0.5
  rule mark_b: R x(r[bound], b=u) -> set x.b = p @ 0.5
  rule clear_a: R x(a=p[free]) -> set x.a = u @ 4.505
  rule clear_b: R x(b=p[free]) -> set x.b = u @ 4.505
  rule mark_shc: R(r[bound], b[1]), Shc s(ptb[1], y=u) -> set s.y = p @ 3
  rule clear_shc: Shc s(ptb[bound], y=p[free]) -> set s.y = u @ 0.03
  rule clear_free: Shc s(ptb[free], y=p[free]) -> set s.y = u @ 0.005
  rule grb: R x(a=p) + Grb2 g -> bind x.a g.sh2 @ 8.333e-7
  rule ungrb: R x -> release x.a @ 0.05
  rule shc: R x(b=p) + Shc s -> bind x.b s.ptb @ 2.5e-5
  rule unshc: R x -> release x.b @ 0.6
  rule link: Shc s(y=p) + Grb2 g -> bind s.y g.sh2 @ 1.667e-6
  rule unlink: Shc s -> release s.y @ 0.1
  rule sos: Grb2 g + Sos s -> bind g.sh3 s.dom @ 5.556e-6
  rule unsos: Grb2 g -> release g.sh3 @ 0.06
  observe ligands: EGF
  observe receptors: R
  observe shc: Shc
  observe grb2: Grb2
  observe sos: Sos
  observe paired: R(r[bound])
  observe marked_shc: Shc(y=p)
  """

const supplies = [1.2e6, 1.8e5, 2.7e5, 1.5e5, 6e4]

fn starting_amounts(catalog: Catalog) -> List<F64> {
  var amounts = copy supplies[..]
  amounts.grow_to(catalog.size(), 0.0)
  amounts
}

// Returns the amounts after 60 units of time.
fn amounts_after(catalog: Catalog, steps: Size) -> List<F64> {
  kinetics = catalog.kinetics()
  var amounts = starting_amounts(catalog)
  for _ in 0..steps { amounts = kinetics.step(amounts, 60.0 / F64(steps)) }
  amounts
}

test "plain Euler gives no numbers in steps of 0.1" {
  catalog = up_to(20, receptors)
  expect catalog.outcome == :complete and catalog.size() == 356

  kinetics = catalog.kinetics()
  var amounts = starting_amounts(catalog)
  for _ in 0..600 {
    for id, rate in kinetics.rates_of_change(amounts) { amounts[id] += 0.1 * rate }
  }

  expect amounts.any(amount => amount.is_nan())
}

test "steps of 0.1 stay near steps of 0.05" {
  catalog = up_to(20, receptors)
  observables = catalog.observables()
  fine = observables.totals(amounts_after(catalog, 1200))
  for n, total in observables.totals(amounts_after(catalog, 600)) {
    expect (total - fine[n]).abs() <= 0.01 * fine[n]
  }
}

test "a time course keeps every part, however long its steps are" {
  catalog = up_to(20, receptors)
  amounts = amounts_after(catalog, each(600, 120, 30, 3))
  Census(catalog).expect_conserved(starting_amounts(catalog), amounts)
  expect_near(catalog.observables().totals(amounts)[..supplies.size], supplies)
}
