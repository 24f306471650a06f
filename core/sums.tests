import random

fn sums_of(count: Size, terms: [(Size, F64)]) -> List<F64> {
  add_up(count, add => {
    for (at, term) in terms { add(at, term) }
  })
}

test "each sum is near the exact one, however its terms cancel" (seed: u64) {
  var rng = random.new(seed), terms = List<(Size, F64)>()
  digits = [1.0, 20.0, 300.0][rng.below(3)]
  for _ in 0..rng.below(60) {
    at = rng.below(4)
    term = (rng.float() - 0.5) * 10.0.pow(digits * (2.0 * rng.float() - 1.0))
    terms.push((at, term))
    if rng.below(8) > 0 { terms.push((at, -term)) }
  }

  rng.shuffle(edit terms)
  for at, value in sums_of(4, terms) {
    exact = math.exact_sum(terms.filter(each => each.0 == at).map(each => each.1))
    expect value.is_near(exact, 2e-11 * exact.abs())
  }
}

fn total(terms: [F64]) -> F64 { sums_of(1, terms.map(term => (Size(0), term)))[0] }

test "a sum that isn't finite is the plain one" {
  expect total([1e-40, 1.0, 1e40, F64.infinity()]) == F64.infinity()
  expect total([1e-40, 1.0, -1e308, -1e308]) == -F64.infinity()
  expect total([F64.infinity(), -F64.infinity()]).is_nan() and total([F64.nan(), 1.0]).is_nan()
}

test "rounding doesn't build up over many terms" {
  var sum = Sum()
  for _ in 0..100_000 { sum.add(0.1) }
  expect sum.value() == 10_000.0
}

test "a positive sum is off by no more than its roundings, however many terms it has" {
  terms = List.filled(each(Size(0), 1, 64, 65, 100_000), 0.1)
  [tenths, count] = add_positive(terms, term => [term, 1.0])
  exact = math.exact_sum(terms)
  expect tenths.is_near(exact, F64(rounding_count(terms.size)) * F64.epsilon() * exact)
  expect count == F64(terms.size)
}
