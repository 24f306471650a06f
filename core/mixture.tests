import random

fn at(part: Size, site: Size) -> End { End { part, site } }

fn dimer() -> Mixture {
  var mixture = Mixture()
  mixture.add_part(0, [0, 0])
  mixture.add_part(1, [0, 0])
  mixture.bind(at(0, 1), at(1, 0))
  mixture
}

test "a bond is seen from both ends, and released from either" {
  var mixture = dimer()
  expect mixture.partner(at(0, 1)) == at(1, 0) and mixture.partner(at(1, 0)) == at(0, 1)
  mixture.release(each(at(0, 1), at(1, 0)))
  expect mixture.partner(at(0, 1)) is none and mixture.partner(at(1, 0)) is none
}

test "a change of state keeps the site's bond" {
  var mixture = dimer()
  mixture.set_state(at(0, 1), 2)
  expect mixture.parts[0].sites == [Site {}, Site { state: 2, bond: at(1, 0) }]
}

test "an added mixture's bonds stay among its own parts" {
  var mixture = dimer()
  mixture.add_all(dimer())
  expect mixture.parts.map(part => part.kind) == [0, 1, 0, 1]
  expect mixture.partner(at(0, 1)) == at(1, 0)
  expect mixture.partner(at(2, 1)) == at(3, 0) and mixture.partner(at(3, 0)) == at(2, 1)
}

// Joins a part for each color, from site 1 of each to site 0 of the next.
fn chain(colors: [Size]) -> Mixture {
  var mixture = Mixture()
  for color in colors { mixture.add_part(0, [0, 0, color]) }
  for part in 1..colors.size { mixture.bind(at(part - 1, 1), at(part, 0)) }
  mixture
}

fn ring(colors: [Size]) -> Mixture {
  var mixture = chain(colors)
  mixture.bind(at(colors.size - 1, 1), at(0, 0))
  mixture
}

test "an empty mixture has no assemblies" { expect Mixture().split().is_empty() }

test "a cut chain falls in two, but a cut ring stays whole" {
  var open = chain([0, 1, 2]), closed = ring([0, 1, 2])
  open.release(at(0, 1))
  closed.release(at(0, 1))
  expect open.split() == [chain([0]), chain([1, 2])]
  expect closed.split() == [chain([1, 2, 0])]
}

test "a ring is the same from any of its parts, but not in reverse" {
  expect ring([0, 1, 2]).split() == ring([2, 0, 1]).split()
  expect ring([0, 0, 1, 0, 1]).split() == ring([0, 1, 0, 0, 1]).split()
  expect ring([0, 1, 2]).split() != ring([2, 1, 0]).split()
}

// Every part of these looks the same up close, so only the whole view can tell them apart.
test "rings that differ only in where their cross-links land are distinct" {
  var opposite = ring([0, 0, 0, 0]), adjacent = ring([0, 0, 0, 0]), turned = ring([0, 0, 0, 0])
  for part in 0..2 {
    opposite.bind(at(part, 2), at(part + 2, 2))
    adjacent.bind(at(2 * part, 2), at(2 * part + 1, 2))
    turned.bind(at(2 * part + 1, 2), at((2 * part + 2) % 4, 2))
  }

  expect opposite.split() != adjacent.split()
  expect turned.split() == adjacent.split()
}

// Builds a mixture of like parts with three sites each. `places` says where each part goes.
fn wired(bonds: [(End, End)], places: [Size]) -> Mixture {
  var mixture = Mixture()
  for _ in places { mixture.add_part(0, [0, 0, 0]) }
  for (a, b) in bonds {
    mixture.bind(at(places[a.part], a.site), at(places[b.part], b.site))
  }

  mixture
}

test "renumbering a mixture doesn't change its assemblies" (seed: u64) {
  var rng = random.new(seed)
  for size in 1..=12 {
    places = List<Size>.filled_by(size, part => part)
    var shuffled = copy places, ends = List.filled_by(3 * size, n => at(n / 3, n % 3))
    rng.shuffle(edit shuffled)
    rng.shuffle(edit ends)

    // With nearly every site bound, few parts can be told apart up close.
    bond_count = max(ends.size / 2 - rng.below(3), 0)
    bonds = List.filled_by(bond_count, n => (ends[2 * n], ends[2 * n + 1]))
    before = wired(bonds, places).split()
    after = wired(bonds, shuffled).split()
    expect before.sum(assembly => assembly.parts.size) == size
    expect before.size == after.size
    expect before.all(a => before.count(b => b == a) == after.count(b => b == a))
  }
}

// A short unit is repeated, perhaps with a side group on each part. The chain has a cap at each
// end, or is closed into a ring by one odd part. Those differ from the rest in kind or in state,
// and may come before or after them in order. Comparing the like parts' views would take minutes.
test "a long assembly with an odd part is quick to number, however its parts are declared" {
  var rng = random.new(u64(each(0..16)))
  var looks = List.filled_by(6, n => (Size(n / 2), Size(n % 2))), mixture = Mixture()
  rng.shuffle(edit looks)
  (period, is_ring, has_sides) = (1 + rng.below(3), rng.below(2) == 0, rng.below(2) == 0)
  length = Size(50_000)
  for part in 0..length {
    is_odd = part == 0 or (part == length - 1 and not is_ring)
    (kind, state) = looks[if is_odd { 3 } else { part % period }]
    mixture.add_part(kind, [0, 0, state])
    if part > 0 { mixture.bind(at(part - 1, 1), at(part, 0)) }
  }

  if is_ring { mixture.bind(at(length - 1, 1), at(0, 0)) }
  for part in 0..if has_sides { length } else { 0 } {
    mixture.add_part(looks[4].0, [0, 0, looks[4].1])
    mixture.bind(at(part, 2), at(length + part, 2))
  }

  assemblies = mixture.split()
  expect assemblies.map(assembly => assembly.parts.size) == [mixture.parts.size]
  expect assemblies[0].split() == assemblies
}
