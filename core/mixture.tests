fn at(part: Size, site: Size) -> End { End { part, site } }

fn dimer() -> Mixture {
  var mixture = Mixture()
  mixture.add_part(0, [0, 0])
  mixture.add_part(1, [0, 0])
  mixture.bind(at(0, 1), at(1, 0))
  mixture
}

test "a bond is seen from both ends, and released from either" {
  var mixture = dimer()
  expect mixture.partner(at(0, 1)) == at(1, 0) and mixture.partner(at(1, 0)) == at(0, 1)
  mixture.release(each(at(0, 1), at(1, 0)))
  expect mixture.partner(at(0, 1)) is none and mixture.partner(at(1, 0)) is none
}

test "a change of state keeps the site's bond" {
  var mixture = dimer()
  mixture.set_state(at(0, 1), 2)
  expect mixture.parts[0].sites == [Site {}, Site { state: 2, bond: at(1, 0) }]
}

test "an added mixture's bonds stay among its own parts" {
  var mixture = dimer()
  mixture.add_all(dimer())
  expect mixture.parts.map(part => part.kind) == [0, 1, 0, 1]
  expect mixture.partner(at(0, 1)) == at(1, 0)
  expect mixture.partner(at(2, 1)) == at(3, 0) and mixture.partner(at(3, 0)) == at(2, 1)
}
