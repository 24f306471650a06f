test "a model has parts, starts and rules, laid out freely" {
  model = parse("""
    # Beads that an enzyme paints.
    part Bead(left, right, color = red | blue)
    part Enzyme
    start Enzyme
    start Bead(right[1]),
      Bead(left[1], color=blue)
    rule paint: Enzyme + Bead a(right[1]), Bead b(left[1], color=blue)
      -> set a.color = blue, release b.left
    """)

  expect model.kinds.map(kind => kind.name) == ["Bead", "Enzyme"]
  expect model.starts.map(start => start.parts.size) == [1, 2]
  expect model.rules.map(each => each.name) == ["paint"]
  expect model.rules[0].reactants.map(each => each.parts.map(part => part.is_acted_on))
    == [[false], [true, true]]
}

test "a rule may end with a rate, which is 1 otherwise" {
  model = parse("""
    part B(l, r)
    rule cut: B a -> release a.r@2.5e-1# A comment
    rule join: B a + B b -> bind a.r b.l
    rule curl: B a -> bind a.r a.l @
      0 start B
    """)

  expect model.rates == Map.of_pairs([("cut", 0.25), ("join", 1.0), ("curl", 0.0)])
}

test "an empty model is allowed" { expect parse(" # Nothing yet\n").rules.is_empty() }

fn refusal(line: Str) -> Text {
  _ = parse("part B(l, r, c = red | blue)\nrule cut: B a -> release a.r\n{line}") catch e {
    return "{e.line}:{e.column}: {e.message}"
  }

  "accepted"
}

const not_a_rate = "expected a rate of 0 or more, such as 2, 0.5 or 2.5e-1"

test refusal {
  "parts C"                                       => "3:1: expected part, start, rule or observe"
  "start B + B"                                   => "3:9: expected part, start, rule or observe"
  "start C part C"                                => "3:7: no part called C has been declared"
  "rule cut: B a -> release a.l"                  => "3:6: there's already a rule called cut"
  "rule x: B a ->"                                => "3:15: expected bind, release or set"
  "rule x: B a + B a -> release a.l"              => "3:17: two parts are labeled a"
  "rule x: B a -> release b.l"                    => "3:24: no part of this rule is labeled b"
  "rule x: B a -> release a.up"                   => "3:26: B has no site called up"
  "rule x: B a -> set a.l = red"                  => "3:26: l has no state called red"
  "rule x: B a(l[free]) -> release a.l"           => "3:25: this site is already free"
  "rule x: B a(r[1]) + B(l[1]) -> release a.r"    => "3:15: bond 1 must have two ends in the same assembly"
  "rule x: B a -> release a.l @"                  => "3:29: {not_a_rate}"
  "rule x: B a -> release a.l @\nstart B"         => "4:1: {not_a_rate}"
  "rule x: B a -> release a.l @ -1"               => "3:30: {not_a_rate}"
  "rule x: B a -> release a.l @ fast"             => "3:30: {not_a_rate}"
  "rule x: B a -> release a.l @ 1e999"            => "3:30: this rate is too large"
  "rule x: B a -> release a.l @ 1 @ 2"            => "3:32: expected part, start, rule or observe"
  "observe x: B observe x: B"                     => "3:22: there's already an observable called x"
  "observe x: B + B"                              => "3:14: expected part, start, rule or observe"
  "observe x: B a"                                => "3:14: expected part, start, rule or observe"
  "observe x: B(r[1])"                            => "3:16: bond 1 must have two ends in the same assembly"
  "observe x:"                                    => "3:11: expected a part"
  "observe: B"                                    => "3:8: expected a name for the observable"
  "observe cut: B observe x: B(l[bound]) start B" => "accepted"
  "part observe(x) rule observe: observe observe -> release observe.x" => "accepted"
}
