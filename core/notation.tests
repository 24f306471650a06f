fn kind(text: Str, earlier: [Kind] = []) -> Kind {
  read_text(text, (edit input) => read_kind(edit input, earlier))
}

fn rewritten(text: Str) -> Text {
  kinds = [kind("Bead(left, right, color = red | blue)"), kind("Cap(plug)")]
  write_assembly(read_text(text, (edit input) => read_assembly(edit input, kinds)), kinds)
}

test "a kind has named sites, which may have states" {
  expect kind("Dust") == Kind { name: "Dust", sites: [] } and kind("Dust()") == kind("Dust")
  expect kind("Lamp(cord, bulb = off | on)").sites
    == [SiteKind { name: "cord", states: [] }, SiteKind { name: "bulb", states: ["off", "on"] }]
}

fn kind_refusal(text: Str) -> Text {
  _ = kind(text, [kind("Cap")]) catch e { return "{e.column}: {e.message}" }
  "accepted"
}

test kind_refusal {
  "Cap(plug)"      => "1: there's already a part called Cap"
  "A(x, y, x)"     => "9: x is listed twice"
  "A(x = on | on)" => "12: on is listed twice"
  "A(x =)"         => "6: expected a state"
  "A(x,)"          => "5: expected a site"
}

test rewritten {
  "Cap"                                  => "Cap"
  "Bead(left[free])  # A comment"        => "Bead(color=red)"
  "Bead(right[x], left[x])"              => "Bead(left[1], right[1], color=red)"
  "Cap(plug[7]), Bead(color = blue [7])" => "Bead(color=blue[1]), Cap(plug[1])"
}

test "a chain is written from its end, however it was given" {
  text = rewritten("Bead(left[a], right[b]), Bead(left[b]), Bead(right[a], color=blue)")
  expect text
    == "Bead(right[1], color=blue), Bead(left[1], right[2], color=red), Bead(left[2], color=red)"
  expect rewritten(text) == text
}

fn assembly_refusal(text: Str) -> Text {
  _ = rewritten(text) catch e { return "{e.column}: {e.message}" }
  "accepted"
}

test assembly_refusal {
  ""                                      => "1: expected a part"
  "Bean"                                  => "1: no part called Bean has been declared"
  "Cap(left[1])"                          => "5: Cap has no site called left"
  "Bead(color=green)"                     => "12: color has no state called green"
  "Bead(left)"                            => "6: give left a state, or a bond such as left[free]"
  "Bead(left[1], left[1])"                => "15: left is listed twice"
  "Bead(left[1])"                         => "11: bond 1 must have two ends in the same assembly"
  "Bead(left[1], right[1]), Cap(plug[1])" => "11: bond 1 must have two ends in the same assembly"
  "Bead(left[bound])"                     => "1: an assembly needs a label on each bond, not [bound]"
  "Bead, Cap"                             => "1: these parts aren't all connected"
}

fn rate(text: Str) -> F64 { read_text(text, read_rate) }

test "a rate is digits, with an optional fraction and exponent" {
  expect rate("2") == 2.0 and rate("007") == 7.0 and rate("0.5") == 0.5
  expect rate("2.5e-1") == 0.25 and rate("3E+2") == 300.0 and rate("1e308") == 1e308
  expect rate("1e-999") == 0.0 and rate("0e99999999999999999999") == 0.0
}

test "a malformed rate is refused where it begins" {
  text = each(
    "",
    "-0",
    "+2",
    ".5",
    "2.",
    "2.e1",
    "1e",
    "1e+-2",
    "1e2.5",
    "1.5.2",
    "2x",
    "1_000",
    "inf",
    "nan",
  )
  expect rate(" {text}") fails scan.ParseError { column: 2, .. }
}

test "a rate that's too large to hold is refused" {
  text = each("1.8e308", "1e99999999999999999999", "9".repeat(400))
  expect rate(text) fails scan.ParseError { message: "this rate is too large", .. }
}
