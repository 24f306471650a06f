// Models that take little work, unless the expansion spends it on what can't be in the catalog.
// They set no time limit, so that a test's own limit on steps stops them on any machine.

import assemblies { Limits, expand, parse }
import random

fn numbered(prefix: Str, count: Size) -> List<Text> { List.filled_by(count, n => "{prefix}{n}") }

// The reactants are joined in any tree, by either of their two parts, with the bonds in any order.
// There are millions of ways to choose them, and each makes a product with one part too many.
test "reactants that one rule joins aren't tried if they're too large together" {
  var rng = random.new(u64(each(0..12)))
  (count, variety) = [(Size(3), Size(500)), (4, 100)][rng.below(2)]
  states = numbered("v", variety)
  sites = numbered("s", count).join(", ")
  var text = "part H(core, {sites}, x = {states.join(" | ")}) part T(core, {sites})\n"
  for state in states { text.add("start H(core[1], x={state}), T(core[1])\n") }

  var order = List.filled_by(count, n => n), actions = List<Text>()
  rng.shuffle(edit order)
  for n in 1..count {
    var ends = [order[n], order[rng.below(n)]].map(at => "{["h", "t"][rng.below(2)]}{at}.s{n}")
    rng.shuffle(edit ends)
    actions.push("bind {ends.join(" ")}")
  }

  rng.shuffle(edit actions)
  context = List.filled_by(count, n => "H h{n}, T t{n}")
  text.add("rule join: {context.join(" + ")} -> {actions.join(", ")}")

  catalog = expand(parse(text), Limits { max_parts: 2 * count - 1 })
  expect catalog.reactions.is_empty() and catalog.outcome == :incomplete([:max_parts])
}

// The part and the rules of a binary counter, which makes one new assembly in each round.
fn counter(bits: Size) -> Text {
  sites = numbered("b", bits)
  var text = "part C(dock, {sites.map(site => "{site} = off | on").join(", ")})\n"
  for n, site in sites {
    tests = sites[..n].map(lower => "{lower}=on") + ["{site}=off"]
    actions = sites[..n].map(lower => "set c.{lower} = off") + ["set c.{site} = on"]
    text.add("rule carry{n}: C c({tests.join(", ")}) -> {actions.join(", ")}\n")
  }

  text
}

test "a round doesn't take longer for each one before it" {
  catalog = expand(parse(counter(19) + "start C"), Limits { max_parts: 1 })
  expect catalog.outcome == :complete and catalog.size() == 1 << 19
  expect catalog.derivation(catalog.size() - 1).size == catalog.size() - 1
}

// The counter has a tail, where another rule finds 30 matches in each round, whose linked sizes may
// differ. The rest of what that rule needs is missing, or is a start that's too large to join.
test "matches from earlier rounds cost nothing while they have no new partner" {
  rule = each(
    "T a, T b + Missing -> release a.l, release b.l",
    "Missing m + T a, T b -> release a.l, bind b.up m.up",
    "T a, T b + Big x -> release a.l, bind b.up x.up",
    "T a, T b + C + Missing m -> release a.l, bind b.up m.up",
  )

  tail = List.filled_by(5, n => "T(l[{n}], r[{n + 1}])").join(", ")
  filler = List.filled_by(5, n => "F(l[{n}], r[{n + 1}])").join(", ")
  text = counter(15) + """
    part T(l, r, up) part F(l, r) part Big(r, up) part Missing(up)
    start C(dock[0]), {tail}, T(l[5])
    start Big(r[0]), {filler}, F(l[5])
    rule watch: {rule}
    """

  expect expand(parse(text), Limits { max_parts: 7 }).size() == (1 << 15) + 1
}
