// Models that take little work, unless it's spent on what can't be in the catalog.
// They set no time limit, so that a test's own limit on steps stops them on any machine.

import assemblies { Limits, expand, parse }
import random
import ./models { chain, ring }

fn numbered(prefix: Str, count: Size) -> List<Text> { List.filled_by(count, n => "{prefix}{n}") }

// The reactants are joined in any tree, by either of their two parts, with the bonds in any order.
// There are millions of ways to choose them, and each makes a product with one part too many.
test "reactants that one rule joins aren't tried if they're too large together" {
  var rng = random.new(u64(each(0..12)))
  (count, variety) = [(Size(3), Size(500)), (4, 100)][rng.below(2)]
  states = numbered("v", variety)
  sites = numbered("s", count).join(", ")
  var text = "part H(core, {sites}, x = {states.join(" | ")}) part T(core, {sites})\n"
  for state in states { text.add("start H(core[1], x={state}), T(core[1])\n") }

  var order = List.filled_by(count, n => n), actions = List<Text>()
  rng.shuffle(edit order)
  for n in 1..count {
    var ends = [order[n], order[rng.below(n)]].map(at => "{["h", "t"][rng.below(2)]}{at}.s{n}")
    rng.shuffle(edit ends)
    actions.push("bind {ends.join(" ")}")
  }

  rng.shuffle(edit actions)
  context = List.filled_by(count, n => "H h{n}, T t{n}")
  text.add("rule join: {context.join(" + ")} -> {actions.join(", ")}")

  catalog = expand(parse(text), Limits { max_parts: 2 * count - 1 })
  expect catalog.reactions.is_empty() and catalog.outcome == :incomplete([:max_parts])
}

// One chain is opened at any of its bonds, by either end of it, and takes one or two others in any
// order, with the bonds made in any order. There are millions of ways to choose them, and each
// makes a product with one part too many.
test "a chain and those that are inserted into it aren't tried if they're too large together" {
  var rng = random.new(u64(each(0..12)))
  (guests, variety) = [(Size(1), Size(80)), (2, 20)][rng.below(2)]
  is_single = rng.below(2) == 0
  states = numbered("v", variety).join(" | ")
  sites = "x = {states}, y = {states}"
  var text = "part H(r, {sites}) part B(l, r) part G(l, r, {sites})\n"
  for n in 0..variety * variety {
    state = "x=v{n / variety}, y=v{n % variety}"
    text.add("start H(r[1], {state}), B(l[1], r[2]), B(l[2], r[3]), B(l[3])\n")
    text.add(if is_single { "start G({state})\n" } else { "start G(r[1], {state}), G(l[1])\n" })
  }

  var context: List<Text> = ["B a(r[1]), B b(l[1])"], binds = List<Text>(), last = "a"
  for n in 0..guests {
    context.push(if is_single { "G c{n}" } else { "G c{n}, G d{n}" })
    var ends: List<Text> = ["{last}.r", "c{n}.l"]
    rng.shuffle(edit ends)
    binds.push("bind {ends.join(" ")}")
    last = if is_single { "c{n}" } else { "d{n}" }
  }

  binds.push(["bind {last}.r b.l", "bind b.l {last}.r"][rng.below(2)])
  rng.shuffle(edit binds)
  rng.shuffle(edit context)
  release = ["a.r", "b.l"][rng.below(2)]
  text.add("rule insert: {context.join(" + ")} -> release {release}, {binds.join(", ")}")

  max_parts = 3 + guests * if is_single { 1 } else { 2 }
  catalog = expand(parse(text), Limits { max_parts })
  expect catalog.reactions.is_empty() and catalog.outcome == :incomplete([:max_parts])
}

// The part and the rules of a binary counter, which makes one new assembly in each round.
fn counter(bits: Size) -> Text {
  sites = numbered("b", bits)
  var text = "part C(dock, {sites.map(site => "{site} = off | on").join(", ")})\n"
  for n, site in sites {
    tests = sites[..n].map(lower => "{lower}=on") + ["{site}=off"]
    actions = sites[..n].map(lower => "set c.{lower} = off") + ["set c.{site} = on"]
    text.add("rule carry{n}: C c({tests.join(", ")}) -> {actions.join(", ")}\n")
  }

  text
}

test "a round doesn't take longer for each one before it" {
  catalog = expand(parse(counter(19) + "start C"), Limits { max_parts: 1 })
  expect catalog.outcome == :complete and catalog.size() == 1 << 19
  expect catalog.derivation(catalog.size() - 1).size == catalog.size() - 1
}

// The counter has a tail, where another rule finds 30 matches in each round, whose linked sizes may
// differ. The rest of what that rule needs is missing, or is a start that's too large to join.
test "matches from earlier rounds cost nothing while they have no new partner" {
  rule = each(
    "T a, T b + Missing -> release a.l, release b.l",
    "Missing m + T a, T b -> release a.l, bind b.up m.up",
    "T a, T b + Big x -> release a.l, bind b.up x.up",
    "T a, T b + C + Missing m -> release a.l, bind b.up m.up",
  )

  text = counter(15) + """
    part T(l, r, up) part F(l, r) part Big(r, up) part Missing(up)
    start C(dock[x]), {chain(6, "T", "l[x]")}
    start Big(r[x]), {chain(6, "F", "l[x]")}
    rule watch: {rule}
    """

  expect expand(parse(text), Limits { max_parts: 7 }).size() == (1 << 15) + 1
}

// The rule fits four copies of the start in billions of ways. The product is only small enough if
// it takes the bead that hangs from each ring.
test "counting ways doesn't try the placements that are too large" {
  model = parse("""
    part B(l, r, up, down, hook)
    start {ring(300, "hook[x]")}, B(r[x])
    rule gather: B a + B b + B c + B d -> release a.r, release b.r, release c.r, release d.r,
      bind a.up b.down, bind b.up c.down, bind c.up d.down
    """)

  catalog = expand(model, Limits { max_parts: 301, max_rounds: 1 })
  expect catalog.kinetics().ways.map(count => "{count}") == ["24"]
}

// Any E can take the first 30 roles, but the later ones need an E in each state. The one reaction
// that has room takes 31 in the first state, and marks any of them.
test "counting ways doesn't try every order of the copies that later roles need" {
  states = numbered("v", 30)
  model = parse("""
    part E(x = {states.join(" | ")}, y = plain | marked)
    {states.map(state => "start E(x={state})").join(" ")}
    rule mark: {"E + ".repeat(29)}E e + {states.map(state => "E(x={state})").join(" + ")}
      -> set e.y = marked
    """)

  catalog = expand(model, Limits { max_parts: 1, max_assemblies: 31 })
  expect catalog.kinetics().ways.map(count => "{count}") == ["31"]
}

// Each count has a fast cycle, which leaks slowly to the next count's. A shortage takes thousands
// of passes to settle in one cycle, and then moves on to the next.
test "a step doesn't follow shortages for ever" {
  text = counter(15).replace("dock", "phase = a | b | c") + """
    start C
    rule ab: C c(phase=a) -> set c.phase = b @ 1000
    rule bc: C c(phase=b) -> set c.phase = c @ 1000
    rule ca: C c(phase=c) -> set c.phase = a @ 1000
    """

  catalog = expand(parse(text), Limits { max_parts: 1 })
  var total = 0.0
  for left in catalog.kinetics().step(List.filled(catalog.size(), 1.0), 5.0) { total += left }
  expect catalog.size() == 3 << 15 and (total - F64(3 << 15)).abs() <= 1e-6
}
