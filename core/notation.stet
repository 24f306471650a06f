// Reads and writes kinds of parts, rates, patterns and assemblies. README.md describes the
// notation.

import scan { Scanner }
import ./canonical { is_canonical }
import ./mixture { End, Mixture }
import ./pattern { PartTest, Pattern, SiteTest }

// A site that was declared without states has an empty list, and always stays in state 0.
pub data SiteKind { name: Text, states: List<Text> }

pub data Kind { name: Text, sites: List<SiteKind> }

pub const name_bytes = ascii_set_where(c => c is 'a'..='z' | 'A'..='Z' | '0'..='9' | '_')

const byte_order_mark = "\u{FEFF}"

// Reads all of a text with `read_all`, however its lines end, and without any byte-order mark at
// its start. A mistake's offset still counts the bytes of the text as it was given.
pub fn read_text<T: Owned>(text: Str, read_all: fn(edit Scanner) -> T fails scan.ParseError) -> T {
  // A Scanner only ends a line at a line feed. Each new ending is as long as the old one.
  plain = text.trim_prefix(byte_order_mark).replace("\r\n", " \n").replace("\r", "\n")
  var input = scan.new(plain, scan.Comments { line: "#" })
  {
    found = read_all(edit input)
    input.expect_end()
    found
  } catch mistake {
    fail scan.ParseError { ..mistake, offset: mistake.offset + text.size - plain.size }
  }
}

// A name, and where it is in the text, for an error to point at.
pub data Name { text: Text, offset: Size }

pub fn read_name(edit input: Scanner, what: Str) -> Name {
  text: Text = input.eat_word(name_bytes)
  if text.is_empty() { fail input.error("expected {what}") }
  Name { offset: input.offset() - text.size, text }
}

// Reads a declaration such as `Bead(left, right, color = red | blue)`.
pub fn read_kind(edit input: Scanner, earlier: [Kind]) -> Kind {
  name = read_name(edit input, "a name for the part")
  if earlier.any(kind => kind.name == name.text) {
    fail input.error_at(name.offset, "there's already a part called {name.text}")
  }

  var sites = List<SiteKind>()
  read_site_list(edit input, (edit list, site) => {
    sites.push(SiteKind { name: site.text, states: read_state_names(edit list) })
  })

  Kind { name: name.text, sites }
}

// Reads the parentheses after a part, if it has them. `read_rest` reads what follows a site's name.
fn read_site_list(edit input: Scanner, read_rest: fn(edit Scanner, Name) fails scan.ParseError) {
  if not input.eat_token("(") or input.eat_token(")") { return }
  var seen = Set<Text>()
  loop {
    site = read_name(edit input, "a site")
    if not seen.add(site.text) {
      fail input.error_at(site.offset, "{site.text} is listed twice")
    }

    read_rest(edit input, site)
    if not input.eat_token(",") { break }
  }

  input.expect_token(")")
}

fn read_state_names(edit input: Scanner) -> List<Text> {
  var states = List<Text>()
  if not input.eat_token("=") { return states }
  loop {
    state = read_name(edit input, "a state")
    if states.has(state.text) {
      fail input.error_at(state.offset, "{state.text} is listed twice")
    }

    states.push(state.text)
    if not input.eat_token("|") { return states }
  }
}

pub fn find_site(input: Scanner, kind: Kind, name: Name) -> Size {
  kind.sites.find_where(site => site.name == name.text)
    else fail input.error_at(name.offset, "{kind.name} has no site called {name.text}")
}

pub fn read_state(edit input: Scanner, site: SiteKind) -> Size {
  name = read_name(edit input, "a state")
  site.states.find(name.text)
    else fail input.error_at(name.offset, "{site.name} has no state called {name.text}")
}

pub type Rate = F64 where it.is_finite() and it >= 0.0

// A rate is read along with whatever touches it, so that `2x` and `1.5.2` are refused whole.
const rate_bytes = ascii_set_where(c => name_bytes.has(c) or c is '.' | '+' | '-')

// Reads digits with an optional fraction and exponent, such as `2`, `0.5` or `2.5e-1`.
pub fn read_rate(edit input: Scanner) -> Rate {
  text: Text = input.eat_word(rate_bytes)
  start = input.offset() - text.size
  if not is_rate(text) {
    fail input.error_at(start, "expected a rate of 0 or more, such as 2, 0.5 or 2.5e-1")
  }

  text.to_float() else fail input.error_at(start, "this rate is too large")
}

const digits = ascii_set("0123456789")

fn is_rate(text: Str) -> Bool {
  var input = scan.new(text)
  if input.eat_while(digits).is_empty() { return false }
  if input.eat(".") and input.eat_while(digits).is_empty() { return false }
  if input.eat("e") or input.eat("E") {
    _ = input.eat("+") or input.eat("-")
    if input.eat_while(digits).is_empty() { return false }
  }

  input.is_at_end()
}

// The sites that carry one bond's label, and where the label was first written.
data LabeledBond { offset: Size, ends: List<End> }

// Reads parts that are separated by commas, such as `Bead(right[1]), Bead(left[1], color=red)`.
// `after_kind` is given each part's position, and reads whatever may follow the name of its kind.
pub fn read_pattern(
  edit input: Scanner,
  kinds: [Kind],
  after_kind: fn(edit Scanner, Size) fails scan.ParseError,
) -> Pattern {
  var parts = List<PartTest>(), bonds = Map<Text, LabeledBond>()
  loop {
    name = read_name(edit input, "a part")
    kind = kinds.find_where(known => known.name == name.text)
      else fail input.error_at(name.offset, "no part called {name.text} has been declared")
    after_kind(edit input, parts.size)
    parts.push(PartTest {
      kind,
      sites: read_tests(edit input, kinds[kind], parts.size, edit bonds),
    })

    if not input.eat_token(",") { break }
  }

  for label, bond in bonds {
    [a, b] = bond.ends
      else fail input.error_at(bond.offset, "bond {label} must have two ends in the same assembly")

    parts[a.part].sites[a.site].bond = :to(b)
    parts[b.part].sites[b.site].bond = :to(a)
  }

  Pattern { parts }
}

// Reads what a pattern says of one part's sites, and adds its labeled bonds to `bonds`.
fn read_tests(
  edit input: Scanner,
  kind: Kind,
  part: Size,
  edit bonds: Map<Text, LabeledBond>,
) -> List<SiteTest> {
  var tests = List.filled(kind.sites.size, SiteTest {})
  read_site_list(edit input, (edit list, name) => {
    site = find_site(list, kind, name)
    if list.eat_token("=") { tests[site].state = read_state(edit list, kind.sites[site]) }
    if list.eat_token("[") {
      label = read_name(edit list, "free, bound or a bond's label")
      match label.text {
        "free" => tests[site].bond = :free
        "bound" => tests[site].bond = :bound
        else => {
          edit bond =
            bonds.get_or_insert(label.text, LabeledBond { offset: label.offset, ends: [] })
          bond.ends.push(End { part, site })
        }
      }

      list.expect_token("]")
    } else if tests[site].state is none {
      // Other notations take a bare site to be free. Ignoring it here would widen a rule silently.
      fail list.error_at(
        name.offset,
        "give {name.text} a state, or a bond such as {name.text}[free]",
      )
    }
  })

  tests
}

// Reads one whole assembly, and numbers it canonically. A site that isn't mentioned is free, and in
// the first of its states.
pub fn read_assembly(edit input: Scanner, kinds: [Kind]) -> Mixture {
  claim if succeeds { is_canonical(result.parts) }

  _ = input.skip_to_token()
  start = input.offset()
  written = read_pattern(edit input, kinds, (_, _) => {})

  var mixture = Mixture()
  for test in written.parts {
    mixture.add_part(test.kind, test.sites.map(site => site.state else 0))
  }

  for part, test in written.parts {
    for site, site_test in test.sites {
      end = End { part, site }
      match site_test.bond {
        :unmentioned | :free => {}
        :bound => fail input.error_at(start, "an assembly needs a label on each bond, not [bound]")
        :to(other) => if mixture.partner(end) is none { mixture.bind(end, other) }
      }
    }
  }

  [assembly] = mixture.split() else fail input.error_at(start, "these parts aren't all connected")
  assembly
}

// A part as callers see it, by the names that the model gave. It has all its sites, in the order
// that they were declared.
pub data NamedPart { kind: Text, sites: List<NamedSite> }

// `state` is none for a site that was declared without states, and `bond` is none for a free one.
pub data NamedSite { name: Text, state: Text?, bond: End? }

pub fn name_parts(assembly: Mixture, kinds: [Kind]) -> List<NamedPart> {
  assembly.parts.map(part => {
    kind = kinds[part.kind]
    sites = List.filled_by(part.sites.size, index => {
      site = part.sites[index]
      declared = kind.sites[index]
      state: Text? = if declared.states.is_empty() { none } else { declared.states[site.state] }
      NamedSite { name: declared.name, state, bond: site.bond }
    })

    NamedPart { kind: kind.name, sites }
  })
}

// Writes an assembly so that `read_assembly` reads it back. It shows every state and every bond.
pub fn write_assembly(assembly: Mixture, kinds: [Kind]) -> Text {
  var written = List<Text>(), labels = Map<End, Int>()
  for position, part in name_parts(assembly, kinds) {
    var sites = List<Text>()
    for index, site in part.sites {
      var detail = if site.state is some(state) { "={state}" } else { "" }
      if site.bond is some(other) {
        // A label is filed under the end that's written second.
        label = labels.get(End { part: position, site: index })
          else labels.get_or_insert(other, labels.size + 1)
        detail.add("[{label}]")
      }

      if not detail.is_empty() { sites.push("{site.name}{detail}") }
    }

    written.push(if sites.is_empty() { part.kind } else { "{part.kind}({sites.join(", ")})" })
  }

  written.join(", ")
}
