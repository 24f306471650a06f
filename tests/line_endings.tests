// A model means the same however its file was saved.

import assemblies { ParseError, parse }
import random { Rng }
import ./models { dimers, up_to }

const mark = "\u{FEFF}"

fn any_ending() -> Str { each("\n", "\r", "\r\n") }

test "a comment ends with its line, and a byte-order mark is ignored" {
  first = each("# dimers{any_ending()}part A(x)\nstart A", "part A(x)\rstart A # dimers")
  rule = "rule pair: A a + A b -> bind a.x b.x"
  catalog = up_to(2, "{each("", mark)}{first}{any_ending()}{rule}")
  expect catalog.outcome == :complete and catalog.size() == 2 and catalog.reactions.size == 1
}

test "each line ending counts as one line, and a byte-order mark takes no column" {
  expect parse("part A(x){any_ending()}start B") fails ParseError { line: 2, column: 7, .. }
  expect parse("{mark}start B") fails ParseError { line: 1, column: 7, offset: 9, .. }
}

test "a byte-order mark is a mistake anywhere else, except in a comment" {
  expect parse("part A(x)\n{mark}start A") fails ParseError { line: 2, column: 1, .. }
  expect parse("{mark}{mark}part A(x)") fails ParseError { line: 1, column: 1, .. }
  expect parse(" {mark}part A(x)") fails ParseError { line: 1, column: 2, .. }
  expect up_to(1, "part A # {mark}\nstart A").size() == 1
}

test "an assembly that's looked up is read in the same way" {
  catalog = up_to(2, dimers)
  start = each("", mark)
  expect catalog.find("{start}A(x[1]) # one end{any_ending()}, A(x[1])") == 1
  expect catalog.find("{start}A,{any_ending()} B") fails ParseError { line: 2, column: 2, .. }
  expect catalog.find("{start}A{mark}") fails ParseError { line: 1, column: 2, .. }
}

// Breaks some words into lines, with comments and blank lines, and perhaps a mistake.
fn random_lines(edit rng: Rng, text: Str) -> List<Text> {
  var words = text.words().map(word => "{word}"), lines: List<Text> = [""]
  match rng.below(4) {
    0 => words.truncate(rng.below(words.size))
    1 => words.insert(rng.below(words.size), ["?", "é", " {mark}"][rng.below(3)])
    else => {}
  }

  for word in words {
    lines[lines.size - 1].add("{word} ")
    while rng.below(3) == 0 {
      lines[lines.size - 1].add(["", "#", "# start A", "# é{mark}"][rng.below(4)])
      lines.push("")
    }
  }

  lines
}

// Joins lines with any mix of endings, and perhaps a byte-order mark.
fn saved_any_way(edit rng: Rng, lines: [Text]) -> Text {
  var text = "{["", mark][rng.below(2)]}{lines[0]}"
  for line in lines[1..] {
    // A line feed straight after a carriage return would be part of the same ending.
    text.add(["\r", "\r\n", "\n"][rng.below(if text.ends_with("\r") { 2 } else { 3 })])
    text.add(line)
  }

  text
}

// The offset is shown by the words that follow it, since it counts the text's own bytes.
fn mistake_text(text: Str, mistake: ParseError) -> Text {
  rest = text[mistake.offset..].words().list().join(" ")
  "{mistake.line}:{mistake.column}: {mistake.message}, at {rest}"
}

fn meaning(text: Str) -> Text {
  catalog = up_to(2, text) catch ParseError(e) { return mistake_text(text, e) }
  "{catalog.size()}, {catalog.reactions}, {catalog.outcome}, {catalog.kinetics().constants}"
}

fn lookup(text: Str) -> Text {
  id = up_to(2, dimers).find(text) catch ParseError(e) { return mistake_text(text, e) }
  "{id else -1}"
}

test "a model or an assembly means the same however it's saved" (seed: u64) {
  var rng = random.new(seed)
  model = random_lines(edit rng, dimers)
  expect meaning(saved_any_way(edit rng, model)) == meaning(model.join("\n"))

  assembly = random_lines(edit rng, "A ( x [ 1 ] ) , A ( x [ 1 ] )")
  expect lookup(saved_any_way(edit rng, assembly)) == lookup(assembly.join("\n"))
}
