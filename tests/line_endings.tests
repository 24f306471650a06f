// A model means the same however its file was saved.

import assemblies { ParseError, parse }
import ./kinetics { dimers, up_to }

const mark = "\u{FEFF}"

fn any_ending() -> Str { each("\n", "\r", "\r\n") }

test "a comment ends with its line, and a byte-order mark is ignored" {
  first = each("# dimers{any_ending()}part A(x)\nstart A", "part A(x)\rstart A # dimers")
  rule = "rule pair: A a + A b -> bind a.x b.x"
  catalog = up_to(2, "{each("", mark)}{first}{any_ending()}{rule}")
  expect catalog.outcome == :complete and catalog.size() == 2 and catalog.reactions.size == 1
}

test "each line ending counts as one line, and a byte-order mark takes no column" {
  expect parse("part A(x){any_ending()}start B") fails ParseError { line: 2, column: 7, .. }
  expect parse("{mark}start B") fails ParseError { line: 1, column: 7, offset: 9, .. }
}

test "a byte-order mark is a mistake anywhere else, except in a comment" {
  expect parse("part A(x)\n{mark}start A") fails ParseError { line: 2, column: 1, .. }
  expect parse("{mark}{mark}part A(x)") fails ParseError { line: 1, column: 1, .. }
  expect parse(" {mark}part A(x)") fails ParseError { line: 1, column: 2, .. }
  expect up_to(1, "part A # {mark}\nstart A").size() == 1
}

test "an assembly that's looked up is read in the same way" {
  catalog = up_to(2, dimers)
  start = each("", mark)
  expect catalog.find("{start}A(x[1]) # one end{any_ending()}, A(x[1])") == 1
  expect catalog.find("{start}A,{any_ending()} B") fails ParseError { line: 2, column: 2, .. }
  expect catalog.find("{start}A{mark}") fails ParseError { line: 1, column: 2, .. }
}
