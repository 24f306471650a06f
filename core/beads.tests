// Reads patterns and assemblies of one kind of bead, for the tests of patterns and rules.

import ./mixture { Mixture }
import ./notation { Kind, read_text }
import ./pattern { Pattern }

pub fn kinds() -> List<Kind> {
  [read_text("B(l, r, c = red | blue)", (edit input) => notation.read_kind(edit input, []))]
}

pub fn pattern_of(text: Str) -> Pattern {
  read_text(text, (edit input) => notation.read_pattern(edit input, kinds(), (_, _) => {}))
}

pub fn assembly_of(text: Str) -> Mixture {
  read_text(text, (edit input) => notation.read_assembly(edit input, kinds()))
}
