// Expands local rules for joining and changing parts into every reachable assembly and reaction,
// and recognizes the same assembly however it was built. README.md describes the notation.
//
//     model = assemblies.parse("""
//       part Bead(left, right)
//       start Bead
//       rule join: Bead a + Bead b -> bind a.right b.left
//       """)
//
//     catalog = assemblies.expand(model, assemblies.Limits { max_parts: 4 })
//     for id in 0..catalog.size() { Console.print(catalog.text(id)) }

pub module

import scan
import ./core/amounts
import ./core/catalog
import ./core/expansion
import ./core/kinetics
import ./core/mixture
import ./core/model
import ./core/notation
import ./core/observables

pub type Model = model.Model
pub type ParseError = scan.ParseError

pub type Limits = expansion.Limits
pub type StartsOverLimit = expansion.StartsOverLimit

pub type Catalog = catalog.Catalog
pub type Reaction = catalog.Reaction
pub type Outcome = catalog.Outcome
pub type Limit = catalog.Limit

pub type Kinetics = kinetics.Kinetics
pub type Observables = observables.Observables
pub type WrongAmountCount = amounts.WrongAmountCount
pub type StepError = amounts.StepError

pub type Part = notation.NamedPart
pub type Site = notation.NamedSite
pub type End = mixture.End

// Reads a model's parts, starting assemblies, rules and observables. A failure has the line and the
// column of the first mistake.
pub fn parse(text: Str) -> Model fails ParseError { model.parse(text) }

// Applies the rules until a round adds nothing. Look at the catalog's `outcome` to see whether a
// limit kept anything out.
pub fn expand(source: Model, limits: Limits) -> Catalog fails StartsOverLimit {
  claim same as expansion.expand

  expansion.expand(source, limits)
}
