// The context that a rule looks for in one assembly.

import ./mixture { End }

// `to` is a bond to another site of the same pattern, and `bound` is a bond to anything.
pub type BondTest = unmentioned | free | bound | to(End)

pub data SiteTest { state: Size? = none, bond: BondTest = :unmentioned }

// There's a test for each of the kind's sites, in the order that they were declared.
pub data PartTest { kind: Size, sites: List<SiteTest> }

// The parts have to be distinct, and in one assembly, but the pattern needn't say how they're
// connected.
pub data Pattern { parts: List<PartTest> }
