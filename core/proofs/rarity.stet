// Which parts `first_part` prefers, and the lemmas that show that this doesn't depend on the
// numbering, or on the part that it began from.

part of canonical

// Part a is rarer in its assembly than b is, or as rare and with a view that's no later.
pub spec fn is_preferred(parts: [Part], a: Int, b: Int) -> Bool {
  like_count(parts, a) < like_count(parts, b)
    or (like_count(parts, a) == like_count(parts, b) and is_no_later(parts, a, b))
}

// Each of `found` is a member, and is just as rare as the first of them.
spec fn are_as_rare(parts: [Part], members: [Int], found: [Int]) -> Bool {
  every part in found {
    members.has(part) and like_count(parts, part) == like_count(parts, found[0])
  }
}

// How many parts of its assembly have a part's look.
pub spec fn like_count(parts: [Part], part: Int) -> Int {
  opaque

  count_like(parts, view_from(parts, part), part)
}

pub spec fn count_like(parts: [Part], members: [Int], part: Int) -> Int {
  members.count(other => look_at(parts, other) == look_at(parts, part))
}

pub spec fn look_at(parts: [Part], part: Int) -> u64 {
  if 0 <= part < parts.size { look_up_to(parts[part], parts[part].sites.size) } else { 0 }
}

// A part's look, by its first few sites.
pub spec fn look_up_to(part: Part, site_count: Int) -> u64 {
  decreases site_count

  if not 0 < site_count <= part.sites.size { return u64(part.kind) }
  site = part.sites[site_count - 1]
  look_with(look_up_to(part, site_count - 1), site.state, far_site(site))
}

proof fn alike_look_the_same(a: Part, b: Part, site_count: Int) {
  require are_alike(a, b)
  decreases site_count
  claim look_up_to(a, site_count) == look_up_to(b, site_count)

  if site_count > 0 { alike_look_the_same(a, b, site_count - 1) }
}

// The views from any two parts of an assembly have the same parts.
proof fn like_count_is_shared(parts: [Part], root: Int, part: Int) {
  require bonds_are_mutual(parts), 0 <= root < parts.size, view_from(parts, root).has(part)
  claim like_count(parts, part) == count_like(parts, view_from(parts, root), part)

  members = view_from(parts, root)
  view = view_from(parts, part)
  walk.walk_stays_in(parts, view, :breadth_first, members)
  if not view.has(root) { walk.walk_stays_out(parts, members, :breadth_first, view) }
  walk.walk_stays_in(parts, members, :breadth_first, view)

  like_members = members.filter(other => look_at(parts, other) == look_at(parts, part))
  like_in_view = view.filter(other => look_at(parts, other) == look_at(parts, part))
  pigeonhole(like_members, other => other, like_in_view)
  pigeonhole(like_in_view, other => other, like_members)
}

proof fn like_counts_agree(piece: [Part], whole: [Part], places: [Size], root: Int) {
  require is_copy(piece, whole, places), 0 <= root < piece.size
  claim like_count(piece, root) == like_count(whole, places[root])

  view = view_from(piece, root)
  original = view_from(whole, places[root])
  walk.walks_agree(piece, whole, places, view, original, :breadth_first)
  prove every part in 0..piece.size { look_at(piece, part) == look_at(whole, places[part]) } by {
    alike_look_the_same(piece[part], whole[places[part]], piece[part].sites.size)
  }

  prove view.map(part => look_at(piece, part)) == original.map(part => look_at(whole, part))
}
