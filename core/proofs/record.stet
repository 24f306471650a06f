// The terms and the lemmas that show that recording a reaction keeps a catalog's claims.

part of catalog

internal spec fn only_grew(before: Set<Mixture>, after: Set<Mixture>) -> Bool {
  before.size <= after.size and every id in 0..before.size { after.key_at(id) == before.key_at(id) }
}

internal spec fn has_only_added(
  before: Set<Mixture>,
  after: Set<Mixture>,
  made: [Mixture],
) -> Bool {
  only_grew(before, after) and every id in before.size..after.size { made.has(after.key_at(id)) }
}

// Recording some products adds at most one assembly for each distinct one that's new.
internal proof fn growth_is_limited(before: Set<Mixture>, made: [Mixture]) {
  claim every after: Set<Mixture> {
    if has_only_added(before, after, made) { after.size - before.size <= made.size }
  } by {
    added_are_among(before, after, made, made)
  }

  claim every after: Set<Mixture> {
    every distinct: Set<Mixture> {
      if has_only_added(before, after, made) and made.all(product => distinct.has(product)) {
        after.size - before.size <= distinct.count(product => not before.has(product))
      }
    }
  } by {
    added_are_among(
      before,
      after,
      made,
      distinct.items().map(entry => entry.key).filter(product => not before.has(product)),
    )
  }
}

proof fn added_are_among(
  before: Set<Mixture>,
  after: Set<Mixture>,
  made: [Mixture],
  fresh: [Mixture],
) {
  require has_only_added(before, after, made),
    every product in made { before.has(product) or fresh.has(product) }
  claim after.size - before.size <= fresh.size

  added = after.items()[before.size..].map(entry => entry.key)
  pigeonhole(added, product => product, fresh)
}

// Nothing has changed, apart from what one round added at the end.
internal spec fn Catalog.grew_from(self, before: Catalog, round: Int) -> Bool {
  only_grew(before.assemblies, @assemblies)
    and before.reactions.is_prefix_of(@reactions)
    and (@assemblies.size == before.assemblies.size or @reactions.size > before.reactions.size)
    and every id in 0..@assemblies.size {
      @round_of(id) == if id < before.assemblies.size { before.round_of(id) } else { round }
    }
}

// The origins after `before` are all `origin`, and their ids are among the products.
spec fn are_added(before: [Origin?], after: [Origin?], origin: Origin, products: [Size]) -> Bool {
  before.is_prefix_of(after) and every id in before.size..after.size {
    after[id] == origin and any product in products { product == id }
  }
}

proof fn totals_are_kept(before: Set<Mixture>, after: Set<Mixture>, reactions: [Reaction]) {
  require only_grew(before, after), every reaction in reactions { is_balanced(before, reaction) }
  claim every reaction in reactions { is_balanced(after, reaction) }
}
