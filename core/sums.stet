// Adds up flows. A plain sum is off by a share of its largest terms, and by more with each term. So
// both of the ways here are built on Sum, which keeps what rounding drops.
//
// `add_up` is for terms that may cancel. Near an equilibrium, a plain sum's error can be more than
// the sum itself, and a long step would multiply it into whole parts. An ExactSum for each assembly
// would take far longer than the flows do, so that's kept for the sums that need it.
//
// `add_positive` is for terms that can't cancel, so it only has to keep errors from building up.

import math { ExactSum }

// The share of its own value that a sum from `add_up` may be off by.
const tolerance = 1e-11

// `add_positive` adds this many terms plainly, which is much faster, before it turns to a Sum.
const batch_size = 64

// A running sum that keeps what rounding drops, so that errors don't build up over many terms.
type Sum {
  rounded: F64,
  dropped: F64,
  // The most that those two lack between them. It's 0 unless the terms' sizes are far apart.
  doubt: F64,
}

inline fn Sum.new() -> Sum { Sum { rounded: 0.0, dropped: 0.0, doubt: 0.0 } }

inline fn Sum.add(edit self, term: F64) {
  @doubt += add_and_drop(edit @dropped, add_and_drop(edit @rounded, term)).abs()
}

// An overflow, or a term that isn't finite, gives what a plain sum would.
inline fn Sum.value(self) -> F64 {
  if @dropped.is_finite() { @rounded + @dropped } else { @rounded }
}

// Adds a term, and returns exactly what rounding dropped. This is Knuth's TwoSum.
inline fn add_and_drop(edit total: F64, term: F64) -> F64 {
  before = total
  total += term
  added = total - before
  (before - (total - added)) + (term - added)
}

// Returns some sums, each within the tolerance, whatever the sizes and the order of its terms.
// `each_term` passes every term to a function, after its sum's position. It may be run twice.
pub inline fn add_up(count: Size, each_term: fn(fn(Size, F64))) -> List<F64> {
  claim result.size == count

  var sums = List.filled(count, Sum())
  each_term((at, term) => sums[at].add(term))

  var values = List.filled(count, 0.0), is_sure = true
  for at, sum in sums {
    values[at] = sum.value()
    if sum.is_in_doubt() { is_sure = false }
  }

  if is_sure { return values }

  var exact = Map<Size, ExactSum>()
  each_term((at, term) => {
    if sums[at].is_in_doubt() { exact.get_or_insert_by(at, () => ExactSum()).add(term) }
  })

  for at, sum in exact { values[at] = sum.value() }
  values
}

// The doubt is NaN if only the work of finding it overflowed.
inline fn Sum.is_in_doubt(self) -> Bool {
  @rounded.is_finite() and (@doubt > tolerance * @value().abs() or @doubt.is_nan())
}

// Returns `n` sums from one pass over some items. `terms_of` gives an item's term for each of the
// sums, and no term is negative.
pub inline fn add_positive<T, n>(items: [T], terms_of: fn(T) -> [F64; n]) -> [F64; n] {
  if items.size <= batch_size { return add_plainly(items, terms_of) }

  var sums = [Sum(); n]
  for batch in items.chunks(batch_size) {
    for at, subtotal in add_plainly(batch, terms_of) { sums[at].add(subtotal) }
  }

  var values = [0.0; n]
  for at, sum in sums { values[at] = sum.value() }
  values
}

// The most roundings that can build up in a sum from `add_positive`.
pub inline fn rounding_count(item_count: Size) -> Size { min(item_count, batch_size) }

inline fn add_plainly<T, n>(items: [T], terms_of: fn(T) -> [F64; n]) -> [F64; n] {
  var sums = [0.0; n]
  for item in items {
    for at, term in terms_of(item) { sums[at] += term }
  }

  sums
}
