// A shortcut that narrows down the parts that an assembly could be numbered from. Comparing the
// views from two like parts of a long chain takes most of its length, while its ends or its caps
// are few. So an assembly is numbered from one of the parts whose look is rarest in it.

part of canonical

// Returns the members whose views have to be compared: the rarest, and among those the least by
// `compare_alone`. A view begins with its own part, so no other of the rarest has the least view.
fn contenders(parts: [Part], members: [Size]) -> List<Size> {
  proved require members.size > 0, every part in members { part < parts.size }
  proved require every part in members {
    like_count(parts, part) == count_like(parts, members, part)
  }

  claim result.size > 0 and are_as_rare(parts, members, result)
  claim every other in members { result.has(other) or is_preferred(parts, result[0], other) }

  counts = like_counts(parts, members)
  fewest = counts.min() else panic("an assembly has a part")
  var found = List<Size>()
  for at, part in members {
    invariant every kept in found {
      members.has(kept)
        and like_count(parts, kept) == fewest
        and are_alike(parts[kept], parts[found[0]])
    }

    invariant every n, done in members[..at] {
      counts[n] > fewest
        or found.has(done)
        or (found.size > 0 and is_no_later(parts, found[0], done))
    }

    if counts[at] > fewest { continue }
    if found.first() is some(least) {
      order = compare_alone(parts[part], parts[least])
      proof alone_decides(parts, part, least)
      if order > 0 { continue }
      if order < 0 { found.clear() }
    }

    found.push(part)
  }

  found
}

// Returns how many members have the same look as each one.
fn like_counts(parts: [Part], members: [Size]) -> List<Int> {
  proved require every part in members { part < parts.size }
  claim result.size == members.size
    and every at, part in members { result[at] == count_like(parts, members, part) }

  // How many members have each look, and each member's entry in that.
  var counts = Map<u64, Int>(), entries = List.filled(members.size, 0)
  counts.reserve(min(members.size, 32))  // Growing it would slow a small assembly by a third.
  for at, part in members {
    invariant every look: u64 {
      (counts.get(look) else 0) == members[..at].count(done => look_at(parts, done) == look)
    }

    invariant entries.size == members.size and every done in 0..at {
      0 <= entries[done] < counts.size
        and counts.key_at(entries[done]) == look_at(parts, members[done])
    }

    entries[at] = counts.position_or_insert(look_of(parts[part]), 0)
    counts.value_at(entries[at]) += 1
  }

  for edit entry in entries { entry = counts.value_at(entry) }
  entries
}

const look_multiplier: u64 = 0x9E37_79B9_7F4A_7C15

// A part's look is a hash of its kind, its states and its bonds' far sites. It doesn't depend on
// the numbering, so the numbering is still canonical if two unlike parts share one.
fn look_of(part: Part) -> u64 {
  claim result == look_up_to(part, part.sites.size)

  var look = u64(part.kind)
  for site in part.sites { look = look_with(look, site.state, far_site(site)) }

  look
}

fn look_with(look: u64, state: Size, far: Int) -> u64 {
  (look *% look_multiplier +% u64(state)) *% look_multiplier +% u64.wrap(far)
}
