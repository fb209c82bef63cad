// Counts the fields that each limited step has matched, for one decoder.
//
// A step only applies in one open container at a time, so it needs just one count. That's marked
// with its container, so opening another costs the same however many counts start afresh there.

import ./paths { Limit }

// A container is known by the offset where its contents start.
data Count { container: Int = 0, value: Int = 0 }

fn Count.value_in(self, container: Int) -> Int {
  if @container == container { @value } else { 0 }
}

pub type Counts {
  matched: List<Count>,  // For each of the table's limits, how many fields its step has matched.
  used_up: List<Count>,  // For each depth, how many steps from there have reached their limits.
  depths_counted: Size = 0,  // How much of `used_up` may have been written to.
  pub readonly latest: ProofOnly<Int> = proof_only(0),
} where depths_counted <= used_up.size
  claim every depth, count in @used_up { depth < @depths_counted or count == Count {} }
  claim every count in @matched { count.container <= @latest }
  claim every count in @used_up { count.container <= @latest }

pub spec fn Counts.has_room(self, limits: Int, depths: Int) -> Bool {
  limits == 0 or (limits <= @matched.size and depths <= @used_up.size)
}

pub spec fn Counts.matched_in(self, index: Int, container: Int) -> Int {
  if @matched.get(index) is some(count) and count.container == container { count.value } else { 0 }
}

pub spec fn Counts.used_up_in(self, depth: Int, container: Int) -> Int {
  if @used_up.get(depth) is some(count) and count.container == container { count.value } else { 0 }
}

pub spec fn Counts.are_zero_in(self, container: Int) -> Bool {
  every index: Int {
    @matched_in(index, container) == 0 and @used_up_in(index, container) == 0
  }
}

// Whether just one limit's count and one depth's may have changed.
pub spec fn Counts.differ_only_at(self, before: Counts, index: Int, depth: Int) -> Bool {
  @matched.size == before.matched.size
    and @used_up.size == before.used_up.size
    and (every other, count in @matched { other == index or count == before.matched[other] })
    and (every other, count in @used_up { other == depth or count == before.used_up[other] })
}

// Whether these are the counts after one more field within a limit.
pub spec fn Counts.has_added(
  self,
  before: Counts,
  limit: Limit,
  container: Int,
  depth: Int,
) -> Bool {
  matched = before.matched_in(limit.index, container) + 1
  @matched_in(limit.index, container) == matched <= limit.most
    and @used_up_in(depth, container)
      == before.used_up_in(depth, container) + (if matched == limit.most { 1 } else { 0 })
    and @differ_only_at(before, limit.index, depth)
}

// This allocates nothing if there are no limits.
pub fn Counts.new(limits: Size, depths: Size) -> Counts {
  claim result.has_room(limits, depths) and result.are_zero_in(0) and result.latest == 0

  Counts {
    matched: List.filled(limits, Count {}),
    used_up: List.filled(if limits > 0 { depths } else { 0 }, Count {}),
  }
}

// Forgets every count, since another message's containers may start at the same offsets. It
// leaves alone the depths that weren't reached, so a large max_depth doesn't slow small messages.
internal fn Counts.clear(edit self) {
  claim @are_zero_in(0) and @latest == 0
  claim @matched.size == old @matched.size and @used_up.size == old @used_up.size

  @matched.fill(Count {})
  @used_up[..@depths_counted].fill(Count {})
  @depths_counted = 0
  @latest = proof_only(0)
}

// This and `add` are internal, or each importer's release would have to prove the decoder again.
internal fn Counts.is_used_up(self, limit: Limit, container: Int) -> Bool {
  proved require @has_room(limit.index + 1, 0)

  @matched[limit.index].value_in(container) >= limit.most
}

// Counts a field that's within its limit. Returns how many of its container's steps are used up.
internal fn Counts.add(edit self, limit: Limit, container: Int, depth: Size) -> Int {
  proved require @has_room(limit.index + 1, depth + 1)
  proved require @matched_in(limit.index, container) < limit.most
  proved require @used_up_in(depth, container) < Int.max_value()
  claim @has_added(old self, limit, container, depth) and @latest == max(old @latest, container)

  @latest = proof_only(max(@latest, container))
  matched = @matched[limit.index].value_in(container) + 1
  used_up = @used_up[depth].value_in(container) + (if matched == limit.most { 1 } else { 0 })
  @matched[limit.index] = Count { container, value: matched }
  @used_up[depth] = Count { container, value: used_up }
  if depth >= @depths_counted { @depths_counted = depth + 1 }
  used_up
}
