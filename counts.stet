// Counts the fields that each limited step has matched, for one decoder.
//
// A step only applies in one open container at a time, so it needs just one count. That's marked
// with its container, so opening another costs the same however many counts start afresh there.

import ./paths { Limit }

// A container is known by the offset where its contents start.
data Count { container: Int = 0, value: Int = 0 }

fn Count.value_in(self, container: Int) -> Int {
  if @container == container { @value } else { 0 }
}

pub type Counts {
  matched: List<Count>,  // For each of the table's limits, how many fields its step has matched.
  used_up: List<Count>,  // For each depth, how many steps from there have reached their limits.
}

// This allocates nothing if there are no limits.
pub fn Counts.new(limits: Size, depths: Size) -> Counts {
  Counts {
    matched: List.filled(limits, Count {}),
    used_up: List.filled(if limits > 0 { depths } else { 0 }, Count {}),
  }
}

pub fn Counts.is_used_up(self, limit: Limit, container: Int) -> Bool {
  @matched[limit.index].value_in(container) >= limit.most
}

// Counts a field that's within its limit. Returns how many of its container's steps are used up.
pub fn Counts.add(edit self, limit: Limit, container: Int, depth: Size) -> Int {
  matched = @matched[limit.index].value_in(container) + 1
  used_up = @used_up[depth].value_in(container) + (if matched == limit.most { 1 } else { 0 })
  @matched[limit.index] = Count { container, value: matched }
  @used_up[depth] = Count { container, value: used_up }
  used_up
}
