// Relates a decoder's counts to the fields that the plain reader has counted.

import ../counts { Counts }
import ../format { FieldNumber }
import ../paths { Limit, NodeId, Table }
import ../rules/wanted
import ./limits

// What matters of an open field for counting.
pub spec data Container { node: NodeId, start: Int, place: List<Int>, counted: List<Int> }

pub spec fn are_right(table: Table, tally: Counts, container: Container) -> Bool {
  opaque

  Container { node, start, place, counted } = container
  paths.is_node_for(table, node, place)
    and tally.used_up_in(place.size, start)
      == limits.used_up_count(table.paths, place, counted, paths.node(table, node).steps)
    and every number: FieldNumber {
      if limit_on(table, node, number) is some(limit) {
        tally.matched_in(limit.index, start) == counted.count_of(number)
      }
    }
}

// The limit on a step from a node.
pub spec fn limit_on(table: Table, node: NodeId, number: FieldNumber) -> Limit? {
  require paths.has_node(table, node)

  child = paths.node(table, node).child(number)
  if paths.has_node(table, child) { paths.node(table, child).limit } else { none }
}

pub proof fn start_right(table: Table, tally: Counts, container: Container) {
  require paths.is_node_for(table, container.node, container.place)
  require container.counted.is_empty()
  require tally.latest < container.start or tally.are_zero_in(container.start)
  claim are_right(table, tally, container)

  limits.none_start_used_up(table.paths, container.place, paths.node(table, container.node).steps)
}

pub proof fn tell_of_step(table: Table, tally: Counts, container: Container, number: FieldNumber) {
  require paths.is_node_for(table, container.node, container.place)
    and are_right(table, tally, container)
  claim tally.used_up_in(container.place.size, container.start) == limits.used_up_count(
    table.paths,
    container.place,
    container.counted,
    paths.node(table, container.node).steps,
  )
  claim if limit_on(table, container.node, number) is some(limit) {
    tally.matched_in(limit.index, container.start) == container.counted.count_of(number)
  }
}

proof fn steps_are_apart(
  table: Table,
  one: Container,
  first: FieldNumber,
  other: Container,
  second: FieldNumber,
) {
  require paths.is_node_for(table, one.node, one.place)
  require paths.is_node_for(table, other.node, other.place)
  claim if limit_on(table, one.node, first) is some(a)
      and limit_on(table, other.node, second) is some(b)
      and a.index == b.index {
    one.place.size == other.place.size and first == second
  }

  paths.child_is_for_field(table, one.node, one.place, first)
  paths.child_is_for_field(table, other.node, other.place, second)

  // A limit's index belongs to one node, and that node to one place.
  child = paths.node(table, one.node).child(first)
  other_child = paths.node(table, other.node).child(second)
  paths.limits_are_apart(table, child, other_child)
  if child == other_child {
    paths.limit_has_one_place(table, child, one.place + [first], other.place + [second])
  }
}

// Counting a field keeps its own container's counts right.
pub proof fn stay_right_inside(
  table: Table,
  before: Counts,
  after: Counts,
  inner: Container,
  number: FieldNumber,
  limit: Limit,
) {
  require paths.is_node_for(table, inner.node, inner.place) and are_right(table, before, inner)
  require limit_on(table, inner.node, number) == limit
  require after.has_added(before, limit, inner.start, inner.place.size)
  claim are_right(table, after, Container { ..inner, counted: inner.counted + [number] })

  node = paths.node(table, inner.node)
  paths.node_has_limits(table, inner.node, inner.place)
  paths.node_has_limits(table, node.child(number), inner.place + [number])
  limits.counting_uses_up_one(table.paths, inner.place, inner.counted, node.steps, number)
  prove every other: FieldNumber {
    if limit_on(table, inner.node, other) is some(found) {
      after.matched_in(found.index, inner.start) == (inner.counted + [number]).count_of(other)
    }
  } by {
    steps_are_apart(table, inner, number, inner, other)
    tell_of_step(table, before, inner, other)
  }
}

// It doesn't touch those of a container around that one.
pub proof fn stay_right_outside(
  table: Table,
  before: Counts,
  after: Counts,
  inner: Container,
  number: FieldNumber,
  outer: Container,
) {
  require paths.is_node_for(table, inner.node, inner.place) and outer.place.size < inner.place.size
  require paths.is_node_for(table, outer.node, outer.place) and are_right(table, before, outer)
  require limit_on(table, inner.node, number) is some(limit)
    and after.differ_only_at(before, limit.index, inner.place.size)
  claim are_right(table, after, outer)

  prove every other: FieldNumber {
    if limit_on(table, outer.node, other) is some(found) {
      after.matched_in(found.index, outer.start) == outer.counted.count_of(other)
    }
  } by {
    steps_are_apart(table, inner, number, outer, other)
  }
}
