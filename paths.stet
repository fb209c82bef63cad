// Compiles the wanted paths into a table that the decoder steps through, one lookup for each field.
//
// The table is a trie. A field's node depends only on its container's node and its own number,
// unless the decoder finds that it's past that node's limit.

part proofs/table

import ./format { FieldNumber }
import ./proofs/limits
import ./rules/wanted

// The field numbers below this have one-byte tags, and are looked up without a search.
pub const direct_numbers = 32

pub type NodeId = Size

// The node of a field that isn't wanted and can't hold anything that is.
pub const unwanted: NodeId = 0

// The node of the message itself.
pub const root: NodeId = 1

// One step of a path. With a limit, it only matches that many fields in each container: the first
// ones with its number, of any kind.
pub data Step { number: Int, limit: Int? = none }

// Each case has the position of the path in the list.
pub type BadPath = empty(Size) | bad_number(Size) | duplicate(Size)

BadPath is Shown {
  fn text(self) -> Text {
    match self {
      :empty(path) => "path {path} is empty"
      :bad_number(path) => "path {path} has a field number outside 1 to {format.max_field_number}"
      :duplicate(path) => "path {path} is the same as an earlier one"
    }
  }
}

// These aren't cases of BadPath, so that a program with no limits doesn't have to handle them.
pub type BadLimit = below_one(Size) | conflict(Size)

BadLimit is Shown {
  fn text(self) -> Text {
    match self {
      :below_one(path) => "path {path} has a limit below 1"
      :conflict(path) => "path {path} disagrees with an earlier one about a step's limit"
    }
  }
}

// A table numbers its limits from 0, and each decoder keeps its own count for each of them.
pub data Limit { most: Int, index: Size }

data Edge { number: FieldNumber, target: NodeId }

pub type Node {
  // The longest wanted path that the field is at or inside, or none if it's only on the way to one.
  pub readonly path: Size?,
  pub readonly limit: Limit? = none,  // That of the step that leads here.
  pub readonly step_count: Size = 0,  // How many steps lead on from here.
  pub readonly unlisted: NodeId,      // The node of a child that none of them matches.
  direct: [NodeId; direct_numbers],
  sorted: List<Edge>,

  // A place that's on a path has a node of its own. This is none in the nodes that the rest share.
  place: ProofOnly<List<Int>?>,
  pub readonly steps: ProofOnly<List<FieldNumber>> = proof_only([]),
}

// A copy shares the nodes, so many decoders can use one table.
pub type Table {
  nodes: Frozen<List<Node>>,
  limit_count: Size,
  pub readonly paths: ProofOnly<List<List<Step>>>,
}
  // Stepping from the root by a field's place leads to a node that says what the paths do.
  claim stands_for(@nodes.value, @paths, root, [])
  claim every id in 0..@nodes.value.size { has_right_children(@nodes.value, @paths, id) }
  claim wanted.are_valid(@paths)
  claim every id in 0..@nodes.value.size { has_right_limits(@nodes.value, @paths, id) }
  claim are_numbered(@nodes.value, @limit_count)

// Whether a node gives the right answers for the fields at a place.
spec fn stands_for(nodes: [Node], paths: [List<Step>], id: Int, place: [Int]) -> Bool {
  0 <= id < nodes.size
    and nodes[id].path == wanted.path_of(paths, place)
    and (id == unwanted) == wanted.is_irrelevant(paths, place)
    and nodes[id].place == if wanted.is_on_a_path(paths, place) { some(place) } else { none }
}

spec fn has_right_children(nodes: [Node], paths: [List<Step>], id: Int) -> Bool {
  require 0 <= id < nodes.size

  every number: FieldNumber {
    match nodes[id].place {
      some(place) => stands_for(nodes, paths, nodes[id].child(number), place + [number])
      none => nodes[id].child(number) == id
    }
  }
}

spec fn has_right_limits(nodes: [Node], paths: [List<Step>], id: Int) -> Bool {
  opaque

  require 0 <= id < nodes.size

  nodes[id].step_count == nodes[id].steps.size and match nodes[id].place {
    some(place) => is_limit(nodes[id].limit, wanted.limit_of(paths, place))
      and limits.are_steps_from(paths, place, nodes[id].steps)
      and stands_for(nodes, paths, nodes[id].unlisted, place + [0])
    none => nodes[id].limit is none and nodes[id].steps.is_empty() and nodes[id].unlisted == id
  }
}

pub spec fn is_limit(limit: Limit?, most: Int?) -> Bool {
  if limit is some(found) { most == some(found.most) } else { most is none }
}

// Each limit has an index of its own.
spec fn are_numbered(nodes: [Node], limit_count: Int) -> Bool {
  opaque

  every id in 0..nodes.size {
    if nodes[id].limit is some(limit) {
      limit.index < limit_count and every earlier in 0..id {
        if nodes[earlier].limit is some(other) { other.index < limit.index }
      }
    }
  }
}

pub spec fn has_node(table: Table, id: Int) -> Bool { 0 <= id < table.nodes.value.size }

// Whether the decoder may use this node for the fields at a place.
pub spec fn is_node_for(table: Table, id: Int, place: [Int]) -> Bool {
  opaque

  claim if result {
    has_node(table, id)
      and table.nodes.value[id].path == wanted.path_of(table.paths, place)
      and (id == unwanted) == wanted.is_irrelevant(table.paths, place)
  }

  stands_for(table.nodes.value, table.paths, id, place)
}

pub proof fn child_is_for_field(table: Table, id: NodeId, place: [Int], number: FieldNumber) {
  require is_node_for(table, id, place)
  claim is_node_for(table, table.nodes.value[id].child(number), place + [number])
}

pub proof fn node_has_limits(table: Table, id: NodeId, place: [Int]) {
  require is_node_for(table, id, place)

  spec found = table.nodes.value[id]

  claim is_limit(found.limit, wanted.limit_of(table.paths, place))
  claim if found.limit is some(limit) { limit.index < table.limit_count }
  claim limits.are_steps_from(table.paths, place, found.steps)
    and found.step_count == found.steps.size
  claim is_node_for(table, found.unlisted, place + [0])
}

pub proof fn limits_are_apart(table: Table, one: NodeId, other: NodeId) {
  require has_node(table, one) and has_node(table, other)
  claim if table.nodes.value[one].limit is some(first)
      and table.nodes.value[other].limit is some(second) {
    one == other or first.index != second.index
  }
}

pub proof fn limit_has_one_place(table: Table, id: NodeId, place: [Int], other: [Int]) {
  require is_node_for(table, id, place) and is_node_for(table, id, other)
  claim table.nodes.value[id].limit is none or place == other
}

// Each path lists field numbers from the outside in. A path to a container asks for all it holds.
pub fn Table.compile(paths: [List<Int>]) -> Table fails BadPath {
  claim succeeds == wanted.are_valid(wanted.without_limits(paths))
  claim if succeeds { result.paths == wanted.without_limits(paths) }

  steps = paths.map(path => path.map(number => Step { number }))
  Table.compile_limited(steps) catch BadLimit(_) {
    panic("a limit was refused, but there are none")
  }
}

// The same, but any step may have a limit. Paths that begin with the same numbers have to agree on
// the limits of those steps.
pub fn Table.compile_limited(paths: [List<Step>]) -> Table fails BadPath | BadLimit {
  claim succeeds == wanted.are_valid(paths)
  claim if succeeds { result.paths == paths }
  claim if fails BadLimit(_) { wanted.have_a_limit(paths) }

  drafts = draft_trie(paths)

  // After the drafts' nodes, each path has one for the unlisted fields that are inside it.
  first_leaf = root + drafts.size
  var nodes: List<Node> = [leaf(none, unwanted)], limit_count: Size = 0
  for index, draft in drafts {
    invariant nodes.size == root + index and is_leaf(nodes[unwanted], none, unwanted)
    invariant every done in 0..index {
      is_made_from(nodes[root + done], drafts[done], paths, first_leaf)
    }

    invariant limit_count <= index and are_numbered(nodes, limit_count)

    // A parent always comes before its children, so it has inherited its path by now.
    path = draft.path else nodes[draft.parent].path
    unlisted = if path is some(outer) { first_leaf + outer } else { unwanted }
    limit = draft.limit.map(most => Limit { most, index: limit_count })
    if limit is not none { limit_count += 1 }
    nodes.push(branch(draft, path, limit, unlisted))
  }

  for index in 0..paths.size {
    invariant nodes.size == first_leaf + index and is_leaf(nodes[unwanted], none, unwanted)
    invariant every done, draft in drafts {
      is_made_from(nodes[root + done], draft, paths, first_leaf)
    }

    invariant every done in 0..index { is_leaf(nodes[first_leaf + done], done, first_leaf + done) }
    invariant are_numbered(nodes, limit_count)

    nodes.push(leaf(index, nodes.size))
  }

  prove every id in 0..nodes.size { has_right_limits(nodes, paths, id) } by {
    node_is_limited(nodes, drafts, paths, id)
  }

  Table { nodes: Frozen.of(nodes), limit_count, paths: proof_only(paths) }
}

// This isn't a method, since the package's users would then see it. If it were `pub`, each of their
// releases would have to prove the decoder again, to meet the `proved require`.
internal fn node(table: Table, id: NodeId) -> read Node {
  proved require has_node(table, id)

  table.nodes.value[id]
}

internal fn limits_in(table: Table) -> Size { table.limit_count }

// Returns the node of a field in this container.
pub inline fn Node.child(self, number: FieldNumber) -> NodeId {
  if number < direct_numbers { return @direct[number] }
  at = @sorted.partition_point(edge => edge.number < number)
  if @sorted.get(at) is some(edge) and edge.number == number { edge.target } else { @unlisted }
}

fn leaf(path: Size?, id: NodeId) -> Node {
  claim is_leaf(result, path, id)

  Node { path, direct: [id; direct_numbers], sorted: [], unlisted: id, place: proof_only(none) }
}

fn branch(draft: Draft, path: Size?, limit: Limit?, unlisted: NodeId) -> Node {
  claim result.path == path and result.place == some(draft.place)
  claim has_children(result, draft, unlisted) and result.limit == limit

  var direct = [unlisted; direct_numbers], sorted = List<Edge>()
  for number, child in draft.children {
    invariant every small in 0..direct_numbers {
      _rest.has(small) or direct[small] == (draft.children.get(small) else unlisted)
    }

    invariant every edge in sorted { draft.children.get(edge.number) == edge.target }
    invariant every large, _ in draft.children {
      _rest.has(large) or large < direct_numbers or any edge in sorted { edge.number == large }
    }

    if number < direct_numbers {
      direct[number] = child
    } else {
      sorted.push(Edge { number, target: child })
    }
  }

  sorted.sort_by(edge => edge.number)

  // This is what the search in `child` relies on.
  prove every j in 0..sorted.size {
    every i in 0..j { sorted[i].number <= sorted[j].number }
  }

  Node {
    path,
    limit,
    step_count: draft.children.size,
    unlisted,
    direct,
    sorted,
    place: proof_only(some(draft.place)),
    steps: proof_only(draft.children.keys()),
  }
}

// One prefix of the wanted paths. The draft at position `index` becomes the node `root + index`.
data Draft {
  parent: NodeId,
  path: Size? = none,
  limit: Int? = none,
  children: Map<FieldNumber, NodeId> = Map(),
  place: ProofOnly<List<Int>>,
}

fn draft_trie(paths: [List<Step>]) -> List<Draft> fails BadPath | BadLimit {
  claim succeeds == wanted.are_valid(paths)
  claim if succeeds { is_trie(result, paths) and has_paths(result, paths) }
  claim if fails BadLimit(_) { wanted.have_a_limit(paths) }

  var drafts: List<Draft> = [Draft { parent: unwanted, place: proof_only([]) }]
  for index, path in paths {
    invariant every earlier in 0..index { wanted.is_valid(paths, earlier) }
    invariant is_trie(drafts, paths) and has_paths(drafts, paths[..index])

    if path.is_empty() { fail BadPath.empty(index) }
    var at: Size = 0
    for done, step in path {
      invariant is_trie(drafts, paths) and has_paths(drafts, paths[..index])
      invariant at < drafts.size and drafts[at].place == wanted.numbers(path)[..done]
      invariant every earlier in 0..done { wanted.is_valid_step(paths, path, earlier) }
      invariant every draft in drafts {
        draft.place.size >= done or follows(draft, wanted.numbers(path))
      }

      proof step_of_path(paths, index, done)
      number = FieldNumber.of(step.number) else fail BadPath.bad_number(index)
      if step.limit is some(most) and most < 1 { fail BadLimit.below_one(index) }
      at = add_child(
        edit drafts,
        at,
        number,
        step.limit,
        proof_only(paths),
        proof_only(paths[..index]),
      )
      if drafts[at].limit != step.limit { fail BadLimit.conflict(index) }
    }

    if drafts[at].path is not none { fail BadPath.duplicate(index) }
    drafts[at].path = index
  }

  drafts
}

// Returns the position of a draft's child, which is added with this limit if it's new.
fn add_child(
  edit drafts: List<Draft>,
  at: Size,
  number: FieldNumber,
  limit: Int?,
  paths: ProofOnly<List<List<Step>>>,
  earlier: ProofOnly<List<List<Step>>>,
) -> Size {
  proved require at < drafts.size and is_trie(drafts, paths) and has_paths(drafts, earlier)
  proved require wanted.is_on_a_path(paths, drafts[at].place + [number])
  proved require wanted.is_on_a_path(earlier, drafts[at].place + [number])
    or limit == wanted.limit_of(paths, drafts[at].place + [number])
  claim is_trie(drafts, paths) and has_paths(drafts, earlier)
  claim result < drafts.size and drafts[result].place == (old drafts)[at].place + [number]
  claim drafts.size == old drafts.size
    or (drafts.size == old drafts.size + 1 and result == old drafts.size)
  claim every index, before in old drafts {
    drafts[index].place == before.place
      and every key, _ in before.children { drafts[index].children.has(key) }
  }

  claim drafts[at].children.has(number)

  if drafts[at].children.get(number) is some(child) { return child - root }
  spec place = drafts[at].place + [number]
  prove every draft in drafts { draft.place != place }
  prove every path in earlier { not place.is_prefix_of(wanted.numbers(path)) }
  drafts[at].children[number] = root + drafts.size
  drafts.push(Draft { parent: root + at, limit, place: proof_only(place) })
  drafts.size - 1
}
