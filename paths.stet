// Compiles the wanted paths into a table that the decoder steps through, one lookup for each field.
//
// The table is a trie. A field's node depends only on its container's node and its own number.

import ./format { FieldNumber }

// The field numbers below this have one-byte tags, and are looked up without a search.
pub const direct_numbers = 32

pub type NodeId = Size

// The node of a field that isn't wanted and can't hold anything that is.
pub const unwanted: NodeId = 0

// The node of the message itself.
pub const root: NodeId = 1

// Each case has the position of the path in the list.
pub type BadPath = empty(Size) | bad_number(Size) | duplicate(Size)

BadPath is Shown {
  fn text(self) -> Text {
    match self {
      :empty(path) => "path {path} is empty"
      :bad_number(path) => "path {path} has a field number outside 1 to {format.max_field_number}"
      :duplicate(path) => "path {path} is the same as an earlier one"
    }
  }
}

data Edge { number: FieldNumber, target: NodeId }

pub type Node {
  // The longest wanted path that the field is at or inside, or none if it's only on the way to one.
  pub readonly path: Size?,
  direct: [NodeId; direct_numbers],
  sorted: List<Edge>,
  unlisted: NodeId,
}

// A copy shares the nodes, so many decoders can use one table.
pub type Table { nodes: Frozen<List<Node>> }

// Each path lists field numbers from the outside in. A path to a container asks for all it holds.
pub fn Table.compile(paths: [List<Int>]) -> Table fails BadPath {
  var nodes: List<Node> = [leaf(none, unwanted)]
  drafts = draft_trie(paths)
  for draft in drafts { nodes.push(leaf(draft.path, unwanted)) }

  // A parent always comes before its children, so it has inherited its path by its own turn.
  for index, draft in drafts {
    id = root + index
    path = nodes[id].path
    if path is not none {
      unlisted = nodes.size
      nodes.push(leaf(path, unlisted))
      nodes[id] = leaf(path, unlisted)
    }

    for number, child in draft.children {
      nodes[id].link(number, root + child)
      if nodes[root + child].path is none { nodes[root + child].path = path }
    }

    nodes[id].sorted.sort_by(edge => edge.number)
  }

  Table { nodes: Frozen.of(nodes) }
}

// This isn't a method, since the package's users would then see it.
pub inline fn node(table: Table, id: NodeId) -> read Node { table.nodes.value[id] }

// Returns the node of a field in this container.
pub inline fn Node.child(self, number: FieldNumber) -> NodeId {
  if number < direct_numbers { return @direct[number] }
  at = @sorted.partition_point(edge => edge.number < number)
  if @sorted.get(at) is some(edge) and edge.number == number { edge.target } else { @unlisted }
}

fn leaf(path: Size?, unlisted: NodeId) -> Node {
  Node { path, direct: [unlisted; direct_numbers], sorted: [], unlisted }
}

fn Node.link(edit self, number: FieldNumber, target: NodeId) {
  if number < direct_numbers {
    @direct[number] = target
  } else {
    @sorted.push(Edge { number, target })
  }
}

// One prefix of the wanted paths. Its children are positions in the list of drafts.
data Draft { path: Size? = none, children: Map<FieldNumber, Size> = Map() }

fn draft_trie(paths: [List<Int>]) -> List<Draft> fails BadPath {
  var drafts: List<Draft> = [Draft {}]
  for index, path in paths {
    if path.is_empty() { fail :empty(index) }
    var at = 0
    for step in path {
      number = FieldNumber.of(step) else fail :bad_number(index)
      fresh = drafts.size
      at = drafts[at].children.get_or_insert(number, fresh)
      if at == fresh { drafts.push(Draft {}) }
    }

    if drafts[at].path is not none { fail :duplicate(index) }
    drafts[at].path = index
  }

  drafts
}
