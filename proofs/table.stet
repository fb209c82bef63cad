// Describes what each step of `Table.compile` builds, for its proof.

part of paths

spec fn is_leaf(node: Node, path: Int?, id: Int) -> Bool {
  node.path == path
    and node.place is none
    and node.limit is none
    and node.step_count == node.steps.size == 0
    and node.unlisted == id
    and every number: FieldNumber { node.child(number) == id }
}

spec fn has_children(node: Node, draft: Draft, unlisted: Int) -> Bool {
  node.unlisted == unlisted
    and node.steps == draft.children.keys()
    and node.step_count == node.steps.size
    and every number: FieldNumber {
      node.child(number) == (draft.children.get(number) else unlisted)
    }
}

spec fn is_made_from(node: Node, draft: Draft, paths: [List<Step>], first_leaf: Int) -> Bool {
  node.path == wanted.path_of(paths, draft.place)
    and node.place == some(draft.place)
    and is_limit(node.limit, draft.limit)
    and has_children(
      node,
      draft,
      if node.path is some(outer) { first_leaf + outer } else { unwanted },
    )
}

// Each draft has a place of its own, and is linked both ways to the one a step before it.
spec fn is_trie(drafts: [Draft], paths: [List<Step>]) -> Bool {
  drafts.size > 0
    and drafts[0].place.is_empty()
    and drafts[0].parent == unwanted
    and (every draft in drafts { wanted.is_on_a_path(paths, draft.place) })
    and (every draft in drafts { draft.limit == wanted.limit_of(paths, draft.place) })
    and (every index, draft in drafts {
      every before in 0..index { drafts[before].place != draft.place }
    })
    and (every draft in drafts {
      every number, child in draft.children {
        root <= child < root + drafts.size and drafts[child - root].place == draft.place + [number]
      }
    })
    and (every index in 1..drafts.size {
      place = drafts[index].place
      parent = drafts[index].parent - root
      0 <= parent < index
        and not place.is_empty()
        and drafts[parent].place == place[..place.size - 1]
        and drafts[parent].children.get(place[place.size - 1]) == root + index
    })
}

// Each of these paths can be followed to its end, and is marked there and nowhere else.
spec fn has_paths(drafts: [Draft], paths: [List<Step>]) -> Bool {
  every draft in drafts {
    draft.path == paths.find_where(path => wanted.numbers(path) == draft.place)
      and every path in paths { follows(draft, wanted.numbers(path)) }
  }
}

// If a path goes through this draft, its next step is one of the children.
spec fn follows(draft: Draft, path: [Int]) -> Bool {
  if draft.place.size < path.size and draft.place.is_prefix_of(path) {
    draft.children.has(path[draft.place.size])
  } else {
    true
  }
}

// What `draft_trie` needs to know to judge one step of a path.
proof fn step_of_path(paths: [List<Step>], index: Int, at: Int) {
  require 0 <= index < paths.size and 0 <= at < paths[index].size

  spec step = paths[index][at]
  spec place = wanted.numbers(paths[index])[..at] + [step.number]

  claim place == wanted.numbers(paths[index])[..at + 1] and wanted.is_on_a_path(paths, place)
  claim wanted.is_on_a_path(paths[..index], place) or step.limit == wanted.limit_of(paths, place)
  claim not wanted.is_valid(paths, index) or wanted.is_valid_step(paths, paths[index], at)
  claim wanted.have_a_limit(paths) or (step.limit is none and wanted.limit_of(paths, place) is none)
}

proof fn children_are_steps(drafts: [Draft], paths: [List<Step>], index: Int) {
  require is_trie(drafts, paths) and has_paths(drafts, paths) and 0 <= index < drafts.size
  claim limits.are_steps_from(paths, drafts[index].place, drafts[index].children.keys())

  draft = drafts[index]
  prove every number: Int {
    draft.children.has(number) == wanted.is_on_a_path(paths, draft.place + [number])
  }
}

proof fn node_is_limited(nodes: [Node], drafts: [Draft], paths: [List<Step>], id: Int) {
  require wanted.are_valid(paths) and is_trie(drafts, paths) and has_paths(drafts, paths)
  require 0 <= id < nodes.size and nodes.size == root + drafts.size + paths.size
  require is_leaf(nodes[unwanted], none, unwanted)
  require every done, draft in drafts {
    is_made_from(nodes[root + done], draft, paths, root + drafts.size)
  }

  require every done in 0..paths.size {
    is_leaf(nodes[root + drafts.size + done], done, root + drafts.size + done)
  }

  claim has_right_limits(nodes, paths, id)

  first_leaf = root + drafts.size
  if id >= first_leaf {
    prove is_leaf(nodes[id], id - first_leaf, id)  // A leaf has no limit and no steps.
  } else if id >= root {
    draft = drafts[id - root]
    children_are_steps(drafts, paths, id - root)
    limits.step_is_valid(paths, draft.place, 0)
  }
}
