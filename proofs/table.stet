// Describes what each step of `Table.compile` builds, for its proof.

part of paths

spec fn is_leaf(node: Node, path: Int?, id: Int) -> Bool {
  node.path == path
    and node.place is none
    and every number: FieldNumber { node.child(number) == id }
}

spec fn has_children(node: Node, draft: Draft, unlisted: Int) -> Bool {
  every number: FieldNumber {
    node.child(number) == (draft.children.get(number) else unlisted)
  }
}

spec fn is_made_from(node: Node, draft: Draft, paths: [List<Step>], first_leaf: Int) -> Bool {
  node.path == wanted.path_of(paths, draft.place)
    and node.place == some(draft.place)
    and has_children(
      node,
      draft,
      if node.path is some(outer) { first_leaf + outer } else { unwanted },
    )
}

// Each draft has a place of its own, and is linked both ways to the one a step before it.
spec fn is_trie(drafts: [Draft], paths: [List<Step>]) -> Bool {
  drafts.size > 0
    and drafts[0].place.is_empty()
    and drafts[0].parent == unwanted
    and (every draft in drafts { wanted.is_on_a_path(paths, draft.place) })
    and (every index, draft in drafts {
      every before in 0..index { drafts[before].place != draft.place }
    })
    and (every draft in drafts {
      every number, child in draft.children {
        root <= child < root + drafts.size and drafts[child - root].place == draft.place + [number]
      }
    })
    and (every index in 1..drafts.size {
      place = drafts[index].place
      parent = drafts[index].parent - root
      0 <= parent < index
        and not place.is_empty()
        and drafts[parent].place == place[..place.size - 1]
        and drafts[parent].children.get(place[place.size - 1]) == root + index
    })
}

// Each of these paths can be followed to its end, and is marked there and nowhere else.
spec fn has_paths(drafts: [Draft], paths: [List<Step>]) -> Bool {
  every draft in drafts {
    draft.path == paths.find_where(path => wanted.numbers(path) == draft.place)
      and every path in paths { follows(draft, wanted.numbers(path)) }
  }
}

// If a path goes through this draft, its next step is one of the children.
spec fn follows(draft: Draft, path: [Int]) -> Bool {
  if draft.place.size < path.size and draft.place.is_prefix_of(path) {
    draft.children.has(path[draft.place.size])
  } else {
    true
  }
}
