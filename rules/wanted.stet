// Defines for the proofs which fields a list of paths asks for. A field's place is the numbers of
// the containers around it, from the outside in, and then its own. The message's place is empty.

// The lists of paths that can be compiled.
pub spec fn are_valid(paths: [List<Int>]) -> Bool {
  every index, path in paths {
    not path.is_empty()
      and (every number in path { 1 <= number < 1 << 62 })
      and (every earlier in 0..index { paths[earlier] != path })
  }
}

// The position of the longest path that a field is at or inside, or none if it isn't wanted.
pub spec fn path_of(paths: [List<Int>], place: [Int]) -> Int? {
  claim if result is some(index) { 0 <= index < paths.size and paths[index].is_prefix_of(place) }
  claim every path in paths {
    if not path.is_empty() and path.is_prefix_of(place) {
      result is some(index) and path.size <= paths[index].size
    }
  }

  if place.is_empty() { return none }
  paths.find_where(path => path == place) else path_of(paths, place[..place.size - 1])
}

// Whether this is the message, or a place that some path goes to or through.
pub spec fn is_on_a_path(paths: [List<Int>], place: [Int]) -> Bool {
  place.is_empty() or any path in paths { place.is_prefix_of(path) }
}

// Whether a field isn't wanted, and can't hold one that is.
pub spec fn is_irrelevant(paths: [List<Int>], place: [Int]) -> Bool {
  path_of(paths, place) is none and not is_on_a_path(paths, place)
}

// Once a place has left all the paths, going deeper changes nothing.
pub proof fn stays_off_paths(paths: [List<Int>], place: [Int], number: Int) {
  claim is_on_a_path(paths, place) or not is_on_a_path(paths, place + [number])
  claim is_on_a_path(paths, place + [number])
    or path_of(paths, place + [number]) == path_of(paths, place)
}
