// Defines for the proofs which fields a list of paths asks for. A field's place is the numbers of
// the containers around it, from the outside in, and then its own. The message's place is empty.

import ../nestpush { Step }

// The place that a path goes to.
pub spec fn numbers(path: [Step]) -> [Int] {
  opaque

  claim result.size == path.size

  path.map(step => step.number)
}

pub spec fn without_limits(paths: [List<Int>]) -> [List<Step>] {
  paths.map(path => path.map(number => Step { number }))
}

pub spec fn have_a_limit(paths: [List<Step>]) -> Bool {
  any path in paths {
    any step in path { step.limit is not none }
  }
}

// The lists of paths that can be compiled.
pub spec fn are_valid(paths: [List<Step>]) -> Bool {
  every index in 0..paths.size { is_valid(paths, index) }
}

pub spec fn is_valid(paths: [List<Step>], index: Int) -> Bool {
  opaque

  require 0 <= index < paths.size

  path = paths[index]
  not path.is_empty()
    and (every at in 0..path.size { is_valid_step(paths, path, at) })
    and (every earlier in 0..index { numbers(paths[earlier]) != numbers(path) })
}

pub spec fn is_valid_step(paths: [List<Step>], path: [Step], at: Int) -> Bool {
  require 0 <= at < path.size

  1 <= path[at].number < 1 << 62
    and (path[at].limit else 1) >= 1
    and path[at].limit == limit_of(paths, numbers(path)[..at + 1])
}

// The limit on the step to a place, in the first path that takes that step.
pub spec fn limit_of(paths: [List<Step>], place: [Int]) -> Int? {
  opaque

  claim result is none or is_on_a_path(paths, place)

  if place.is_empty() { return none }
  first = try paths.find_where(path => place.is_prefix_of(numbers(path)))
  paths[first][place.size - 1].limit
}

// The position of the longest path that a field is at or inside, or none if it isn't wanted.
pub spec fn path_of(paths: [List<Step>], place: [Int]) -> Int? {
  claim if result is some(index) {
    0 <= index < paths.size and numbers(paths[index]).is_prefix_of(place)
  }

  claim every path in paths {
    if not path.is_empty() and numbers(path).is_prefix_of(place) {
      result is some(index) and path.size <= paths[index].size
    }
  }

  if place.is_empty() { return none }
  paths.find_where(path => numbers(path) == place) else path_of(paths, place[..place.size - 1])
}

// Whether this is the message, or a place that some path goes to or through.
pub spec fn is_on_a_path(paths: [List<Step>], place: [Int]) -> Bool {
  place.is_empty() or any path in paths { place.is_prefix_of(numbers(path)) }
}

// Whether a field isn't wanted, and can't hold one that is.
pub spec fn is_irrelevant(paths: [List<Step>], place: [Int]) -> Bool {
  path_of(paths, place) is none and not is_on_a_path(paths, place)
}

// Once a place has left all the paths, going deeper changes nothing.
pub proof fn stays_off_paths(paths: [List<Step>], place: [Int], number: Int) {
  claim is_on_a_path(paths, place) or not is_on_a_path(paths, place + [number])
  claim is_on_a_path(paths, place + [number])
    or path_of(paths, place + [number]) == path_of(paths, place)
}

// Whether the step with this number has reached its limit, in a container at a place. `counted` has
// the number of each field there that has counted toward a limit.
pub spec fn is_used_up(paths: [List<Step>], place: [Int], counted: [Int], number: Int) -> Bool {
  limit_of(paths, place + [number]) is some(limit) and counted.count_of(number) >= limit
}

// The place of that container's next field. One that's past its limit is treated as if no path
// named it, so its place ends in 0, which no valid path has.
pub spec fn next_place(paths: [List<Step>], place: [Int], counted: [Int], number: Int) -> [Int] {
  place + [if is_used_up(paths, place, counted, number) { 0 } else { number }]
}

// Whether that container isn't wanted, and no further field of it could be or hold one that is.
pub spec fn is_spent(paths: [List<Step>], place: [Int], counted: [Int]) -> Bool {
  opaque

  claim not result or path_of(paths, place) is none

  path_of(paths, place) is none and every number: Int {
    is_irrelevant(paths, next_place(paths, place, counted, number))
  }
}
