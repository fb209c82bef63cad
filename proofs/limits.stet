// Shows that counting a container's used-up steps is enough to tell when it's spent.

import ../nestpush { Step }
import ../rules/wanted

// Whether these are the numbers of the steps that lead on from a place, with none repeated.
pub spec fn are_steps_from(paths: [List<Step>], place: [Int], steps: [Int]) -> Bool {
  opaque

  (every number in steps { wanted.is_on_a_path(paths, place + [number]) }) and every number: Int {
    steps.count_of(number) == if wanted.is_on_a_path(paths, place + [number]) { 1 } else { 0 }
  }
}

pub spec fn used_up_count(paths: [List<Step>], place: [Int], counted: [Int], steps: [Int]) -> Int {
  opaque

  claim 0 <= result <= steps.size

  steps.count(number => wanted.is_used_up(paths, place, counted, number))
}

pub proof fn step_is_valid(paths: [List<Step>], place: [Int], number: Int) {
  require wanted.are_valid(paths)
  claim if wanted.is_on_a_path(paths, place + [number]) {
    number >= 1 and (wanted.limit_of(paths, place + [number]) else 1) >= 1
  }
}

pub proof fn none_start_used_up(paths: [List<Step>], place: [Int], steps: [Int]) {
  require wanted.are_valid(paths)
  claim used_up_count(paths, place, [], steps) == 0
}

pub proof fn irrelevant_is_spent(paths: [List<Step>], place: [Int]) {
  claim not wanted.is_irrelevant(paths, place) or wanted.is_spent(paths, place, [])

  // No field inside it can lead back to a path.
  if wanted.is_irrelevant(paths, place) {
    prove every number: Int {
      wanted.is_irrelevant(paths, wanted.next_place(paths, place, [], number))
    } by {
      wanted.stays_off_paths(paths, place, number)
    }
  }
}

pub proof fn spent_holds_nothing(paths: [List<Step>], place: [Int], counted: [Int], number: Int) {
  claim not wanted.is_spent(paths, place, counted)
    or wanted.is_irrelevant(paths, wanted.next_place(paths, place, counted, number))
}

pub proof fn starts_spent_if_irrelevant(paths: [List<Step>], place: [Int]) {
  require wanted.are_valid(paths) and not place.is_empty()
  claim wanted.is_spent(paths, place, []) == wanted.is_irrelevant(paths, place)

  if wanted.path_of(paths, place) is none
      and paths.find_where(path => place.is_prefix_of(wanted.numbers(path))) is some(index) {
    numbers = wanted.numbers(paths[index])
    next = numbers[place.size]
    step_is_valid(paths, place, next)
    prove not wanted.is_irrelevant(paths, wanted.next_place(paths, place, [], next))
  }
}

pub proof fn spent_when_all_are_used_up(
  paths: [List<Step>],
  place: [Int],
  counted: [Int],
  steps: [Int],
) {
  require wanted.are_valid(paths) and are_steps_from(paths, place, steps)
  claim wanted.is_spent(paths, place, counted)
    == (wanted.path_of(paths, place) is none
      and used_up_count(paths, place, counted, steps) == steps.size)

  if wanted.is_spent(paths, place, counted) {
    // A step that wasn't used up could still give something.
    prove every at in 0..steps.size { wanted.is_used_up(paths, place, counted, steps[at]) } by {
      spent_holds_nothing(paths, place, counted, steps[at])
    }
  } else if wanted.path_of(paths, place) is none {
    step_is_valid(paths, place, 0)
  }
}

pub proof fn counting_uses_up_one(
  paths: [List<Step>],
  place: [Int],
  counted: [Int],
  steps: [Int],
  number: Int,
) {
  require not wanted.is_used_up(paths, place, counted, number)
  decreases steps.size
  claim used_up_count(paths, place, counted + [number], steps)
    == used_up_count(paths, place, counted, steps)
      + (if wanted.is_used_up(paths, place, counted + [number], number) {
        steps.count_of(number)
      } else {
        0
      })

  if not steps.is_empty() {
    counting_uses_up_one(paths, place, counted, steps[..steps.size - 1], number)
  }
}
