// Tests of paths whose steps have limits.

import ../nestpush { BadLimit, BadPath, Table }
import ./driver

fn compile(paths: Str) -> Table { Table.compile_limited(driver.parse(paths)) }

test "a limit below 1 is refused" {
  expect compile("1:0") fails BadLimit.below_one(0)
  expect compile("1:1 2.3:-1") fails BadLimit.below_one(1)
}

test "paths that begin with the same numbers have to agree on those steps' limits" {
  paths = each("1:1.2 1.3", "1.2 1:1.3", "1:1 1:2", "1 1:1.2", "1.40:2.3 1.40:3")
  expect compile(paths) fails BadLimit.conflict(1)
  _ = compile("1:2.2 1:2.3:1 2.3:5")
}

test "it's the first bad path that's named, whether for its numbers or its limits" {
  expect compile("1:1 2 1.2 0") fails BadLimit.conflict(2)
  expect compile("1:1 2 0 1.2") fails BadPath.bad_number(2)
  expect compile("1:1 2 1:1 3:0") fails BadPath.duplicate(2)
  expect "{each(BadLimit.below_one(2), BadLimit.conflict(2))}".starts_with("path 2 ")
}
