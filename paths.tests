fn walk(table: Table, numbers: [Int]) -> NodeId {
  var id = root
  for number in numbers { id = node(table, id).child(number) }
  id
}

fn path_of(table: Table, numbers: [Int]) -> Size? { node(table, walk(table, numbers)).path }

test "a field belongs to the longest path that it's at or inside" {
  table = Table.compile([[2, 3, 4], [2], [7, 1]])
  expect path_of(table, [2]) == 1
  expect path_of(table, [2, 3]) == 1
  expect path_of(table, [2, 9, 3, 4]) == 1
  expect path_of(table, [2, 3, 4, 100]) == 0
  expect path_of(table, [7]) is none and walk(table, [7]) != unwanted
  expect walk(table, [7, 2]) == unwanted and walk(table, [1, 2]) == unwanted
}

test "a bad path is refused, by its position" {
  expect Table.compile([[1], []]) fails :empty(1)
  expect Table.compile([[1, each(0, -1, 1 << 62)]]) fails :bad_number(0)
  expect Table.compile([[1, 40], [1], [1, 40]]) fails :duplicate(2)
}

test "it's the first bad path that's named, wherever it is in the list" {
  at = each(1..4)
  good = List.filled_by(at, i => [7, i + 1] + List<Int>())
  expect Table.compile(good + [[], [0]]) fails :empty(at)
  expect Table.compile(good + [[7, 0], []]) fails :bad_number(at)
  expect Table.compile(good + [[7, 1], []]) fails :duplicate(at)
}

// These fall on both sides of the direct lookup's limit, and aren't in order.
const sample_numbers: List<Int> = [1000, 1, format.max_field_number, 31, 32]

type Pick = Int where 0 <= it < 5
type Picks = List<Pick> where 1 <= it.size <= 3

test "the table agrees with a search of the paths" (picked: List<Picks>) {
  paths = Set.of(picked.map(picks => picks.map(pick => sample_numbers[pick]))).keys()
  table = Table.compile(paths)
  var fields: List<List<Int>> = [[]]
  for _ in 0..4 {
    fields = fields.flat_map(field => sample_numbers.map(number => field + [number]))
    for field in fields {
      around = paths.filter(path => field.first_items(path.size) == path)
      leads_to_one = paths.any(path => path.first_items(field.size) == field)
      longest = around.max_by(path => path.size)
      expect path_of(table, field).map(index => copy paths[index]) == longest
      expect (walk(table, field) == unwanted) == (around.is_empty() and not leads_to_one)
    }
  }
}

test "a table may have no paths, or many, or a long one" {
  expect walk(Table.compile([]), [1]) == unwanted

  many = Table.compile(List.filled_by(5000, i => [10_000 - 2 * i] + List<Int>()))
  for i in 0..5000 {
    expect path_of(many, [10_000 - 2 * i]) == i and walk(many, [9999 - 2 * i]) == unwanted
  }

  long = List.filled(5000, 3)
  expect path_of(Table.compile([long]), long) == 0
}
