// A name is a few runs of one byte, so many are equal or begin alike. Its board may end anywhere.
type Byte = u8 where it < 2
type Count = Int where 0 <= it <= 4
data Drawn { runs: List<Byte>, board_runs: Count }

const run_size = least_board_size / 2

test "a table agrees with a list that's searched from the start" (names: List<Drawn>) {
  var table = NameTable(), model = List<List<u8>>()
  for drawn in names {
    name = drawn.runs.first_items(4).flat_map(byte => List.filled(run_size, u8(byte)))
    expect table.find(name) == model.find(name)
    model.push_unique(name)
    expect table.find_or_add(name, drawn.board_runs * run_size) == model.find(name)
  }

  var loaded = List<u8>()
  expect table.size() == model.size
  for number, name in model {
    table.load(number, edit loaded)
    expect loaded == name
  }
}

// Every other name has one of a few boards.
fn numbered_name(number: Int) -> Text { "{number % 10}".repeat(number % 2 * 40) + "{number}" }

test "every name keeps its number as the table grows" {
  var table = NameTable()
  for number in 0..20_000 {
    expect table.find(numbered_name(number)) is none
    expect table.find_or_add(numbered_name(number), 40) == number
  }

  for number in 0..20_000 { expect table.find(numbered_name(number)) == number }
}
