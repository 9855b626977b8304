// Few values make for names that are equal, or that begin alike.
type Byte = u8 where it < 3

test "a table agrees with a list that's searched from the start" (names: List<List<Byte>>) {
  var table = NameTable(), model = List<List<u8>>()
  for drawn in names {
    name = drawn.map(byte => u8(byte))
    expect table.find(name) == model.find(name)
    if not model.has(name) {
      table.add(name)
      model.push(name)
    }
  }

  expect List.filled_by(table.size(), number => table.name(number)) == model
}

test "every name keeps its number as the table grows" {
  var table = NameTable()
  for number in 0..20_000 {
    expect table.find("{number}") is none
    table.add("{number}")
  }

  for number in 0..20_000 { expect table.find("{number}") == number }
}
