// Runs the demo with 12 disks, and plays the moves that it prints on plain lists.
import ../demo/main as demo

const disks = 12

fn main() {
  lines = demo.report(disks)
  if lines[0] != "2,798,251 positions, and a solution in 81 moves" { panic("it said {lines[0]}") }
  if lines[1] != "The disks start on peg 1, and end on peg 0." { panic("it said {lines[1]}") }
  if lines.size != 2 + 81 { panic("it printed {lines.size} lines") }

  tower = List.filled_by(disks, i => disks - i)
  var pegs: List<List<Int>> = [[], tower, [], []]
  for line in lines[2..] {
    (from, to) = parse_move(line) else panic("this isn't a move: {line}")
    disk = pegs[from].pop() else panic("there's no disk for {line}")
    if pegs[to].last() is some(top) and top < disk { panic("{line} covers a smaller disk") }
    pegs[to].push(disk)
  }

  if pegs[0] != tower { panic("the pegs end as {pegs}") }
}

fn parse_move(line: Str) -> (Int, Int)? {
  ["peg", from, "to", "peg", to] = line.words().list() else return none
  (try from.to_int(), try to.to_int())
}
