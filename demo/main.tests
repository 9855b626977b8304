import server/scenarios { CommandResult, run_command }

// Each disk can be on any of four pegs. Burnside's lemma counts those arrangements up to the order
// of three pegs, and the fewest moves are the Frame-Stewart numbers.
test "the search meets each position exactly once" {
  for disks, fewest_moves in [0, 1, 3, 5, 9, 13, 17, 25] {
    positions = (4.pow(disks) + 3 * 2.pow(disks) + 2) / 6
    summary = explore(disks)
    expect summary.positions == positions and summary.solution.size == fewest_moves
  }
}

test "a count of one is singular" {
  expect report(0)[0] == "1 position, and a solution in 0 moves"
  expect report(1)[0] == "2 positions, and a solution in 1 move"
  expect report(2)[0] == "5 positions, and a solution in 3 moves"
}

test "anything but one count of disks gets the usage line" with scenarios {
  arguments = each("", "-1", "x", "1 2")
  scenarios.run(main, autostart: false, () => {
    expect run_command(arguments) == CommandResult { exit_code: 2, stderr: "usage: hanoi DISKS\n" }
  })
}
