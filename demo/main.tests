// Each disk can be on any of four pegs. Burnside's lemma counts those arrangements up to the order
// of three pegs, and the fewest moves are the Frame-Stewart numbers.
test "the search meets each position exactly once" {
  for disks, fewest_moves in [0, 1, 3, 5, 9, 13, 17, 25] {
    positions = (4.pow(disks) + 3 * 2.pow(disks) + 2) / 6
    summary = explore(disks)
    expect summary.positions == positions and summary.solution.size == fewest_moves
  }
}
