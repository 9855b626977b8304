// These come from the package's first version. People keep names, so they must never change.
test "each search finds the names that it always has" {
  retreat = each(Retreat.all)
  (puzzle, positions, moves, digest) = each(
    (PuzzleName.tubes, 5375, 9001, u64(12_376_807_807_316_134_965)),
    (PuzzleName.boxes, 4333, 9000, u64(13_554_563_580_042_155_007)),
    (PuzzleName.pieces, 3858, 9004, u64(6_555_859_572_694_457_392)),
  )

  expect search(puzzle, retreat, 3000) == Summary { positions, moves, digest }
}
