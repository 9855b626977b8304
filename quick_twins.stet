// Spots twins among a small heap's roots, so that only one of them is tried. twins.stet says why
// that's enough. A root's marks are its section's shared objects, and twins have the same marks.
part of heapname

// Writes the ids that have these codes, or 0 for any that isn't shared, and returns where they end.
inline fn Writer.write_marks(
  edit self,
  first_code: Int,
  end_code: Int,
  shared: IdSet,
  to: Int,
  stage: ProofOnly<Stage>,
  root: ProofOnly<Int>,
) -> Int {
  spec objects = stage.section(root).numbered[stage.kept.size..]

  proved require stage.is_valid()
    and stage.graph.size() <= tangle_room
    and 0 <= to <= buffer_size - tangle_room
  proved require 0 <= first_code <= end_code <= one_byte and @queue[first_code..end_code] == objects
  claim never panics
  claim terminates
  claim to <= result <= to + tangle_room
    and @out[to..result] == stage.marks(shared, root)
    and has_changed_only(@out, old @out, to, result)

  proof section_is_valid(stage, root)
  proof numbers_fit(stage.graph, stage.section(root).numbered)
  for i, id in @queue[first_code..end_code] {
    invariant @out[to..to + i] == stage.marks(shared, root)[..i]
      and has_changed_only(@out, old @out, to, to + i)

    @out[to + i] = if shared & id_bit(id) != 0 { id } else { 0 }
  }

  to + end_code - first_code
}

// Whether this is one of some runs of bytes, which all have its size.
inline fn has_run(runs: [u8], run: [u8]) -> Bool {
  claim never panics
  claim terminates
  claim if result { ends_in_runs_with(runs, run) }

  var end = runs.size
  while 0 < run.size <= end {
    if runs[end - run.size..end] == run { return true }
    end -= run.size
  }

  false
}
