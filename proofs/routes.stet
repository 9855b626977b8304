// Why no route of a log goes round in a circle.
part of heapname

// Each position has a higher rank than its origin, so following origins has to end at a start. Its
// number can't serve, since a replaced step may be from a later position.
spec data Ranks { of: List<Int> }

spec fn Ranks.rise_along(self, last_steps: [Step]) -> Bool {
  @of.size == last_steps.size and every number, step in last_steps {
    @of[number] >= 0
      and (step == no_step or 0 <= step.from < @of.size and @of[step.from] < @of[number])
  }
}

spec fn Ranks.with_one_more(self, step: Step) -> Ranks {
  Ranks { of: @of + [(@of.get(step.from) else 0) + 1] }
}

// The position, and all that's reached through it, are lifted above its new origin.
spec fn PositionLog.ranks_after_replacing(self, number: Int, from: Int) -> Ranks {
  lift = (@ranks.of.get(from) else 0) + 1
  Ranks {
    of: range_list(0, @last_steps.size).map(other => {
      (@ranks.of.get(other) else 0) + if @is_on_route(number, other) { lift } else { 0 }
    }),
  }
}
