// Why no route of a log goes round in a circle, and why routes follow a step that's replaced.
part of heapname

// Each position has a higher rank than its origin, so following origins has to end at a start. Its
// number can't serve, since a replaced step may be from a later position.
spec data Ranks { of: List<Int> }

spec fn Ranks.rise_along(self, last_steps: [Step]) -> Bool {
  @of.size == last_steps.size and every number, step in last_steps {
    @of[number] >= 0
      and (step == no_step or 0 <= step.from < @of.size and @of[step.from] < @of[number])
  }
}

spec fn Ranks.with_one_more(self, step: Step) -> Ranks {
  Ranks { of: @of + [(@of.get(step.from) else 0) + 1] }
}

// The position, and all that's reached through it, are lifted above its new origin.
spec fn PositionLog.ranks_after_replacing(self, number: Int, from: Int) -> Ranks {
  lift = (@ranks.of.get(from) else 0) + 1
  Ranks {
    of: range_list(0, @last_steps.size).map(other => {
      (@ranks.of.get(other) else 0) + if @is_on_route(number, other) { lift } else { 0 }
    }),
  }
}

proof fn routes_follow_suit(log: PositionLog, earlier: PositionLog, number: Int, step: Step) {
  require earlier.has_number(number),
    earlier.has_number(step.from),
    not earlier.is_on_route(number, step.from)
  require log.has_replaced(earlier, number, step)
  claim log.has_rerouted(earlier, number, step)

  prove every other in 0..log.last_steps.size {
    log.route_to(other) == earlier.rerouted(other, number, step)
  } by {
    route_follows_suit(log, earlier, number, step, other)
  }
}

// The induction is along the new route. It includes the new origin's, which hasn't changed.
proof fn route_follows_suit(
  log: PositionLog,
  earlier: PositionLog,
  number: Int,
  step: Step,
  other: Int,
) {
  require earlier.has_number(number),
    earlier.has_number(step.from),
    not earlier.is_on_route(number, step.from)
  require log.has_replaced(earlier, number, step), log.has_number(other)
  claim log.route_to(other) == earlier.rerouted(other, number, step)
  claim if earlier.is_on_route(number, other) {
    earlier.route_to(number).size <= earlier.route_to(other).size
  }

  decreases log.ranks.of[other]

  last = log.last_steps[other]
  if last != no_step { route_follows_suit(log, earlier, number, step, last.from) }
}
