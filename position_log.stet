// Keeps the positions that a search has seen, and a way to get to each.
part of heapname

// Positions are numbered from 0, in the order that they're first entered.
pub type PositionLog {
  layout: Layout,
  collector: Collector,
  names: NameTable,
  last_steps: List<Step>,  // The step that led to each position.
  loaded: List<u8> = [],   // Room for the name that's being restored.
  ranks: ProofOnly<Ranks> = proof_only(Ranks { of: [] }),
}
  claim @last_steps.size == @names.names.size

  // No route goes round in a circle.
  claim @ranks.rise_along(@last_steps)

// A position's number, and whether the call that returned this was the first to enter it.
pub data Entry { number: Size, is_new: Bool }

// A move, and the number of the position that it was made from.
pub data Step { from: Int, move: Int }

// What a start has as its last step.
const no_step = Step { from: -1, move: 0 }

// The log has no position with this number.
pub data UnknownPosition { number: Int }

UnknownPosition is Shown {
  fn text(self) -> Text { "the log has no position {@number}" }
}

// This position is a start, so it has no step to replace.
pub data StartHasNoStep { number: Int }

StartHasNoStep is Shown {
  fn text(self) -> Text { "position {@number} is a start, and has no step to replace" }
}

// The new origin is the position itself, or has a route that passes through it.
pub data CircularRoute { number: Int, from: Int }

CircularRoute is Shown {
  fn text(self) -> Text {
    "a step from {@from} would make position {@number}'s route a circle"
  }
}

pub fn PositionLog.new(schema: Schema) -> PositionLog {
  claim result.layout.plan().follows(schema) and result.size() == 0

  PositionLog {
    layout: Layout.new(schema),
    collector: Collector(),
    names: NameTable(),
    last_steps: [],
  }
}

// How many positions there are.
pub fn PositionLog.size(self) -> Size { @last_steps.size }

// Enters a position that a search begins from. One that's already known keeps its route.
pub fn PositionLog.enter_start(edit self, heap: ObjectHeap) -> Entry fails WrongSchema {
  claim fails == not (old self).accepts(heap)
  claim if fails {
    identical(self, old self)
  } else {
    @has_entered(old self, heap, no_step, result)
  }

  @layout.check_schema(heap)
  @enter_by(heap, no_step)
}

// Enters the position that a move led to. One that's already known keeps its route.
//
// The move should be about the heap that `restore` gives for `from`, since that's the one that can
// be paired with another later.
pub fn PositionLog.enter(edit self, heap: ObjectHeap, from: Int, move: Int) -> Entry
    fails WrongSchema | UnknownPosition {
  claim succeeds == ((old self).accepts(heap) and (old self).has_number(from))
  claim if fails { identical(self, old self) }
  claim if succeeds { @has_entered(old self, heap, Step { from, move }, result) }

  @layout.check_schema(heap)
  @enter_by(heap, Step { from: @known(from), move })
}

fn PositionLog.enter_by(edit self, heap: ObjectHeap, step: Step) -> Entry {
  proved require step == no_step or @has_number(step.from)
  claim terminates
  claim @has_entered(old self, heap, step, result)

  @collector.write_either_way(heap)
  number = @names.find_or_add(@collector.last_name(), board_size: @collector.last_fixed_size())
  is_new = number == @last_steps.size
  if is_new {
    @last_steps.push(step)
    @ranks = proof_only(@ranks.with_one_more(step))
  }

  Entry { number, is_new }
}

// Replaces a position's last step, and so the beginning of every route that passes through it. As
// in `enter`, the move should be about the heap that `restore` gives for `from`.
//
// This takes time in proportion to the length of the new origin's route.
pub fn PositionLog.replace_step(edit self, number: Int, from: Int, move: Int)
    fails UnknownPosition | StartHasNoStep | CircularRoute {
  claim never panics
  claim terminates
  claim if not (old self).has_number(number) {
    fails UnknownPosition(e) and e.number == number
  } else if not (old self).has_number(from) {
    fails UnknownPosition(e) and e.number == from
  } else if (old self).route_to(number).size == 0 {
    fails StartHasNoStep(e) and e.number == number
  } else if (old self).is_on_route(number, from) {
    fails CircularRoute(e) and e.number == number and e.from == from
  } else {
    succeeds
  }

  claim if fails { identical(self, old self) }
  claim @layout.plan() == (old @layout).plan() and @names.names == old @names.names
  claim if succeeds { @has_replaced(old self, number, Step { from, move }) }
  claim if succeeds { @has_rerouted(old self, number, Step { from, move }) }

  position = @known(number)
  origin = @known(from)
  if @last_steps[position] == no_step { fail StartHasNoStep { number } }
  if @passes_through(origin, position) { fail CircularRoute { number, from } }

  @ranks = proof_only(@ranks_after_replacing(number, from))
  @last_steps[position] = Step { from, move }
  prove @has_rerouted(old self, number, Step { from, move }) by {
    routes_follow_suit(self, old self, number, Step { from, move })
  }
}

// Whether `other` is anywhere on a position's route, including its two ends.
fn PositionLog.passes_through(self, number: Size, other: Size) -> Bool {
  proved require @has_number(number)
  claim result == @is_on_route(other, number)

  var at: Int = number
  while at != other {
    invariant @has_number(at) and @is_on_route(other, at) == @is_on_route(other, number)
    decreases @ranks.of[at]

    step = @last_steps[at]
    if step == no_step { return false }
    at = step.from
  }

  true
}

// Returns the number of the heap's position, if it has been entered. This edits only the log's
// working memory.
pub fn PositionLog.find(edit self, heap: ObjectHeap) -> Size? fails WrongSchema {
  claim fails == not (old self).accepts(heap)
  claim @has_same_positions(old self)
  claim if succeeds { result == @names.names.find(heap.graph().name()) }

  @layout.check_schema(heap)
  @names.find(@collector.collect(heap))
}

// Returns the bytes that collecting the position gives.
pub fn PositionLog.name(self, number: Int) -> List<u8> fails UnknownPosition {
  claim succeeds == @has_number(number)
  claim if succeeds { result == @names.names[number] }

  var name = List<u8>()
  @names.load(@known(number), edit name)
  name
}

// Replaces the heap's contents with a position, just as restoring its name does.
pub fn PositionLog.restore(edit self, number: Int, edit heap: ObjectHeap)
    fails WrongSchema | UnknownPosition {
  claim never panics except [name_is_unreadable, too_many_restores]
  claim terminates
  claim succeeds == ((old self).accepts(old heap) and (old self).has_number(number))
  claim @has_same_positions(old self)
  claim if fails { identical(heap, old heap) }
  claim if succeeds { heap.was_restored_from(@names.names[number], old heap) }
  claim if succeeds { heap.era > (old heap).era }

  @layout.check_schema(heap)
  @names.load(@known(number), edit @loaded)
  @collector.restore(@loaded, edit heap) catch e { name_is_unreadable(e) }
}

fn name_is_unreadable(reason: Damaged) -> never { panic("a logged name can't be read: {reason}") }

// Returns the steps from a position's start to it, first to last.
pub fn PositionLog.route(self, number: Int) -> List<Step> fails UnknownPosition {
  claim never panics
  claim terminates
  claim succeeds == @has_number(number)
  claim if succeeds { result == @route_to(number) }

  var steps = List<Step>(), step = @last_steps[@known(number)]
  spec var at = number
  while step != no_step {
    invariant @has_number(at) and step == @last_steps[at]
    invariant @route_to(at) + steps.reversed() == @route_to(number)
    decreases @ranks.of[at]

    spec at = step.from
    steps.push(step)
    step = @last_steps[step.from]
  }

  steps.reverse()
  steps
}

fn PositionLog.known(self, number: Int) -> Size fails UnknownPosition {
  if not (0 <= number < @size()) { fail UnknownPosition { number } }
  number
}

spec fn PositionLog.accepts(self, heap: ObjectHeap) -> Bool { heap.layout.plan() == @layout.plan() }
spec fn PositionLog.has_number(self, number: Int) -> Bool { 0 <= number < @last_steps.size }

spec fn PositionLog.has_same_positions(self, earlier: PositionLog) -> Bool {
  @layout.plan() == earlier.layout.plan()
    and @names.names == earlier.names.names
    and @last_steps == earlier.last_steps
}

// The entry's number has the heap's name. If no number had it before, it's the next one and has
// this step. Everything else is as it was.
spec fn PositionLog.has_entered(
  self,
  earlier: PositionLog,
  heap: ObjectHeap,
  step: Step,
  entry: Entry,
) -> Bool {
  name = heap.graph().name()
  @names.names.get(entry.number) == name
    and entry.is_new == not earlier.names.names.has(name)
    and if entry.is_new {
      @layout.plan() == earlier.layout.plan()
        and entry.number == earlier.last_steps.size
        and @names.names == earlier.names.names + [name]
        and @last_steps == earlier.last_steps + [step]
    } else {
      @has_same_positions(earlier)
    }
}

// The position has this step, and every other keeps its own.
spec fn PositionLog.has_replaced(self, earlier: PositionLog, number: Int, step: Step) -> Bool {
  @last_steps.size == earlier.last_steps.size and every other, before in earlier.last_steps {
    @last_steps[other] == if other == number { step } else { before }
  }
}

// A route that reached the position now gets there by the step, and goes on as it did before. Any
// other is as it was.
spec fn PositionLog.rerouted(self, other: Int, number: Int, step: Step) -> List<Step> {
  route = @route_to(other)
  if not @is_on_route(number, other) { return route }
  @route_to(step.from) + [step] + route[min(@route_to(number).size, route.size)..]
}

spec fn PositionLog.has_rerouted(self, earlier: PositionLog, number: Int, step: Step) -> Bool {
  every other in 0..@last_steps.size { @route_to(other) == earlier.rerouted(other, number, step) }
}

// A position's route is that of its origin, and then its own step.
spec fn PositionLog.route_to(self, number: Int) -> List<Step> {
  // It begins at a start.
  claim if @has_number(number) {
    @last_steps.get(if result.size == 0 { number } else { result[0].from }) == no_step
  }

  decreases @ranks.of.get(number) else 0

  step = @last_steps.get(number) else return []
  if step == no_step { [] } else { @route_to(step.from) + [step] }
}

// Whether `other` is the position itself, or one that a step of its route is from.
spec fn PositionLog.is_on_route(self, other: Int, number: Int) -> Bool {
  other == number or @route_to(number).any(step => step.from == other)
}
