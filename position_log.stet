// Keeps the positions that a search has seen, and how it first got to each.
part of heapname

// Positions are numbered from 0, in the order that they're first entered.
pub type PositionLog {
  layout: Layout,
  collector: Collector,
  names: NameTable,
  last_steps: List<Step>,  // The step that led to each position.
  loaded: List<u8> = [],   // Room for the name that's being restored.
}

// A position's number, and whether the call that returned this was the first to enter it.
pub data Entry { number: Size, is_new: Bool }

// A move, and the number of the position that it was made from.
pub data Step { from: Int, move: Int }

// What a start has as its last step.
const no_step = Step { from: -1, move: 0 }

// The log has no position with this number.
pub data UnknownPosition { number: Int }

UnknownPosition is Shown {
  fn text(self) -> Text { "the log has no position {@number}" }
}

pub fn PositionLog.new(schema: Schema) -> PositionLog {
  PositionLog {
    layout: Layout.new(schema),
    collector: Collector(),
    names: NameTable(),
    last_steps: [],
  }
}

// How many positions there are.
pub fn PositionLog.size(self) -> Size { @last_steps.size }

// Enters a position that a search begins from. One that's already known keeps its route.
pub fn PositionLog.enter_start(edit self, heap: ObjectHeap) -> Entry fails WrongSchema {
  @layout.check_schema(heap)
  @enter_by(heap, no_step)
}

// Enters the position that a move led to. One that's already known keeps its route.
//
// The move should be about the heap that `restore` gives for `from`, since that's the one that can
// be paired with another later.
pub fn PositionLog.enter(edit self, heap: ObjectHeap, from: Int, move: Int) -> Entry
    fails WrongSchema | UnknownPosition {
  @layout.check_schema(heap)
  @enter_by(heap, Step { from: @known(from), move })
}

fn PositionLog.enter_by(edit self, heap: ObjectHeap, step: Step) -> Entry {
  quick_size = @collector.write_either_way(heap)
  Collected { name, fixed_size } = @collector.written(quick_size)
  number = @names.find_or_add(name, board_size: fixed_size)
  is_new = number == @last_steps.size
  if is_new { @last_steps.push(step) }
  Entry { number, is_new }
}

// Returns the number of the heap's position, if it has been entered. This edits only the log's
// working memory.
pub fn PositionLog.find(edit self, heap: ObjectHeap) -> Size? fails WrongSchema {
  @layout.check_schema(heap)
  @names.find(@collector.collect(heap))
}

// Returns the bytes that collecting the position gives.
pub fn PositionLog.name(self, number: Int) -> List<u8> fails UnknownPosition {
  var name = List<u8>()
  @names.load(@known(number), edit name)
  name
}

// Replaces the heap's contents with a position, just as restoring its name does.
pub fn PositionLog.restore(edit self, number: Int, edit heap: ObjectHeap)
    fails WrongSchema | UnknownPosition {
  @layout.check_schema(heap)
  @names.load(@known(number), edit @loaded)
  @collector.restore(@loaded, edit heap) catch e { panic("a logged name can't be read: {e}") }
}

// Returns the steps from a position's start to it, first to last.
pub fn PositionLog.route(self, number: Int) -> List<Step> fails UnknownPosition {
  var steps = List<Step>(), step = @last_steps[@known(number)]
  while step != no_step {
    steps.push(step)
    step = @last_steps[step.from]
  }

  steps.reverse()
  steps
}

fn PositionLog.known(self, number: Int) -> Size fails UnknownPosition {
  if not (0 <= number < @size()) { fail UnknownPosition { number } }
  number
}
