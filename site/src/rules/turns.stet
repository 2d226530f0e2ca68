// Turns around the trees, and the ordered list of them that says where the skater is.

pub table Tree | title: Str {
  oak          | "Oak"
  birch        | "Birch"
  willow       | "Willow"
}

// The way round, as the audience sees it.
pub type Way = clockwise | counterclockwise

pub data Turn { tree: Tree, way: Way }

pub fn Turn.opposite(self) -> Turn {
  claim result.tree == @tree and result.way != @way

  Turn { tree: @tree, way: if @way == :clockwise { :counterclockwise } else { :clockwise } }
}

// The turns that she has made and not undone, oldest first. Think of a thread that she trails
// behind her: going back round the last tree unwinds it, and any other turn winds it further.
pub type Winding { pub readonly turns: List<Turn> }
  claim is_taut(@turns)

pub fn Winding.new() -> Winding {
  claim result.turns.is_empty()

  Winding { turns: [] }
}

fn Winding.add(edit self, turn: Turn) {
  claim @turns == wound_once(old @turns, turn)

  if @turns.last() == turn.opposite() { _ = @turns.pop() } else { @turns.push(turn) }
}

pub fn Winding.after(self, turns: [Turn]) -> Winding {
  claim result.turns == wound(@turns, turns)

  var winding = self
  for turn in turns { winding.add(turn) }

  winding
}

// The turns that take these back: the opposite of each, from the last to the first.
pub fn undo(turns: [Turn]) -> List<Turn> {
  claim result == undoing(turns)

  turns.reversed().map(turn => turn.opposite())
}

// No turn is followed at once by its opposite.
pub spec fn is_taut(turns: [Turn]) -> Bool {
  every i in 1..turns.size { turns[i] != turns[i - 1].opposite() }
}

pub spec fn wound_once(thread: [Turn], turn: Turn) -> [Turn] {
  if thread.last() == turn.opposite() { thread[..thread.size - 1] } else { thread + [turn] }
}

pub spec fn wound(thread: [Turn], turns: [Turn]) -> [Turn] {
  claim if is_taut(thread) { is_taut(result) }

  last = turns.last() else return thread
  wound_once(wound(thread, turns[..turns.size - 1]), last)
}

pub spec fn undoing(turns: [Turn]) -> [Turn] { turns.reversed().map(turn => turn.opposite()) }

pub proof fn winds_in_parts(thread: [Turn], first: [Turn], second: [Turn]) {
  claim wound(thread, first + second) == wound(wound(thread, first), second)

  if second.size > 0 { winds_in_parts(thread, first, second[..second.size - 1]) }
}

pub proof fn undoing_unwinds(thread: [Turn], turns: [Turn]) {
  require is_taut(thread)
  claim wound(wound(thread, turns), undoing(turns)) == thread

  if turns.last() is some(last) {
    earlier = turns[..turns.size - 1]
    prove undoing(turns) == [last.opposite()] + undoing(earlier)
    winds_in_parts(wound(thread, turns), [last.opposite()], undoing(earlier))
    undoing_unwinds(thread, earlier)
  }
}
