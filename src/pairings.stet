// Searches for a pairing of a skeleton's atoms that keeps every distance between two of them.
part of swap_fit

// Picks one of each atom's possible moves, such that every two keep their distance.
fn find_pairing(possible: [List<Move>]) -> List<Move>? {
  claim if result is some(moves) {
    moves.size == possible.size and every at, move in moves {
      is_among(move, possible[at]) and every other in moves { keep_distance(move, other) }
    }
  }

  every_atom = Set.of(List.filled_by(possible.size, at => Int(at)))
  slots = try settle_pending(possible.map(moves => Slot { moves }), every_atom)
  slots.map(slot => slot.moves[0])
}

// The moves that are still in question for an atom. It's settled once it has just one, and the
// other atoms' moves that don't suit it have been ruled out.
data Slot { moves: List<Move>, is_settled: Bool = false }

// Whether each settled atom's move suits all that are still in question.
spec fn are_consistent(slots: [Slot]) -> Bool {
  every slot in slots {
    every own in slot.moves { not slot.is_settled or suits_all(own, slots) }
  }
}

spec fn suits_all(own: Move, slots: [Slot]) -> Bool {
  every slot in slots {
    every move in slot.moves { keep_distance(own, move) }
  }
}

spec fn is_among(move: Move, moves: [Move]) -> Bool {
  any other in moves { identical(other, move) }
}

spec fn narrows(before: [Slot], after: [Slot]) -> Bool {
  after.size == before.size and every at, slot in after {
    (slot.is_settled or not before[at].is_settled)
      and every move in slot.moves { is_among(move, before[at].moves) }
  }
}

// Settles the pending atoms, and each one that loses a move on the way. The rest keep all of their
// moves, so no other answer would suit them better, and this one never has to be taken back. That
// keeps parts of a skeleton that don't affect each other from multiplying the work.
fn settle_pending(take slots: List<Slot>, take pending: Set<Int>) -> List<Slot>? {
  proved require are_consistent(slots)
  claim if result is some(done) {
    are_consistent(done) and narrows(old slots, done) and every at, slot in done {
      if (old pending).has(at) { slot.is_settled }
    }
  }

  while pending.keys().min_by(each => slots[each].moves.size) is some(at) {
    invariant every each, slot in slots {
      if (old pending).has(each) { slot.is_settled or pending.has(each) }
    }

    _ = pending.swap_remove(at)
    if slots[at].moves.size != 1 {
      slots = try try_each_move(slots, at)
    } else if not slots[at].is_settled {
      pending.extend(apply_only_move(edit slots, at))
    }
  }

  slots
}

// Settles an atom on the first of its moves that lets the atoms which it affects be settled too.
fn try_each_move(slots: [Slot], at: Int) -> List<Slot>? {
  proved require are_consistent(slots)
  claim if result is some(done) {
    are_consistent(done) and narrows(slots, done) and done[at].is_settled
  }

  for move in slots[at].moves {
    var trial = copy slots
    trial[at].moves = [move]
    if settle_pending(trial, Set.of([at])) is some(done) { return done }
  }

  none
}

// Rules out the moves that don't suit this atom's only one. Returns the atoms that lost any.
fn apply_only_move(edit slots: List<Slot>, at: Int) -> List<Int> {
  proved require 0 <= at < slots.size and slots[at].moves.size == 1 and are_consistent(slots)
  claim are_consistent(slots) and narrows(old slots, slots) and slots[at].is_settled

  only = slots[at].moves[0]
  var narrowed = List<Int>()
  for other in 0..slots.size {
    invariant narrows(old slots, slots) and suits_all(only, slots[..other])

    size_before = slots[other].moves.size
    slots[other].moves.retain(move => keep_distance(only, move))
    if slots[other].moves.size < size_before { narrowed.push(other) }
  }

  slots[at].is_settled = true
  narrowed
}
