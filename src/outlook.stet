// Why the search misses no way back. Only claims use this.
//
// An outlook is the part of a beach that a way back depends on. Every way back is a way through the
// outlooks, and of two fishers with the same outlook, the earlier can do all that the later can.
import ./beach { Beach, Tide, follows }
import ./loop_law { left_to_undo, undone_at }
import ./moorings { Move }
import ./pull { after_tugs }
import ./slack { is_tight }
import ./tangle { Crossing, Gap, max_lines }
import ./way_law { Way, is_step_back, is_way_back }

// No row from `crossed_rows` on down has a crossing.
pub spec data Outlook {
  to_undo: List<Crossing>,
  can_pull: Bool,
  crossed_rows: Int,
  is_coiled: List<Bool>,
  fisher: Int,
}

pub spec fn rows_crossed(crossings: [Crossing]) -> Int {
  claim every crossing in crossings { crossing.gap + 2 <= result }
  claim result == 0 or any crossing in crossings { crossing.gap + 2 == result }

  last = crossings.last() else return 0
  max(rows_crossed(crossings[..crossings.size - 1]), last.gap + 2)
}

spec fn outlook_over(crossings: [Crossing], is_coiled: [Bool], fisher: Int) -> Outlook {
  Outlook {
    to_undo: left_to_undo(crossings),
    can_pull: not is_tight(crossings),
    crossed_rows: rows_crossed(crossings),
    is_coiled,
    fisher,
  }
}

pub spec fn outlook_of(beach: Beach) -> Outlook {
  outlook_over(beach.moorings.crossings, beach.moorings.is_coiled, beach.moorings.fisher)
}

pub spec fn Outlook.is_saved(self) -> Bool {
  every is_coiled in @is_coiled { is_coiled }
}

spec fn Outlook.has_line_in(self, row: Int) -> Bool {
  0 <= row < @is_coiled.size and not @is_coiled[row]
}

spec fn is_dry(row: Int, minute: Int, tide: Tide) -> Bool {
  0 <= row < tide.floods_at.size and minute < tide.floods_at[row]
}

spec fn Outlook.is_afloat(self, minute: Int, tide: Tide) -> Bool {
  every row, is_coiled in @is_coiled { is_coiled or is_dry(row, minute, tide) }
}

// What a move that takes time does if there's no tide, or none if a way back can't make it.
spec fn Outlook.moved(self, move: Move) -> Outlook? {
  match move {
    :pick_up | :put_down => none
    :walk(heading) => Outlook { ..self, fisher: @fisher + if heading is :down { 1 } else { -1 } }
    :cross(heading, pass) => {
      row = @fisher + if heading is :down { 1 } else { -1 }
      if not @has_line_in(@fisher) or not @has_line_in(row) or @is_coiled.size > max_lines {
        return none
      }

      added = Crossing {
        gap: Gap(min(row, @fisher)),
        top: if pass is :over { heading } else { heading.opposite() },
      }

      at = undone_at(@to_undo, added) else return none
      Outlook {
        ..self,
        to_undo: @to_undo.without(at),
        can_pull: true,
        crossed_rows: max(@crossed_rows, added.gap + 2),
        fisher: row,
      }
    }
    :pull => if @can_pull { outlook_over(after_tugs(@to_undo), @is_coiled, @fisher) } else { none }
    :coil => {
      is_lowest = every row in @fisher + 1..@is_coiled.size { not @has_line_in(row) }
      if not @has_line_in(@fisher) or not is_lowest or @crossed_rows > @fisher { return none }
      Outlook { ..self, is_coiled: @is_coiled.with_item_at(@fisher, true) }
    }
  }
}

// The same for a move that's made at `minute`, with the tide. It's none if a boat is lost.
pub spec fn Outlook.after(self, move: Move, minute: Int, tide: Tide) -> Outlook? {
  if not @is_afloat(minute, tide) { return none }
  next = @moved(move) else return none
  if move is :walk(_) and not is_dry(next.fisher, minute, tide) { return none }
  if not next.is_afloat(minute + 1, tide) { return none }
  is_chased = not next.is_saved() and not is_dry(next.fisher, minute + 1, tide)
  if is_chased { Outlook { ..next, fisher: next.fisher - 1 } } else { next }
}

// The beach can be saved by minute `finish`, in at most `steps` moves and free steps.
pub spec fn Outlook.finishes(self, minute: Int, tide: Tide, finish: Int, steps: Int) -> Bool {
  claim if result { minute <= finish and steps >= 0 }
  decreases max(steps + 2, 0)

  if steps < 0 { return false }
  if @is_saved() { return minute <= finish }
  any move: Move {
    @after(move, minute, tide) is some(next)
      and next.finishes(minute + 1, tide, finish, steps - @steps_to(move, next))
  }
}

spec fn Outlook.steps_to(self, move: Move, next: Outlook) -> Int {
  if next == @moved(move) { 1 } else { 2 }
}

// A step of a way back does to the outlook what `after` says.
pub proof fn outlook_follows(before: Beach, move: Move, after: Beach) {
  require is_step_back(before, move, after)
  claim if move is :pick_up | :put_down {
    outlook_of(after) == outlook_of(before) and after.outcome() is :unfinished
  } else {
    outlook_of(before).after(move, before.minute, before.tide)
      == if after.outcome() is :adrift(_) { none } else { outlook_of(after) }
  }

  if move is :cross(_, _) and after.moorings.crossings.last() is some(added) {
    loop_law.undoing_leaves_the_rest(before.moorings.crossings, added)
  }
}

pub spec fn can_finish(start: Beach) -> Bool {
  any finish: Int, steps: Int {
    outlook_of(start).finishes(start.minute, start.tide, finish, steps)
  }
}

// A way back can make this move next, whatever the fisher has to pick up or put down first.
pub spec fn can_finish_after(start: Beach, move: Move) -> Bool {
  outlook_of(start).after(move, start.minute, start.tide) is some(next)
    and any finish: Int, steps: Int { next.finishes(start.minute + 1, start.tide, finish, steps) }
}

// Each minute until the top row floods has one move, and at most one free step.
spec fn most_steps(start: Beach) -> Int { 2 * max(start.tide.floods_at[0] - start.minute, 0) }

pub proof fn ways_back_finish(start: Beach) {
  claim every way: Way, finish: Int {
    if is_way_back(start, way.moves, finish) {
      outlook_of(start).finishes(start.minute, start.tide, finish, most_steps(start))
    }
  } by {
    way_back_finishes(start, way.moves, finish)
  }
}

pub proof fn first_move_finishes(start: Beach, moves: [Move], finish: Int) {
  require is_way_back(start, moves, finish)
  claim if moves.first_where(move => beach.minutes_for(move) > 0) is some(move) {
    can_finish_after(start, move) and start.outcome() is :unfinished
  } else {
    start.outcome() is :saved
  }

  decreases moves.size

  if moves.size > 0 {
    prove every next: Beach {
      if is_step_back(start, moves[0], next) and is_way_back(next, moves[1..], finish) {
        moves.first_where(move => beach.minutes_for(move) > 0) is some(move)
          and can_finish_after(start, move)
      }
    } by {
      outlook_follows(start, moves[0], next)
      way_back_finishes(next, moves[1..], finish)
      first_move_finishes(next, moves[1..], finish)
    }
  }
}

pub proof fn keeps_a_way(before: Beach, move: Move) {
  require can_finish_after(before, move), before.outcome() is not :saved
  require if move is :cross(_, _) { before.moorings.is_carrying }
  require if move is :walk(_) { not before.moorings.is_carrying }
  claim before.allows(move)
  claim every after: Beach {
    if follows(before, move, after) { can_finish(after) }
  } by {
    outlook_follows(before, move, after)
  }
}

proof fn way_back_finishes(start: Beach, moves: [Move], finish: Int) {
  require is_way_back(start, moves, finish)
  claim outlook_of(start).finishes(start.minute, start.tide, finish, most_steps(start))
  decreases moves.size

  if moves.size > 0 {
    spec steps = most_steps(start)
    prove every next: Beach {
      if is_step_back(start, moves[0], next) and is_way_back(next, moves[1..], finish) {
        outlook_of(start).finishes(start.minute, start.tide, finish, steps)
      }
    } by {
      outlook_follows(start, moves[0], next)
      way_back_finishes(next, moves[1..], finish)
      if moves[0] is not :pick_up | :put_down {
        more_steps_finish(outlook_of(next), next.minute, start.tide, finish, steps - 2, steps - 1)
      }
    }
  }
}

proof fn more_steps_finish(
  from: Outlook,
  minute: Int,
  tide: Tide,
  finish: Int,
  steps: Int,
  more: Int,
) {
  require from.finishes(minute, tide, finish, steps), steps <= more
  claim from.finishes(minute, tide, finish, more)
  decreases steps

  prove every move: Move {
    if from.after(move, minute, tide) is some(next)
        and next.finishes(minute + 1, tide, finish, steps - from.steps_to(move, next)) {
      next.finishes(minute + 1, tide, finish, more - from.steps_to(move, next))
    }
  } by {
    if from.after(move, minute, tide) is some(next) {
      spec taken = from.steps_to(move, next)
      more_steps_finish(next, minute + 1, tide, finish, steps - taken, more - taken)
    }
  }
}

// The water may step the later fisher up a row for free, but then the earlier has a minute to walk.
proof fn earlier_keeps_up(
  from: Outlook,
  move: Move,
  early: Int,
  late: Int,
  tide: Tide,
  next: Outlook,
) {
  require from.after(move, late, tide) == next, early <= late
  claim from.after(move, early, tide) == next
    or (early < late
      and from.moved(move) is some(unchased)
      and unchased != next
      and not unchased.is_saved()
      and from.after(move, early, tide) == unchased
      and unchased.moved(:walk(:up)) == next
      and unchased.after(:walk(:up), early + 1, tide) == next)
}

proof fn move_finishes(
  from: Outlook,
  move: Move,
  minute: Int,
  tide: Tide,
  finish: Int,
  steps: Int,
) {
  require from.after(move, minute, tide) is some(next)
    and next.finishes(minute + 1, tide, finish, steps - from.steps_to(move, next))
  claim from.finishes(minute, tide, finish, steps)
}

proof fn earlier_finishes(
  from: Outlook,
  early: Int,
  late: Int,
  tide: Tide,
  finish: Int,
  steps: Int,
) {
  require from.finishes(late, tide, finish, steps), early <= late
  claim from.finishes(early, tide, finish, steps)
  decreases steps

  prove every move: Move {
    if not from.is_saved()
        and from.after(move, late, tide) is some(next)
        and next.finishes(late + 1, tide, finish, steps - from.steps_to(move, next)) {
      from.finishes(early, tide, finish, steps)
    }
  } by {
    if from.after(move, late, tide) is some(next) {
      spec left = steps - from.steps_to(move, next)
      earlier_keeps_up(from, move, early, late, tide, next)
      if from.after(move, early, tide) == next {
        earlier_finishes(next, early + 1, late + 1, tide, finish, left)
      } else if from.moved(move) is some(unchased) {
        earlier_finishes(next, early + 2, late + 1, tide, finish, left)
        move_finishes(unchased, :walk(:up), early + 1, tide, finish, steps - 1)
        move_finishes(from, move, early, tide, finish, steps)
      }
    }
  }
}

// The search at one minute. `open` has the outlooks of its trails, and `seen` those that it has
// reached so far, which it won't take up again.
pub spec data Sweep { open: List<Outlook>, seen: List<Outlook>, minute: Int, tide: Tide }

pub spec fn Sweep.finishes(self, finish: Int, steps: Int) -> Bool {
  any from in @open { from.finishes(@minute, @tide, finish, steps) }
}

// Nothing is lost by dropping a trail that comes to an outlook that's been seen.
pub spec fn Sweep.is_thorough(self) -> Bool {
  every from in @seen {
    every finish: Int, steps: Int {
      if from.finishes(@minute, @tide, finish, steps) { @finishes(finish, steps) }
    }
  }
}

// No trail has finished, and every move from each leads to an outlook that's open or was seen.
pub spec fn Sweep.goes_on_to(self, later: Sweep) -> Bool {
  later.minute == @minute + 1
    and later.tide == @tide
    and later.seen == @seen + later.open
    and every from in @open {
      not from.is_saved() and every move: Move {
        if from.after(move, @minute, @tide) is some(next) { later.seen.has(next) }
      }
    }
}

pub proof fn stays_thorough(now: Sweep, later: Sweep) {
  require now.is_thorough(), now.goes_on_to(later)
  claim later.is_thorough()
  claim every finish: Int, steps: Int {
    if now.finishes(finish, steps) { later.finishes(finish, steps) }
  } by {
    still_finishes(now, later, finish, steps)
  }

  prove every from in now.seen {
    every finish: Int, steps: Int {
      if from.finishes(later.minute, later.tide, finish, steps) { later.finishes(finish, steps) }
    }
  } by {
    earlier_finishes(from, now.minute, later.minute, now.tide, finish, steps)
  }
}

// If the next outlook on the way was seen before, some open trail does as well in fewer steps.
proof fn still_finishes(now: Sweep, later: Sweep, finish: Int, steps: Int) {
  require now.is_thorough(), now.goes_on_to(later), now.finishes(finish, steps)
  claim later.finishes(finish, steps)
  decreases steps

  if now.open.first_where(from => from.finishes(now.minute, now.tide, finish, steps))
      is some(from) {
    prove every move: Move {
      if from.after(move, now.minute, now.tide) is some(next)
          and next.finishes(later.minute, now.tide, finish, steps - from.steps_to(move, next)) {
        later.finishes(finish, steps)
      }
    } by {
      if from.after(move, now.minute, now.tide) is some(next) {
        more_steps_finish(
          next,
          later.minute,
          now.tide,
          finish,
          steps - from.steps_to(move, next),
          steps - 1,
        )
        if now.seen.has(next) {
          earlier_finishes(next, now.minute, later.minute, now.tide, finish, steps - 1)
          still_finishes(now, later, finish, steps - 1)
        }

        if later.open.first_where(open => open.finishes(later.minute, now.tide, finish, steps - 1))
            is some(open) {
          more_steps_finish(open, later.minute, now.tide, finish, steps - 1, steps)
        }
      }
    }
  }
}
