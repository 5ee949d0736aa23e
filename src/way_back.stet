// The old fisher's search for his best way. NOTES.md says what a way back is.
//
// It plays every way back at once on copies of the real beach, a minute at a time, so the first to
// save the beach is a best way.
import ./beach { Beach, Tide, minutes_for, saves }
import ./moorings { Move }
import ./tangle { Crossing, Gap, Row, after_tug }
import ./way_law { is_way_back, leads_to, left_to_undo, undone_at }

// The moves that take time. Among ways that are equally quick, he prefers them in this order.
const timed_moves: [Move] = [
  :coil,
  :cross(:down, :over),
  :cross(:down, :under),
  :cross(:up, :over),
  :cross(:up, :under),
  :pull,
  :walk(:down),
  :walk(:up),
]

// The start of a way back, and the beach that it has reached. `to_undo` has the crossings that
// haven't been walked back, and `tugged` is what the first tug of a pull would leave.
data Trail { moves: List<Move>, beach: Beach, to_undo: List<Crossing>, tugged: List<Crossing> }

// All that decides how a trail can go on, apart from the time. It leaves out the order in which
// crossings were undone, which is what keeps the search small. A pull can free or shift crossings
// that weren't undone, so `tugged` doesn't follow from `to_undo`.
data Position {
  to_undo: List<Crossing>,
  tugged: List<Crossing>,
  can_pull: Bool,
  lowest_crossed: Gap?,
  is_coiled: List<Bool>,
  fisher: Row,
}

// The tide is either the beach's own, or it floods each row in the minute that its line is coiled.
type Water = as_timed | at_his_heels

// Returns a way back that finishes soonest, or none if there's no way back.
pub fn best_way(start: Beach) -> List<Move>? {
  claim if result is some(way) {
    saves(start, way) and is_way_back(start, way, finish_of(start, way))
  }

  claim terminates
  claim never panics except ["deep recursion"]

  done = try first_to_finish(start, :as_timed)
  proof way_law.ways_join(start, done.moves, done.beach, [], done.beach.minute)
  proof way_law.way_back_saves(start, done.moves, done.beach.minute)
  done.moves
}

pub spec fn finish_of(start: Beach, moves: [Move]) -> Int {
  start.minute + moves.sum(move => minutes_for(move))
}

// Returns the spring tide for a beach at minute 0, or none if there's no way back.
//
// A row can't flood before its line is coiled. Flooding it later never helps, since it only takes
// away the free step up. So the spring tide is one that follows at the fisher's heels.
pub fn spring_tide(start: Beach) -> Tide? {
  claim if result is some(tide) { tide.is_no_later_than(start.tide) }
  claim terminates
  claim never panics except ["deep recursion"]

  first_to_finish(start, :at_his_heels)?.beach.tide
}

fn first_to_finish(start: Beach, water: Water) -> Trail? {
  claim if result is some(done) {
    done.is_from(start, water) and done.beach.outcome() is :saved
  }

  var trails: List<Trail> = [Trail.new(start)], reached = Set<Position>()
  for _ in start.minute..=max(start.minute, start.tide.floods_at[0]) {
    invariant every trail in trails { trail.is_from(start, water) }

    if trails.first_where(trail => trail.beach.outcome() is :saved) is some(done) { return done }
    var later = List<Trail>()
    for trail in trails {
      for move in timed_moves {
        if trail.after(move, water) is some(next) { later.push(next) }
      }
    }

    prove every trail in later { trail.is_from(start, water) }

    // A tie between spring tides goes to the one whose lowest row floods soonest, then the next up.
    if water is :at_his_heels {
      later.sort_by(trail => trail.beach.tide.floods_at.reversed())
    }

    prove every trail in later { trail.is_from(start, water) }
    trails = first_arrivals(later, edit reached)
  }

  none
}

spec fn Trail.is_from(self, start: Beach, water: Water) -> Bool {
  @beach.tide.is_no_later_than(start.tide)
    and @to_undo == left_to_undo(@beach.moorings.crossings)
    and @tugged == after_tug(@beach.moorings.crossings)
    and if water is :as_timed { leads_to(start, @moves, @beach) }
}

// A trail that comes to a position after another can't do better from there. The water may step it
// up a row for free, but the earlier one has a minute in hand to walk.
fn first_arrivals(take trails: List<Trail>, edit reached: Set<Position>) -> List<Trail> {
  claim every trail in result { (old trails).has(trail) }

  var first = List<Trail>()
  for trail in take trails {
    if reached.put(trail.position()) { first.push(trail) }
  }

  first
}

fn Trail.new(start: Beach) -> Trail {
  crossings = start.moorings.crossings
  Trail {
    moves: [],
    beach: start,
    to_undo: not_undone(crossings),
    tugged: tangle.tugged(crossings),
  }
}

fn not_undone(crossings: [Crossing]) -> List<Crossing> {
  claim result == left_to_undo(crossings)

  var to_undo = List<Crossing>()
  for count, crossing in crossings {
    invariant to_undo == left_to_undo(crossings[..count])

    if undone_by(to_undo, crossing) is some(at) {
      to_undo.remove(at)
    } else {
      to_undo.push(crossing)
    }
  }

  to_undo
}

// Finds the crossing that `added` walks back, which has to be the outermost on both of its rows.
fn undone_by(to_undo: [Crossing], added: Crossing) -> Int? {
  claim result == undone_at(to_undo, added)

  at = try to_undo.find_last_where(crossing => not tangle.are_apart(crossing.gap, added.gap))
  if to_undo[at].gap == added.gap and to_undo[at].top != added.top { at } else { none }
}

// Returns none if the game refuses the move, a way back wouldn't make it, or it loses a boat.
fn Trail.after(self, move: Move, water: Water) -> Trail? {
  claim every start: Beach {
    if result is some(next) and @is_from(start, water) { next.is_from(start, water) }
  }

  ropes = @beach.moorings
  var next = copy self
  if move is :coil and water is :at_his_heels { next.beach.hasten_flood(ropes.fisher) }
  if move is :cross(_, _) and not ropes.is_carrying { next = try next.extended(:pick_up) }
  if move is :walk(_) and ropes.is_carrying { next = try next.extended(:put_down) }
  next = try next.extended(move)
  if next.beach.outcome() is :adrift(_) { none } else { next }
}

// Returns none if the game refuses the move, or a way back wouldn't make it.
fn Trail.extended(take self, move: Move) -> Trail? {
  claim every start: Beach, water: Water {
    if result is some(next) and (old self).is_from(start, water) { next.is_from(start, water) }
  }

  if move is :coil and @beach.moorings.is_coiled[@beach.moorings.fisher + 1..].has(false) {
    return none
  }

  @beach.play(move) catch _ { return none }
  @moves.push(move)

  crossings = @beach.moorings.crossings
  if move is :cross(_, _) {
    added = crossings[crossings.size - 1]
    @to_undo.remove(try undone_by(@to_undo, added))
    @tugged = tangle.tugged_with(@tugged, added)
  }

  if move is :pull { (@to_undo, @tugged) = (not_undone(crossings), crossings) }
  self
}

fn Trail.position(self) -> Position {
  ropes = @beach.moorings
  Position {
    to_undo: @to_undo,
    tugged: @tugged,
    can_pull: @tugged.size < ropes.crossings.size,
    lowest_crossed: ropes.crossings.map(crossing => crossing.gap).max(),
    is_coiled: ropes.is_coiled,
    fisher: ropes.fisher,
  }
}
