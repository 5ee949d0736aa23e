// The old fisher's search for his best way. README.md and way_law say what a way back is.
//
// It plays every way back at once on copies of the real beach, a minute at a time, so the first to
// save the beach is a best way.
import ./beach { Beach, Tide, minutes_for, saves }
import ./loop_law
import ./loops
import ./moorings { Move }
import ./outlook { Outlook, Sweep, outlook_of }
import ./pull
import ./slack { is_tight }
import ./tangle { Crossing, Row }
import ./way_law { has_way_back, is_best_way, leads_to }

// The moves that take time. Among ways that are equally quick, he prefers them in this order.
const timed_moves: [Move] = [
  :coil,
  :cross(:down, :over),
  :cross(:down, :under),
  :cross(:up, :over),
  :cross(:up, :under),
  :pull,
  :walk(:down),
  :walk(:up),
]

// The start of a way back, and the beach that it has reached. `to_undo` has the crossings that
// haven't been walked back.
type Trail { moves: List<Move>, beach: Beach, to_undo: List<Crossing>, can_pull: Bool }
  claim @to_undo == loop_law.left_to_undo(@beach.moorings.crossings)
  claim @can_pull == not is_tight(@beach.moorings.crossings)

// All that decides how a trail can go on, apart from the time. It leaves out the order in which
// crossings were undone, which is what keeps the search small.
data Position {
  to_undo: List<Crossing>,
  can_pull: Bool,
  crossed_rows: Int,
  is_coiled: List<Bool>,
  fisher: Row,
}

// The tide is either the beach's own, or it floods each row in the minute that its line is coiled.
type Water = as_timed | at_his_heels

// Returns a way back that finishes soonest, or none if there's no way back.
pub fn best_way(start: Beach) -> List<Move>? {
  claim (result is not none) == has_way_back(start)
  claim if result is some(way) { is_best_way(start, way) and saves(start, way) }
  claim if outlook.can_finish(start) { result is not none }
  claim terminates
  claim never panics except ["deep recursion"]

  proof outlook.ways_back_finish(start)
  done = try first_to_finish(start, :as_timed)
  proof way_law.ways_join(start, done.moves, done.beach, [], done.beach.minute)
  proof way_law.way_back_saves(start, done.moves, done.beach.minute)
  done.moves
}

// Floods each row in the minute that its line is coiled, and returns the tide of the way back that
// then finishes soonest, or none if there's no way back. tides.stet makes this the spring tide.
pub fn tide_at_his_heels(start: Beach) -> Tide? {
  claim if result is some(tide) { tide.is_no_later_than(start.tide) }
  claim terminates
  claim never panics except ["deep recursion"]

  first_to_finish(start, :at_his_heels)?.beach.tide
}

// Returns the trail that saves the beach soonest, or none if the tide ends them all.
fn first_to_finish(start: Beach, water: Water) -> Trail? {
  claim if result is some(done) {
    done.is_from(start, water) and done.beach.outcome() is :saved
  }

  claim every finish: Int, steps: Int {
    if water is :as_timed and outlook_of(start).finishes(start.minute, start.tide, finish, steps) {
      result is some(done) and done.beach.minute <= finish
    }
  }

  var trails: List<Trail> = [Trail.new(start)], reached = Set<Position>()

  // The proof follows the search in outlooks, to show that no way to finish is ever dropped.
  spec var sweep = Sweep {
    open: [outlook_of(start)],
    seen: [],
    minute: start.minute,
    tide: start.tide,
  }

  spec last_minute = max(start.minute, start.tide.floods_at[0])
  while not trails.is_empty() {
    invariant every trail in trails {
      trail.is_from(start, water) and trail.beach.minute == sweep.minute <= last_minute
    }

    invariant sweep.open == outlooks_of(trails) and sweep.seen == outlooks_in(reached)
    invariant sweep.tide == start.tide
    invariant if water is :as_timed { sweep.is_thorough() }
    invariant every finish: Int, steps: Int {
      if water is :as_timed
          and outlook_of(start).finishes(start.minute, start.tide, finish, steps) {
        sweep.finishes(finish, steps)
      }
    }

    decreases last_minute + 1 - sweep.minute

    if trails.first_where(trail => trail.beach.outcome() is :saved) is some(done) { return done }
    later = a_minute_on(trails, water)
    trails = first_arrivals(later, edit reached)

    spec next = Sweep {
      open: outlooks_of(trails),
      seen: outlooks_in(reached),
      minute: sweep.minute + 1,
      tide: start.tide,
    }

    proof if water is :as_timed { outlook.stays_thorough(sweep, next) }
    spec sweep = next
  }

  none
}

spec fn Trail.is_from(self, start: Beach, water: Water) -> Bool {
  @beach.tide.is_no_later_than(start.tide)
    and if water is :as_timed {
      @beach.tide == start.tide and leads_to(start, @moves, @beach)
    }
}

spec fn Trail.goes_on_as(self, next: Trail, water: Water) -> Bool {
  next.beach.minute == @beach.minute + 1 <= @beach.tide.floods_at[0] and every start: Beach {
    if @is_from(start, water) { next.is_from(start, water) }
  }
}

// If a way back could make this move next, one of the later trails has made it.
spec fn Trail.is_continued(self, move: Move, later: [Trail]) -> Bool {
  next = outlook_of(@beach).after(move, @beach.minute, @beach.tide) else return true
  @beach.outcome() is :saved or any trail in later { outlook_of(trail.beach) == next }
}

fn a_minute_on(trails: [Trail], water: Water) -> List<Trail> {
  claim every next in result {
    any trail in trails { trail.goes_on_as(next, water) }
  }

  claim if water is :as_timed {
    every trail in trails {
      every move: Move { trail.is_continued(move, result) }
    }
  }

  var later = List<Trail>()
  for trail in trails { later.append(trail.continuations(water)) }

  // A tie between spring tides goes to the one whose lowest row floods soonest, then the next up.
  if water is :at_his_heels {
    later.sort_by(trail => trail.beach.tide.floods_at.reversed())
  }

  later
}

// A trail that comes to a position after another can't do better from there. The water may step it
// up a row for free, but the earlier one has a minute in hand to walk.
fn first_arrivals(take trails: List<Trail>, edit reached: Set<Position>) -> List<Trail> {
  claim every trail in result { (old trails).has(trail) }
  claim outlooks_in(reached) == outlooks_in(old reached) + outlooks_of(result)
  claim every trail in old trails { outlooks_in(reached).has(outlook_of(trail.beach)) }

  var first = List<Trail>()
  for at, trail in take trails {
    invariant every done in (old trails)[..at] {
      any position in reached.keys() { position.outlook() == outlook_of(done.beach) }
    }

    if reached.put(trail.position()) { first.push(trail) }
  }

  first
}

fn Trail.new(start: Beach) -> Trail {
  crossings = start.moorings.crossings
  Trail {
    moves: [],
    beach: start,
    to_undo: loops.left_to_undo(crossings),
    can_pull: pull.tightened(crossings).size < crossings.size,
  }
}

fn Trail.continuations(self, water: Water) -> List<Trail> {
  claim every next in result { @goes_on_as(next, water) }
  claim if water is :as_timed {
    every move: Move { @is_continued(move, result) }
  }

  var found = List<Trail>()
  for at, move in timed_moves {
    invariant if water is :as_timed {
      every tried in timed_moves[..at] { @is_continued(tried, found) }
    }

    if @after(move, water) is some(next) { found.push(next) }
  }

  found
}

// Returns none if the game refuses the move, a way back wouldn't make it, or it loses a boat.
fn Trail.after(self, move: Move, water: Water) -> Trail? {
  proved require minutes_for(move) > 0
  claim if result is some(next) { @goes_on_as(next, water) }
  claim if water is :as_timed {
    @is_continued(move, if result is some(next) { [next] } else { [] })
  }

  ropes = @beach.moorings
  var next = copy self
  if move is :coil and water is :at_his_heels {
    _ = next.beach.hasten_flood(ropes.fisher, @beach.minute + 1)
  }

  if move is :cross(_, _) and not ropes.is_carrying { next = try next.extended(:pick_up) }
  if move is :walk(_) and ropes.is_carrying { next = try next.extended(:put_down) }
  spec ready = next.beach
  next = try next.extended(move)
  proof outlook.outlook_follows(ready, move, next.beach)
  if next.beach.outcome() is :adrift(_) { none } else { next }
}

// Returns none if the game refuses the move, or a way back wouldn't make it.
fn Trail.extended(take self, move: Move) -> Trail? {
  claim if result is some(next) {
    way_law.is_step_back(old @beach, move, next.beach) and next.moves == old @moves + [move]
  }

  if move is :coil and @beach.moorings.is_coiled[@beach.moorings.fisher + 1..].has(false) {
    return none
  }

  @beach.play(move) catch _ { return none }
  @moves.push(move)

  crossings = @beach.moorings.crossings
  if move is :cross(_, _) {
    added = crossings[crossings.size - 1]
    @to_undo.remove(try loops.undone_at(@to_undo, added))
    @can_pull = true
    proof loop_law.undoing_leaves_the_rest(crossings[..crossings.size - 1], added)
  }

  if move is :pull {
    (@to_undo, @can_pull) = (loops.left_to_undo(crossings), false)
  }

  self
}

fn Trail.position(self) -> Position {
  claim result.outlook() == outlook_of(@beach)

  ropes = @beach.moorings
  Position {
    to_undo: @to_undo,
    can_pull: @can_pull,
    crossed_rows: ropes.crossings.map(crossing => crossing.gap + 2).max() else 0,
    is_coiled: ropes.is_coiled,
    fisher: ropes.fisher,
  }
}

spec fn Position.outlook(self) -> Outlook {
  Outlook {
    to_undo: @to_undo,
    can_pull: @can_pull,
    crossed_rows: @crossed_rows,
    is_coiled: @is_coiled,
    fisher: @fisher,
  }
}

spec fn outlooks_of(trails: [Trail]) -> [Outlook] { trails.map(trail => outlook_of(trail.beach)) }

spec fn outlooks_in(reached: Set<Position>) -> [Outlook] {
  reached.keys().map(position => position.outlook())
}
