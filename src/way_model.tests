// A slow model of a way back and of the harder tides, from the rules in README.md and NOTES.md. It
// shares nothing with the search but the game's own moves, and it tries every order of them.
import ./beach { Beach, Tide }
import ./moorings { Move }
import ./tangle { Crossing, Heading, Pass }

fn share_a_row(a: Crossing, b: Crossing) -> Bool { (a.gap - b.gap).abs() < 2 }

// Strikes out pairs in which one crossing walks the other back, until there are none.
fn left_to_undo(crossings: [Crossing]) -> List<Crossing> {
  for at, inner in crossings {
    further = crossings[at + 1..]
    next = further.find_where(outer => share_a_row(inner, outer)) else continue
    if further[next].gap == inner.gap and further[next].top != inner.top {
      return left_to_undo(crossings[..at] + further[..next] + further[next + 1..])
    }
  }

  copy crossings
}

// Returns the beach after a move that a way back may make, and none after any other.
pub fn after_move(before: Beach, move: Move) -> Beach? {
  var after = copy before
  after.play(move) catch _ { return none }
  (was, now) = (before.moorings, after.moorings)
  is_fair = match move {
    :coil => was.is_coiled.find_last_where(is_coiled => not is_coiled) == was.fisher
    :cross(_, _) => left_to_undo(now.crossings).size < left_to_undo(was.crossings).size
    :walk(_) | :pick_up | :put_down | :pull => true
  }

  if is_fair { after } else { none }
}

// Returns the minute at which these moves save the beach, or none if they aren't a way back.
pub fn finish_by(start: Beach, moves: [Move]) -> Size? {
  var played = copy start
  for move in moves { played = try after_move(played, move) }
  if played.outcome() is :saved { played.minute } else { none }
}

// Returns the minute at which a best way saves the beach, or none if there's no way back.
pub fn soonest_finish(start: Beach) -> Size? {
  var moves: List<Move> = [:pull, :coil]
  for heading in Heading.all {
    moves += [:walk(heading), :cross(heading, Pass.over), :cross(heading, Pass.under)]
  }

  var beaches: List<Beach> = [start]
  while not beaches.is_empty() {
    if beaches.any(played => played.outcome() is :saved) { return beaches[0].minute }
    for played in copy beaches {
      beaches.append([Move.pick_up, :put_down].filter_map(move => after_move(played, move)))
    }

    var later = Map<(List<Crossing>, List<Bool>, Int), Beach>()
    for played in beaches {
      for next in moves.filter_map(move => after_move(played, move)) {
        later[(next.moorings.crossings, next.moorings.is_coiled, next.moorings.fisher)] = next
      }
    }

    beaches = later.values()
  }

  none
}

// Every list of minutes that rises from the lowest row, and is no later than `latest` in any row.
fn tides_within(latest: [Size], below: Size) -> List<List<Size>> {
  lowest = latest.last() else return [[]]
  var tides = List<List<Size>>()
  for minute in below + 1..=lowest {
    for higher in tides_within(latest[..latest.size - 1], minute) { tides.push(higher + [minute]) }
  }

  tides
}

// Returns the first tide that leaves a way back. It tries them by when the top row floods, and on a
// tie by the lowest row, then the next up.
pub fn first_tide_with_a_way(start: Beach) -> List<Size>? {
  tides_within(start.tide.floods_at, 0)
    .sorted_by(floods_at => (floods_at[0], floods_at.reversed()))
    .first_where(
      floods_at => soonest_finish(Beach.new(start.moorings, Tide.new(floods_at))) is not none
    )
}

// Halfway between the two tides, or if that leaves no way back, the tide that NOTES.md gives.
pub fn middling_floods_for(start: Beach, spring: [Size]) -> List<Size> {
  ordinary = start.tide.floods_at
  var floods_at = List<Size>()
  for row, minute in spring { floods_at.push(minute + (ordinary[row] - minute) / 2) }
  if has_a_way(start, floods_at) { return floods_at }

  for row in reverse 0..floods_at.size {
    while floods_at[row] < ordinary[row]
        and not has_a_way(start, ordinary[..row] + floods_at[row..]) {
      floods_at[row] += 1
    }
  }

  floods_at
}

fn has_a_way(start: Beach, floods_at: [Size]) -> Bool {
  for row in 1..floods_at.size {
    if floods_at[row] >= floods_at[row - 1] { return false }
  }

  soonest_finish(Beach.new(start.moorings, Tide.new(floods_at))) is not none
}
