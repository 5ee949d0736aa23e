// Rules about a puzzle's solution that take playing it to show. The game calls nothing here, and
// makes no such check as it runs.
part of storm

// On any tide, every tangle has a way back from minute 0, and its solution is a best way.
pub fn solution_is_best(level: Level, seed: Seed, kind: TideKind) -> Bool {
  claim succeeds and result

  made = puzzle(level, seed)
  var played = copy made.start
  for at, move in made.solution {
    invariant is_winning(played, made.solution[at..])
    invariant leads_to(made.start, made.solution[..at], played)

    spec before = played
    proof plan.keeps_winning(before, made.solution[at..])
    played.play(move)
    proof plan.steps_back(before, made.solution[at..], played)
  }

  proof way_law.ways_join(made.start, made.solution, played, [], played.minute)
  proof way_law.is_a_way(made.start, way_law.Way { moves: made.solution }, played.minute)
  best = made.on_tide(kind)
  best_way(best.start) == best.solution
}

// Whichever function made a puzzle, its solution wins when it's played against the tide.
pub proof fn solution_wins(made: Puzzle) { claim saves_every_boat(made.start, made.solution) }

// Plays the moves on the real beach. Tests use this too.
pub fn saves_every_boat(start: Beach, moves: [Move]) -> Bool {
  claim if saves(start, moves) { result }
  claim terminates
  claim never panics except ["deep recursion"]

  var played = copy start
  for at, move in moves {
    // What's left of a solution saves the beach that it has reached.
    invariant if saves(start, moves) { saves(played, moves[at..]) }

    played.play(move) catch _ { return false }
  }

  played.outcome() is :saved
}
