// Rules of the game that take several steps to show. The game calls nothing here. Each public
// function plays the steps from any state, and is proved to find that its rule held.
part of app

// After a move that takes time, and any moves after that, taking back their minutes gives exactly
// the beach from before, with the same moves left to take back.
pub fn moves_can_be_taken_back(start: App, first: Move, later: [Move]) -> Bool {
  claim result
  claim terminates

  var app = copy start
  app.play(first)
  if app.work.beach.minute == start.work.beach.minute { return true }
  for move in later { app.play(move) }

  while app.work.beach.minute > start.work.beach.minute {
    invariant (start.work.past + [start.work.beach]).is_prefix_of(app.work.past + [app.work.beach])
    decreases app.work.beach.minute

    app.take_back()
  }

  app.work.beach == start.work.beach and app.work.past == start.work.past
}

// However the player leaves a beach that they've worked on, taking back gives it back exactly.
pub fn fresh_start_can_be_taken_back(start: App) -> Bool {
  claim if start.work.beach.minute > 0 { result }

  var restarted = copy start, renewed = copy start, switched = copy start
  restarted.restart()
  renewed.new_storm()
  switched.switch_tide()
  takes_back_to(restarted, start)
    and takes_back_to(renewed, start)
    and takes_back_to(switched, start)
}

fn takes_back_to(take app: App, start: App) -> Bool {
  app.take_back()
  app.work == start.work and app.facing() == start.facing()
}

// Wherever the player is, doing what each hint says saves every boat, and only the first hint can
// say to take back.
pub fn following_hints_saves(start: App) -> Bool {
  claim result
  claim terminates

  var app = copy start
  app.ask_for_hint()
  if app.hint is :take_back(minutes) {
    for taken in 0..minutes {
      invariant app.work.past + [app.work.beach]
        == (start.work.past + [start.work.beach])[..start.work.past.size + 1 - taken]

      app.take_back()
    }

    app.ask_for_hint()
  }

  while app.hint is :next(move) {
    invariant app.hint is some(:next(_) | :nothing_left)
    decreases max(app.work.beach.tide.floods_at[0] - app.work.beach.minute, 0)

    make_hinted_move(edit app, move)
    app.ask_for_hint()
  }

  app.hint is :nothing_left and app.work.beach.outcome() is :saved
}

// The player picks up or puts down an end first, if the move needs it.
fn make_hinted_move(edit app: App, move: Move) {
  proved require outlook.can_finish_after(app.work.beach, move),
    app.work.beach.outcome() is not :saved
  claim outlook.can_finish(app.work.beach) and app.work.beach.tide == (old app).work.beach.tide
  claim app.work.beach.minute == (old app).work.beach.minute + 1 <= app.work.beach.tide.floods_at[0]

  if move is :cross(_, _) { app.play(:pick_up) }
  if move is :walk(_) { app.play(:put_down) }
  prove outlook.outlook_of(app.work.beach) == outlook.outlook_of((old app).work.beach)
  proof outlook.keeps_a_way(app.work.beach, move)
  app.play(move)
}
