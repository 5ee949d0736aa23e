type Step =
  | play(Move)
  | take_back
  | restart
  | ask_for_hint
  | start_replay
  | advance_replay
  | stop_replay

test "the game agrees with a plain list of beaches" (level: Level, steps: List<Step>) {
  var app = App.new(level, 1), now = copy app.beach, earlier = List<Beach>()
  for step in steps {
    match step {
      :play(move) => {
        app.play(move)
        before = copy now
        now.play(move) catch _ {}
        if now != before and move is not :pick_up | :put_down { earlier.push(before) }
      }
      :take_back => {
        app.take_back()
        now = earlier.pop() else now
      }
      :restart => {
        app.restart()
        (now, earlier) = (storm.puzzle(level, 1).start, [])
      }
      :ask_for_hint => app.ask_for_hint()
      :start_replay => app.start_replay()
      :advance_replay => app.advance_replay()
      :stop_replay => app.stop_replay()
    }

    expect app.beach == now
  }
}

test "taking back a crossing puts the end back in hand, even if it was put down since" {
  var app = App.new(:squall, 1)
  app.pick_up_or_put_down()
  holding = copy app.beach
  app.cross(:over)
  app.pick_up_or_put_down()
  app.take_back()
  expect app.beach == holding
}
