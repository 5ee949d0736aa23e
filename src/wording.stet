// What the game says to the player around the beach.
import ./app { App, News }
import ./beach { Beach, minutes_for }
import ./boats { Boat }
import ./hint { Hint }
import ./moorings { Move, Refusal }
import ./storm { TideKind }
import ./tangle { Row }

pub const game_name = "Over and Under"

// With a long seed, there's no room for both the game's name and the tide's.
pub table title(tide: TideKind) -> Str {
  :ordinary => game_name
  :middling => "Middling tide"
  :spring   => "Spring tide"
}

table refusal_text(refusal: Refusal) -> Str {
  :off_the_beach    => "There's no line beyond this one."
  :hands_full       => "Put that end down first."
  :hands_empty      => "Pick up an end first, with Space."
  :no_line_here     => "This row's line is already coiled."
  :no_line_to_cross => "There's no line to cross that way."
  :nothing_slides   => "You lean on the lines, but every crossing holds."
  :still_crossed    => "That line is still crossed. Undo its crossings and pull tight first."
  :in_the_water     => "That row is under water."
  :beach_is_over    => "There's no more to do on this beach."
}

// Says what has just happened.
pub fn report(app: App) -> Text {
  if app.replay is not none { return "The old fisher {narration(app.next_in_replay())}." }

  // The end of a beach hides any other news, except that the beach has been brought back.
  beach = app.work.beach
  if app.news is some(news) and (news is :brought_back or beach.outcome() is :unfinished) {
    return news_text(news, beach)
  }

  match beach.outcome() {
    :saved => "{saved_text(beach)} {verdict(app)}"
    :adrift(row) => adrift_text(row)
    :unfinished => ""
  }
}

fn news_text(news: News, beach: Beach) -> Text {
  match news {
    :refused(refusal) => refusal_text(refusal)
    :slid_free(count) => "You haul, and {count} crossings slide free."
    :coiled(row) => "{Boat.in_row(row).title}'s line is coiled and aboard."
    :nothing_to_take_back => "There's no move to take back."
    :brought_back => brought_back_text(beach)
  }
}

// On a saved beach, there's no room for the verdict as well.
fn brought_back_text(beach: Beach) -> Text {
  opening = "Your beach is back"
  match beach.outcome() {
    :saved => "{opening}. {saved_text(beach)}"
    :adrift(row) => "{opening}. {adrift_text(row)}"
    :unfinished => "{opening}, as you left it."
  }
}

fn saved_text(beach: Beach) -> Text { "Every line is coiled, in {beach.minute} minutes!" }

fn adrift_text(row: Row) -> Text {
  "The tide has reached {Boat.in_row(row).title}'s line, and she's adrift."
}

fn narration(move: Move?) -> Text {
  next = move else return "has saved every boat"
  match next {
    :walk(heading) => "walks {heading} the beach"
    :pick_up => "picks up an end"
    :put_down => "puts it down"
    :cross(_, :over) => "steps over"
    :cross(_, :under) => "ducks under"
    :pull => "pulls tight"
    :coil => "coils a line"
  }
}

fn verdict(app: App) -> Text {
  par = app.work.puzzle.solution.sum(move => minutes_for(move))
  if app.work.beach.minute < par { return "That beats the old fisher's {par}." }
  if app.work.beach.minute == par {
    "That matches the old fisher."
  } else {
    "The old fisher needs {par}."
  }
}

// Says what can be done next.
pub fn prompt(app: App) -> Text {
  if app.replay is not none { return "Press s to go back to your own work." }
  if app.hint is some(hint) { return hint_text(app, hint) }
  match app.work.beach.outcome() {
    :saved => ways_on(app.next_level() is none, app.work.tide_kind)
    :adrift(_) => "Press z to take a move back, or r to start this beach again."
    :unfinished => next_step(app)
  }
}

table ways_on(is_last_beach: Bool, tide: TideKind) -> Str {
  false | :ordinary => "Press Enter for the next beach, or t to try this one on the middling tide."
  false | :middling => "Press Enter for the next beach, or t to try this one on the spring tide."
  false | :spring   => "Press Enter for the next beach."
  true  | :ordinary => "You've weathered them all. Enter brings a new hurricane, or t a middling tide."
  true  | :middling => "You've weathered them all. Enter brings another hurricane, or t a spring tide."
  true  | :spring   => "You've weathered them all. Enter brings another hurricane."
}

fn hint_text(app: App, hint: Hint) -> Text {
  match hint {
    :next(move) => "The old fisher says: {instruction(app, move)}."
    :take_back(minutes) => "The old fisher sees no way from here. Take back {minutes.with_noun("minute", "minutes")}, with z."
    :nothing_left => "The old fisher says there's nothing left to do. Press Enter or t."
  }
}

fn instruction(app: App, move: Move) -> Text {
  ropes = app.work.beach.moorings
  here = end_in(app, ropes.fisher)
  match move {
    :walk(heading) => "walk {heading}"
    :cross(heading, pass) => {
      row = ropes.next_row(heading) else panic("a hint's move is a legal one")
      "carry {here}'s line {heading}, {pass} {end_in(app, row)}'s"
    }
    :pull => "pull tight"
    :coil => "coil {here}'s line"
    :pick_up | :put_down => panic("a hint's move takes time")
  }
}

fn next_step(app: App) -> Text {
  ropes = app.work.beach.moorings
  if ropes.is_coiled[ropes.fisher] { return "Walk on to another line." }
  here = end_in(app, ropes.fisher)
  if ropes.is_clear(ropes.fisher) { return "{here}'s line is clear. Press c to coil it." }
  if app.facing() is some(heading) and ropes.next_row(heading) is some(row) {
    return "Carry {here}'s line {heading} across {end_in(app, row)}'s: o steps over, u ducks under."
  }

  "The end of {here}'s line is at your feet. Space picks it up."
}

fn end_in(app: App, row: Row) -> Str {
  Boat.in_row(tangle.line_ending_in(app.work.beach.moorings.crossings, row)).title
}
