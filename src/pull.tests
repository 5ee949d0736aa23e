import random
import ./notation { crossings_of }
import ./picture_columns { columns }
import ./tangle { Heading, Pass, Row, line_ending_in, max_lines }

fn pulls_to(before: Str, after: Str) -> Bool {
  tightened(crossings_of(before)) == crossings_of(after)
}

fn walked_back(crossings: [Crossing]) -> List<Crossing> {
  crossings.reversed().map(crossing => Crossing { ..crossing, top: crossing.top.opposite() })
}

fn drawn_tangle(lines: Int, size: Int, edit rng: random.Rng) -> List<Crossing> {
  List.filled_by(size, _ => Crossing {
    gap: Gap(rng.below(lines - 1)),
    top: Heading.all[rng.below(2)],
  })
}

test "a loop that lies on another line slides off it" {
  expect pulls_to("", "") and pulls_to("0v 0^", "") and pulls_to("3^ 3v", "")
  expect pulls_to("0v 1^ 2v 2^ 1v 0^", "")
}

test "two lines that are hooked around each other hold" { expect pulls_to("0v 0v", "0v 0v") }

test "crossings cancel past those of other lines" { expect pulls_to("0v 2v 5^ 0^", "2v 5^") }

test "a loop goes however many distant crossings are listed inside it" (
  first: Crossing,
  others: List<Crossing>,
) {
  distant = others.filter(other => other.gap < first.gap - 1 or other.gap > first.gap + 1)
  before = [first] + distant + [Crossing { gap: first.gap, top: first.top.opposite() }]
  expect columns(before).last() == 1
  expect tightened(before) == tightened(distant)
}

test "walking back part of a tight tangle leaves just the rest" (drawn: List<Crossing>, count: u8) {
  tight = tightened(drawn)
  kept = max(tight.size - count, 0)
  expect tightened(tight + walked_back(tight[kept..])) == tight[..kept]
}

test "a third line that's threaded through a loop holds it" {
  expect pulls_to("0v 1v 1v 0^", "0v 1v 1v 0^")
  expect pulls_to("0v 1v 0^", "0v 1v 0^")
}

test "a loop slides past a line that lies over it or under it" {
  expect pulls_to("0v 1v 0v 1^", "1v 0v")
  expect pulls_to("0v 1^ 0^ 1^", "1^ 0^")
  expect pulls_to("0v 1v 0v 1^ 0^ 1^", "")
}

test "a loop slides across a hook that lies under it" {
  expect pulls_to("1v 0v 0v 1^ 0^", "0^ 1v 1v")
  expect pulls_to("0v 1v 0v 0v 1^", "1v 1v 0v")
}

test "a plait holds, although any two of its lines would come apart without the third" {
  plait = "0v 1^ 0v 1^ 0v 1^"
  expect pulls_to(plait, plait)
}

// What follows is Artin's model of rope. Thread a hoop around each line at its boat, and push the
// hoops out to the free ends. Two tangles are the same just if the hoops end up wound the same way.
// A winding lists the lines that it passes around, from 1, with a minus for the other way around.
fn joined(parts: [List<Int>]) -> List<Int> {
  var winding = List<Int>()
  for part in parts {
    for turn in part {
      if winding.last() == -turn { _ = winding.pop() } else { winding.push(turn) }
    }
  }

  winding
}

fn backward(winding: [Int]) -> List<Int> { winding.reversed().map(turn => -turn) }

fn windings(crossings: [Crossing]) -> List<List<Int>> {
  var hoops: List<List<Int>> = []
  for line in 1..=max_lines { hoops.push([line]) }
  for crossing in crossings {
    (a, b) = (copy hoops[crossing.gap], copy hoops[crossing.gap + 1])
    (hoops[crossing.gap], hoops[crossing.gap + 1]) = match crossing.top {
      :down => (joined([a, b, backward(a)]), a)
      :up => (b, joined([backward(b), a, b]))
    }
  }

  hoops
}

// Counts the crossings at which one line lies on top of another.
fn times_on_top(crossings: [Crossing], top: Row, beneath: Row) -> Int {
  var count = 0
  for at, crossing in crossings {
    falling = line_ending_in(crossings[..at], crossing.gap)
    rising = line_ending_in(crossings[..at], crossing.gap + 1)
    pair = if crossing.top is :down { (falling, rising) } else { (rising, falling) }
    if pair == (top, beneath) { count += 1 }
  }

  count
}

fn check_pull(before: [Crossing]) {
  after = tightened(before)
  expect windings(after) == windings(before)
  check_only_removes(before, after)
}

fn check_only_removes(before: [Crossing], after: [Crossing]) {
  for top in 0..4 {
    for beneath in 0..4 {
      removed = times_on_top(before, top, beneath) - times_on_top(after, top, beneath)
      expect removed >= 0 and removed % 2 == 0
    }
  }
}

// Windings can double in length at each crossing.
type ShortTangle = List<Crossing> where it.size <= 14

test "a pull leaves the same tangle in Artin's model" (before: ShortTangle) { check_pull(before) }

test "so does a pull on each tangle of four lines with five crossings" {
  choices = crossings_of("0v 0^ 1v 1^ 2v 2^")
  for number in 0..6.pow(5) {
    check_pull(List.filled_by(5, at => choices[number / 6.pow(at) % 6]))
  }
}

test "a pull never makes two lines cross more often, even in a long tangle" {
  var rng = random.new(2)
  for _ in 0..1000 {
    before = drawn_tangle(4, 18, edit rng)
    check_only_removes(before, tightened(before))
  }
}

test "one pull also removes what its own sliding has loosened" {
  expect tightened(crossings_of("1^ 0v 1v 1v 1v 0v 1v 0^")).size == 4
}

test "a second pull finds nothing more" (before: List<Crossing>) {
  expect tightened(tightened(before)) == tightened(before)
}

test "nor does it on long tangles of a few lines" {
  var rng = random.new(1)
  for _ in 0..3000 {
    before = drawn_tangle(4, 20, edit rng)
    expect tightened(tightened(before)) == tightened(before)
  }
}

fn carry(edit crossings: List<Crossing>, edit row: Int, to: Int, pass: Pass) {
  while row != to {
    heading: Heading = if row < to { :down } else { :up }
    next = if row < to { row + 1 } else { row - 1 }
    top = if pass is :over { heading } else { heading.opposite() }
    crossings.push(Crossing { gap: Gap(min(row, next)), top })
    row = next
  }
}

// One line wanders away from row `home` and back, always on the same side of the others. Meanwhile
// those above that row tangle with each other, and so do those below it.
fn with_wandering_line(lines: Int, home: Int, pass: Pass, edit rng: random.Rng) -> List<Crossing> {
  var crossings = List<Crossing>(), row = home
  for _ in 0..rng.below(16) {
    carry(edit crossings, edit row, rng.below(lines), pass)
    upper = rng.below(lines - 2)  // This counts only the other lines.
    if upper + 1 == home or upper + 1 == row { continue }
    for _ in 0..=rng.below(3) {
      gap = Gap(if upper < row { upper } else { upper + 1 })
      crossings.push(Crossing { gap, top: Heading.all[rng.below(2)] })
    }
  }

  carry(edit crossings, edit row, home, pass)
  crossings
}

test "one pull clears a line that only lies on top of the others, or only beneath" {
  lines = each(3..=max_lines)
  var rng = random.new(lines)
  for _ in 0..400 {
    home = Row(rng.below(lines))
    before = with_wandering_line(lines, home, Pass.all[rng.below(2)], edit rng)
    expect not tightened(before).any(crossing => crossing.touches(home))
  }
}

test "a trip out and straight back never changes what a pull leaves" {
  lines = each(2..=max_lines)
  var rng = random.new(lines)
  for _ in 0..1000 {
    direct = drawn_tangle(lines, rng.below(20), edit rng)
    out = drawn_tangle(lines, rng.below(7), edit rng)
    at = rng.below(direct.size + 1)
    expect tightened(direct[..at] + out + walked_back(out) + direct[at..]) == tightened(direct)
  }
}

test "nor does one that undoes a crossing and makes it again, behind a distant one" {
  direct = crossings_of("0v 1v 2v 1v 1v 0^ 2^")
  expect tightened(direct + crossings_of("0v 0^")) == tightened(direct)
}

// Takes out loose loops in a random order, until none is left.
fn unlooped(crossings: [Crossing], edit rng: random.Rng) -> List<Crossing> {
  var loops = List<(Int, Int)>()
  for at, inner in crossings {
    further = crossings[at + 1..]
    next = further.find_where(outer => (outer.gap - inner.gap).abs() < 2) else continue
    if [further[next]] == walked_back([inner]) { loops.push((at, at + 1 + next)) }
  }

  (inner, outer) = rng.choice(loops) else return copy crossings
  unlooped(crossings[..inner] + crossings[inner + 1..outer] + crossings[outer + 1..], edit rng)
}

test "a pull leaves no more than taking out loose loops would, however the moves are mixed" {
  lines = each(2..=max_lines)
  var rng = random.new(lines)
  for _ in 0..1000 {
    var mixed = List<Crossing>()
    for _ in 0..3 {
      out = drawn_tangle(lines, rng.below(8), edit rng)
      mixed += out + drawn_tangle(lines, rng.below(2), edit rng)
      mixed += walked_back(out.last_items(rng.below(8)))
    }

    expect tightened(mixed).size <= unlooped(mixed, edit rng).size
  }
}
