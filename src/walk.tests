import ./night { dawn }
import ./plain
import ./routes { go_to }
import ./steps { hour, minute }

fn at_fresh_print() -> Walk {
  var walk = Walk(Mystery.generate(1))
  snow = copy walk.snow()
  latest = snow.steps.last_where(step => snow.wood.ground(step.to).takes_prints) else panic("none")
  go_to(edit walk, latest.to)
  walk
}

test "she sees only what's near, and remembers it" {
  var walk = Walk(Mystery.generate(1))
  expect walk.has_seen(Square { x: 12, y: 23 }) and not walk.has_seen(Square { x: 12, y: 22 })
  go_to(edit walk, Square { x: 40, y: 0 })
  expect walk.has_seen(wood.gate) and not walk.can_see(wood.gate)
}

test "she has seen just the squares within six of where she has been, as the crow flies" (
  seed: u64,
  moves: List<Heading>,
) {
  var walk = Walk(Mystery.generate(seed)), path = Set.of([wood.gate])
  for heading in moves {
    if walk.go(heading) { path.add(walk.at) }
  }

  for square in grid.all_squares() {
    expect walk.can_see(square) == is_in_sight(walk.at, square)
    expect walk.has_seen(square) == path.any(place => is_in_sight(place, square))
  }
}

// The distance is rounded to whole squares, so it's under 6.5, whose square is 42.25.
fn is_in_sight(from: Square, square: Square) -> Bool {
  (from.x - square.x).pow(2) + (from.y - square.y).pow(2) <= 42
}

test "walking is quick, kneeling and crawling are slow, and the edge stops her" {
  var walk = Walk(Mystery.generate(1))
  expect not walk.go(:south) and walk.now == dawn
  expect walk.go(:east) and walk.now == dawn + 6
  walk.kneel_or_stand()
  expect walk.go(:east) and walk.now == dawn + 66
  walk.kneel_or_stand()
  expect walk.now == dawn + 66 and not walk.is_kneeling
}

test "she notes a print only by kneeling, and keeps the note after the snow has filled it" {
  var walk = at_fresh_print()
  place = walk.at
  expect walk.noted(place).is_empty()
  walk.kneel_or_stand()
  prints = walk.prints_here()
  expect not prints.is_empty() and walk.noted(place) == prints

  while walk.now < dawn + 5 * hour { walk.kneel_or_stand() }
  expect walk.prints_here().is_empty() and walk.surface(place) is :filled
  expect walk.noted(place) == prints
}

test "a print that filled before she first knelt by it is never noted" {
  var walk = at_fresh_print()
  expect not walk.prints_here().is_empty()
  walk.now += 4 * hour
  walk.kneel_or_stand()
  expect walk.at.around(1).all(square => walk.noted(square).is_empty())
}

test "kneeling notes her square and the eight around it, and no more" {
  var walk = Walk(Mystery.generate(1))
  go_to(edit walk, Square { x: 12, y: 28 })
  walk.kneel_or_stand()
  expect walk.notes.size == 9
  expect walk.notes.all((square, _) => 11 <= square.x <= 13 and 27 <= square.y <= 29)
}

test "a note keeps the time when she first knelt by its square" {
  var walk = Walk(Mystery.generate(1))
  expect walk.note(wood.gate) is none
  walk.kneel_or_stand()
  expect walk.go(:east)
  expect walk.note(wood.gate)?.time == dawn + 30
  expect walk.note(Square { x: 14, y: 29 })?.time == dawn + 60
}

type Delay = Int where 0 <= it <= 4 * hour
type Move = go(Heading) | kneel_or_stand | dawdle(minutes: u8)

test "her notes are what could be read when she first knelt by each square" (
  seed: u64,
  first_print: u8,
  delay: Delay,
  moves: List<Move>,
) {
  var walk = Walk(Mystery.generate(seed)), model = Map<Square, Note>()
  night = copy walk.mystery.night
  prints = night.snow.steps.filter(step => night.snow.wood.ground(step.to) is :snow)
  go_to(edit walk, prints[first_print % prints.size].to)
  walk.now += delay
  for move in [Move.kneel_or_stand] + moves {
    match move {
      :go(heading) => _ = walk.go(heading)
      :kneel_or_stand => walk.kneel_or_stand()
      :dawdle(minutes) => walk.now += Int(minutes) * minute
    }

    for square in [walk.at] + Heading.all.filter_map(heading => walk.at.moved(heading)) {
      if walk.is_kneeling and not model.has(square) {
        model[square] = Note { time: walk.now, prints: plain.readable(night, square, walk.now) }
      }
    }

    expect walk.notes == model
    expect walk.prints_here() == plain.readable(night, walk.at, walk.now)
  }
}

test "a late walker finds the snow that an early one finds at the same time on the clock" (
  seed: u64,
  late: Lateness,
  choice: u16,
) {
  var early = Walk(Mystery.generate(seed)), tardy = Walk(Mystery.generate(seed), late)
  expect tardy.at == wood.gate and tardy.notes.is_empty() and tardy.seen == early.seen
  night = copy early.mystery.night
  prints = night.snow.steps.filter(step => night.snow.wood.ground(step.to) is :snow)
  target = prints[choice % prints.size].to

  // The early one waits on the gate, on and off her knees, and takes no notes with her.
  while early.now < tardy.now or early.is_kneeling { early.kneel_or_stand() }
  early.notes.clear()
  go_to(edit early, target)
  early.kneel_or_stand()
  go_to(edit tardy, target)
  tardy.kneel_or_stand()

  expect tardy.now == early.now and tardy.notes == early.notes
  expect tardy.prints_here() == plain.readable(night, target, tardy.now)
  for square in grid.all_squares() { expect tardy.surface(square) == early.surface(square) }
}

test "a mark can be moved, and both are needed" {
  var walk = Walk(Mystery.generate(1))
  walk.mark(:sleeping, walk.at)
  expect walk.unmarked() == :startled
  _ = walk.go(:east)
  walk.mark(:sleeping, walk.at)
  walk.mark(:startled, walk.at)
  expect walk.unmarked() is none and walk.marks.get(:sleeping) == walk.at
}

// Whether she reads this print if she goes straight to it from the gate, and kneels.
fn reads_in_time(solved: Mystery, late: Lateness, print: Step) -> Bool {
  var walk = Walk(solved, late)
  go_to(edit walk, print.to)
  walk.kneel_or_stand()
  walk.prints_here().has(print)
}

test "however late she is, she has time to read the fright's walking print or its first bound" (
  seed: u64,
  late: Lateness,
) {
  solved = Mystery.generate(seed)
  trail = solved.night.snow.steps.filter(step => step.animal is :fox)
  bolt = trail.find_where(step => step.motive is :fleeing) else panic("none")
  for asked in [0, late, 90] {
    expect reads_in_time(solved, asked, trail[bolt - 1])
    expect reads_in_time(solved, asked, trail[bolt])
  }
}

test "however late she is, she has time to read a step of the fox's beside its bed" (
  seed: u64,
  late: Lateness,
) {
  solved = Mystery.generate(seed)
  bed = solved.event(:sleeping).place
  prints = bed.around(1).flat_map(square => plain.readable(solved.night, square, dawn))
  step = prints.first_where(print => print.animal is :fox and print.motive is :going_to_bed)
    else panic("none")
  for asked in [0, late, 90] { expect reads_in_time(solved, asked, step) }
}

test "she never stands in a tree or a thicket, and leaves no prints" (
  seed: u64,
  moves: List<Heading?>,
) {
  var walk = Walk(Mystery.generate(seed))
  for move in moves {
    if move is some(heading) { _ = walk.go(heading) } else { walk.kneel_or_stand() }
    expect walk.ground(walk.at).is_walkable
  }

  expect walk.snow().steps == Mystery.generate(seed).night.snow.steps
}
