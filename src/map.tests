// These compare every square of the three maps with what the night's list of steps says is there.
import ./mystery { Mystery }
import ./notebook { Notebook }
import ./notebook_map { notebook_tile }
import ./palette
import ./plain
import ./replay { Replay }
import ./replay_map { true_tile }
import ./routes { go_to }
import ./scene { Scene }
import ./steps { Animal, Species, Step, Time, hour, minute }
import ./walk { Walk }
import ./walk_map { known_tile }
import ./wood

// Returns the two characters of each square, as `draw` puts them in a frame that fits the wood.
fn drawn(tile_of: fn(Square) -> Tile) -> Map<Square, Text> {
  var frame = Frame.new((2 * grid.width, grid.height))
  draw(edit frame, Square { x: 0, y: 0 }, tile_of)
  rows = frame.text().lines().map(line => line.char_list())
  Map.of(grid.all_squares(), square => {
    row = rows.get(square.y) else []
    (square, "{row.get(2 * square.x) else ' '}{row.get(2 * square.x + 1) else ' '}")
  })
}

// Such as "f→", or "F→" as a capital.
fn print_text(step: Step, is_capital: Bool) -> Text {
  initial = step.animal.species.name.first_bytes(1)
  "{if is_capital { initial.upper_ascii() } else { Text(initial) }}{step.heading.arrow}"
}

test "her map shows the latest print of each note, and elsewhere the snow as it is now" (
  seed: u64,
) {
  var morning = Walk(Mystery.generate(seed)), notes = Map<Square, List<Step>>()
  night = copy morning.mystery.night
  piles = grid.all_squares().filter(square => plain.readable(night, square, 9 * hour).size > 1)
  for stop in [morning.at] + copy piles.first_items(6) {
    go_to(edit morning, stop)
    morning.kneel_or_stand()
    for square in stop.around(1).filter(near => not notes.has(near)) {
      notes[square] = plain.readable(night, square, morning.now)
    }

    morning.kneel_or_stand()
  }

  // She waits at her last stop, while the older prints turn to dents and fill.
  while morning.now < 9 * hour { morning.kneel_or_stand() }

  for square, text in drawn(square => known_tile(morning, square)) {
    noted = notes.get(square) else []
    style = known_tile(morning, square).style
    if square == morning.at {
      expect text == "@ "
    } else if not morning.has_seen(square) {
      expect text == "░░"
    } else if noted.max_by(step => step.time) is some(latest) {
      expect text == print_text(latest, noted.size > 1)
      expect style.color == palette.of_species(latest.animal.species)
      expect (style.background == palette.lit_snow) == morning.can_see(square)
    } else {
      expect text == plain.ground_text(night, square, morning.now)
    }
  }
}

type Hours = Int where 0 <= it <= 5

test "each page shows its species' latest print in each note, however much snow has fallen since" (
  seed: u64,
  hours_waited: Hours,
) {
  var morning = Walk(Mystery.generate(seed)), noted_at = Map<Square, Time>()
  night = copy morning.mystery.night
  piles = grid.all_squares().filter(square => plain.readable(night, square, 7 * hour).size > 1)
  for stop in piles.first_items(12) {
    go_to(edit morning, stop)
    morning.kneel_or_stand()
    for square in stop.around(1) { _ = noted_at.get_or_insert(square, morning.now) }
    morning.kneel_or_stand()
  }

  while morning.now < (7 + hours_waited) * hour { morning.kneel_or_stand() }

  for page in Species.all {
    book = Notebook { cursor: morning.at, page }
    for square, text in drawn(square => notebook_tile(morning, book, square)) {
      expect notebook_tile(morning, book, square).style.reverse == (square == book.cursor)
      expect text
        == if noted_at.get(square) is some(time) {
          plain.page_text(night, page, square, time)
        } else if morning.has_seen(square) {
          plain.ground_text(night, square, morning.now)
        } else {
          "░░"
        }
    }
  }
}

type Minutes = Int where 0 <= it <= 240

// Compares a minute of the replay with the night. Her marks are on the gate and east of it.
fn check_replay(seed: u64, minutes: Minutes) {
  var morning = Walk(Mystery.generate(seed)), playback = Replay()
  morning.mark(:startled, morning.at)
  expect morning.go(:east)
  morning.mark(:sleeping, morning.at)
  now = 3 * hour + minutes * minute
  playback.seek(now)

  // Each of these covers those before it. If animals share a square, the fox is the one drawn.
  night = morning.mystery.night
  var badges = Map.of_pairs([(wood.gate, Text("s?")), (morning.at, Text("z?"))])
  for animal in Animal.all {
    trail = night.snow.steps.filter(step => step.animal == animal and step.time < now)
    if trail.max_by(step => step.time) is some(step) { badges[step.to] = print_text(step, true) }
  }

  for event in reverse night.events {
    if event.time >= now { continue }
    if event.happening is :fell_asleep { badges[event.place] = "zZ" }
    if event.happening is :startled_by_deer | :startled_by_snow { badges[event.place] = "!!" }
  }

  scene = Scene(morning, playback)
  for square, text in drawn(square => true_tile(morning, scene, square)) {
    if badges.get(square) is some(expected) {
      expect text == expected
    } else if plain.readable(night, square, now).max_by(step => step.time) is some(top) {
      expect text == if top.animal is :fox { print_text(top, false) } else { "• " }
      expect true_tile(morning, scene, square).style.color == palette.of_species(top.animal.species)
    } else {
      expect text == plain.ground_text(night, square, now)
    }
  }
}

test "the replay shows each animal where it was, and the latest print on each square" (
  seed: u64,
  minutes: Minutes,
) {
  check_replay(seed, minutes)
}

test "the replay is true at its start, in the middle of the night and at dawn" {
  check_replay(1, each(0, 1, 150, 240))
}
