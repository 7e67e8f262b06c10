// These compare every square that's drawn with what the night's list of steps says is there.
import ./mystery { Mystery }
import ./plain
import ./routes { route }
import ./steps { hour }

// Returns the two characters of each square, as `draw` puts them in a frame that fits the wood.
fn drawn(tile_of: fn(Square) -> Tile) -> Map<Square, Text> {
  var frame = Frame.new((2 * grid.width, grid.height))
  draw(edit frame, Square { x: 0, y: 0 }, tile_of)
  rows = frame.text().lines().map(line => line.char_list())
  Map.of(grid.all_squares(), square => {
    row = rows.get(square.y) else []
    (square, "{row.get(2 * square.x) else ' '}{row.get(2 * square.x + 1) else ' '}")
  })
}

// Such as "f→", or "F→" as a capital.
fn print_text(step: Step, is_capital: Bool) -> Text {
  initial = step.animal.species.name.first_bytes(1)
  "{if is_capital { initial.upper_ascii() } else { Text(initial) }}{step.heading.arrow}"
}

fn Walk.go_to(edit self, target: Square) {
  for heading in route(@mystery.night.snow.wood, @at, target) { expect @go(heading) }
}

test "her map shows the latest print of each note, and elsewhere the snow as it is now" (
  seed: u64,
) {
  var morning = Walk(Mystery.generate(seed)), notes = Map<Square, List<Step>>()
  truth = copy morning.mystery.night
  piles = grid.all_squares().filter(square => plain.readable(truth, square, 9 * hour).size > 1)
  for stop in [morning.at] + copy piles.first_items(6) {
    morning.go_to(stop)
    morning.kneel_or_stand()
    for square in stop.around(1).filter(near => not notes.has(near)) {
      notes[square] = plain.readable(truth, square, morning.now)
    }

    morning.kneel_or_stand()
  }

  // She waits at her last stop, while the older prints turn to dents and fill.
  while morning.now < 9 * hour { morning.kneel_or_stand() }

  for square, text in drawn(square => known_tile(morning, square)) {
    noted = notes.get(square) else []
    expect text
      == if square == morning.at {
        "@ "
      } else if not morning.has_seen(square) {
        "░░"
      } else if noted.max_by(step => step.time) is some(latest) {
        print_text(latest, noted.size > 1)
      } else {
        plain.ground_text(truth, square, morning.now)
      }
  }
}
