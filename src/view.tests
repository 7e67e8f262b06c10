// A Session runs the view with no terminal.
import ./grid { Square }
import ./routes { route }

type Player { app: App, session: ui.Session }

fn Player.new(seed: u64, size: (Int, Int) = (80, 24)) -> Player {
  Player { app: App(seed), session: ui.Session.new(size) }
}

// Types these keys, and returns the text on the screen.
fn Player.press(edit self, keys: Str) -> Text {
  @session.send_keys(keys)
  @session.render((edit provider) => with ui.View = edit provider { show(edit @app) }).text()
}

fn Player.go_to(edit self, target: Square) {
  for heading in route(@app.walk.mystery.night.snow.wood, @app.walk.at, target) {
    _ = @press(["k", "u", "l", "n", "j", "b", "h", "y"][Int(heading)])
    expect @app.notice == ""
  }

  expect @app.walk.at == target
}

test "the walk begins at seven, with most of the wood unseen" {
  var player = Player(1)
  screen = player.press("")
  expect screen.contains("wood 1") and screen.contains("walking  7:00")
  expect screen.count("@") == 1 and screen.count("░░") > 300
}

test "the arrows move her, and the edge of the wood stops her" {
  var player = Player(1)
  _ = player.press("\x1b[A\x1b[C\x1b[C\x1b[D\x1b[B")
  expect player.app.walk.at == Square { x: 13, y: 29 }
  expect player.press("\x1b[B").contains("The wood ends here.")
}

test "a print shows its species and heading only once she has knelt by it" {
  var player = Player(1)
  truth = copy player.app.walk.mystery.night.snow
  print = truth.steps.last_where(
    step => step.animal is :fox and truth.readable(step.to, 7 * hour) == [step]
  ) else panic("none")
  player.go_to(print.to)
  expect not player.press("").contains("f{print.heading.arrow}")
  expect player.press("  ").contains("walking")
  player.go_to(print.from)
  expect player.press("").contains("f{print.heading.arrow}")
}

test "kneeling lists a pile from the top down, with each print's heading and stride" {
  var player = Player(1)
  truth = copy player.app.walk.mystery.night.snow
  square = grid.all_squares().first_where(at => {
    truth.readable(at, 8 * hour) is [under, top] and under.animal.species != top.animal.species
  }) else panic("none")

  player.go_to(square)
  expect player.press("").contains("Something has stepped")
  [earlier, later] = truth.readable(square, 8 * hour) else panic("it has two")
  expect earlier.time < later.time
  lines = player.press(" ").lines().map(line => Text(line))
  expect lines[10].contains("top: {later.animal.species.name} {later.heading.arrow}")
  expect lines[11].contains("{later.stride_cm()} cm")
  expect lines[12].contains("under: {earlier.animal.species.name} {earlier.heading.arrow}")
  expect lines[13].contains("{earlier.stride_cm()} cm")
}
