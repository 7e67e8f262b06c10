// The guide's screen. guide.tests checks that its advice is true of the fox.
import ./grid { Square }
import ./player { Player }
import ./screen_parts { read_kneeling, title, verdict }
import ./wood

test "the whole guide fits on the screen, and no key acts on the wood behind it" {
  var player = Player(1)
  screen = player.press("?ksz")
  expect screen.contains("22 cm    44 cm   132 cm") and screen.contains("watch the true night")
  expect screen.contains("56 cm   168 cm") and screen.contains("70 cm   210 cm")
  expect player.press("?").contains("walking  7:00")
  expect player.app.walk.at == wood.gate and player.app.walk.marks.is_empty()
}

test "the guide allows for a fox that came back to its thicket, and all its advice fits" {
  var player = Player(44)
  screen = player.press("?")
  expect not screen.contains("didn't leave")
  expect title(screen) == "Reading the Snow"
  expect screen.lines().filter_map(line => line.trim().strip_prefix("• ")) == [
    "Standing, you see only dents. Kneel to read and note the prints around you.",
    "A run leaves a print on every third square. Ice and brambles take none.",
    "A hunting fox creeps, then runs. A startled fox runs straight from a walk.",
    "The later print lies on top. A fox may leave a thicket on its own prints.",
    "It may come back to a thicket, and sleeps in the one that it entered last.",
    "Mark any square beside it. Prints age from crisp to softened to blurred.",
    "Crawling is slow, and the oldest prints fill first.",
  ]

  expect screen.contains("enter   hand in both marks, and watch the true night")
  expect screen.contains("q quit") and player.press("\x1b[B\x1b[6~") == screen
}

test "escape closes the guide, as enter does" {
  var player = Player.at_guide(2), other = Player(2)
  expect player.press("").contains("Last night a fox")
  expect player.press("\x1b") == other.press("")
}

test "the guide names the notebook and closes back to it, and q quits from it" {
  var player = Player(2)
  opened = player.press("okk")
  expect player.press("?ko").contains("o       open or close your notebook")
  expect player.press(each("?", "\r", " ")) == opened
  _ = player.press("q")
  expect player.session.has_quit()
}

test "the replay waits behind the guide, and then plays on" {
  var player = Player(2)
  _ = player.press("sz\r")
  before = player.wait(3)
  expect before.contains("the night  3:03")
  expect player.press("?").contains("Last night a fox")
  _ = player.wait(19)  // This is just over three seconds.
  expect player.press("?") == before
  expect player.wait(1).contains("the night  3:04")
}

// These follow the guide's advice about the bed.

test "a fox that left a thicket and came back has a fresher way in than its way out" {
  var player = Player(44)
  way_out = read_kneeling(player.press("kuuuuuuuuuuuuk k"))
  expect player.app.walk.at == Square { x: 24, y: 14 }
  expect way_out[0].starts_with("top: hare") and way_out[2..] == ["under: fox ↗ blurred", "40 cm"]
  expect read_kneeling(player.press("jj")) == ["fox ← crisp", "40 cm"]
  expect player.app.walk.at == Square { x: 24, y: 16 }
  bed = verdict(player.press("zs\r\r"), :sleeping)
  expect bed.headline == "Found it!" and bed.detail.starts_with("1 square off")
}

test "the way into the bed is fresher than that into a thicket whose way out is trampled" {
  var astray = Player(7127), player = Player(7127)
  expect read_kneeling(astray.press("kkkkuuuuuuu ")) == ["fox → blurred", "39 cm"]
  expect read_kneeling(player.press("kkyy "))[..2] == ["top: fox ← crisp", "46 cm"]
  expect player.app.walk.at == Square { x: 10, y: 25 }
  bed = verdict(player.press("zs\r\r"), :sleeping)
  expect bed.headline == "Found it!" and bed.detail.starts_with("1 square off")
}
