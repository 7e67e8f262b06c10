// Games that go through several screens. Each screen's own tests are in a file such as
// walk_screen.tests.
import ./grid
import ./mystery { Mystery }
import ./player { Player }
import ./screen_parts {
  kneeling_reading, message, note_heading, read_kneeling, summary_text, title, words_of,
}
import ./wood

test "a whole game: right marks, the replay to its end, and the next wood" {
  var player = Player(2)
  for question in Question.all { player.mark_off_by(question, 1) }
  opening = player.press("\r")
  expect opening.count("Watch…") == 2 and not opening.contains("Found it!")

  ending = player.wait(500)
  expect ending.contains("the night  7:00") and ending.count("Found it!") == 2
  expect ending.contains("You found 2 of 2") and ending.contains("curls up")
  expect player.press("n").contains("wood 3") and player.app.walk.marks.is_empty()
  expect player.app.walk.snow().steps == Mystery.generate(3).night.snow.steps
}

test "the example in README.md plays as it's shown" {
  var player = Player(2)
  expect words_of(kneeling_reading(player.press("luukkuuuuukuu ")))
    == ["top: fox ← softened", "47 cm ━━━━", "under: fox ↗ blurred", "24 cm ━━"]
  expect words_of(kneeling_reading(player.press("snnn")))
    == ["fox ↘ softened", "143 cm ━━━━━━━━━━━"]
  expect read_kneeling(player.press(" yyyyhyyyyybbbhbbbbb "))[0].ends_with("fox ← crisp")
  expect player.sees(player.app.walk.at.x - 1, player.app.walk.at.y) == "##"
  ending = player.press("z\r\r")
  expect ending.count("Found it!") == 2
  expect summary_text(ending) == "You found 2 of 2 in 5 minutes. You can read the snow."
}

type Extent = Int where 0 <= it <= 130

test "any keys, at any size of screen, can be followed by quitting" (
  seed: u64,
  columns: Extent,
  rows: Extent,
  choices: List<u8>,
) {
  var player = Player.at_guide(seed, (columns, rows))
  _ = player.press(if seed % 2 == 0 { "\r" } else { "\rsz\r" })
  for choice in choices.first_items(30) {
    events = player.session.active_events().filter(event => event is not :key(:char('q'), _))
    player.session.send_event(events[choice % events.size])
    _ = player.wait(1)
  }

  expect not player.session.has_quit()
  _ = player.press("q")
  expect player.session.has_quit()
}

// Which wood she walks.

test "the wood that she walks is the one with that number" (seed: u64) {
  var player = Player(seed)
  expect player.press("").contains("wood {seed} ")
  expect player.app.walk.snow().steps == Mystery.generate(seed).night.snow.steps
}

test "the wood after the last is wood 0, and the guide stays closed" {
  var player = Player(18_446_744_073_709_551_615)
  screen = player.press("sz\rn")
  expect title(screen).contains("wood 0 ") and title(screen).contains("walking  7:00")
  expect not screen.contains("Last night a fox")
}

test "the next wood starts with an empty notebook" {
  var player = Player(2)
  screen = player.press(" sz\rno")
  expect screen.contains("wood 3") and note_heading(screen) == "Not noted."
  expect grid.all_squares().all(square => player.app.walk.note(square) is none)
}

// Setting out late, from the opening to the summary and the next wood.

test "the next wood begins just as late" {
  var player = Player(7, late: 30)
  expect summary_text(player.press("sz\r\r"))
    == "You found 0 of 2 in 0 minutes. The snow kept its secrets. You set out at 7:30."
  next = player.press("n")
  expect next.contains("wood 8 ") and next.contains("walking  7:30")
  expect player.app.walk.at == wood.gate and player.app.walk.marks.is_empty()
  expect grid.all_squares().all(square => player.app.walk.note(square) is none)
}

test "she's told if she has to set out early, and the next wood goes by what she asked for" {
  var player = Player(15, late: 70)
  opening = player.press("")
  expect opening.contains("walking  7:52")
  expect message(opening)
    == "You set out at 7:52, since at 8:10 the snow would hide a clue that you need."
  expect summary_text(player.press("sz\r\r"))
    == "You found 0 of 2 in 0 minutes. The snow kept its secrets. You set out at 7:52."
  next = player.press("n")
  expect next.contains("wood 16 ") and next.contains("walking  8:10")
  expect message(next).is_blank()
}

test "a late walk that has to begin at 7:00 ends as an early one does" {
  var player = Player(43, late: 4)
  expect player.press("").contains("You set out at 7:00, since at 7:04")
  expect summary_text(player.press("sz\r\r"))
    == "You found 0 of 2 in 0 minutes. The snow kept its secrets."
}
