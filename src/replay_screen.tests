// The replay's screen.
import extra/tui
import ./app { App }
import ./grid { Square }
import ./player { Player, to_the_crossing }
import ./questions { Question }
import ./replay { Replay }
import ./replay_map { true_tile }
import ./scene { Scene }
import ./screen_parts {
  key_hints, message, note_heading, panel, panel_columns, read_note, summary_text, title, top_row,
  verdict,
}
import ./steps { clock, hour, minute }
import ./tiles { Tile }
import ./wood

// The map, and the line under it.

// The screen has room for the whole wood, so each row of it is a line, below the title.
const roomy_screen = (2 * grid.width + panel_columns, grid.height + 3)

fn shows_wood(screen: Str, tile_of: fn(Square) -> Tile) -> Bool {
  lines = screen.lines()
  for y in 0..grid.height {
    texts = List.filled_by(grid.width, x => {
      tile_of(grid.square_at(x, y) else panic("it's in the wood")).text
    })

    if not lines[top_row + y].starts_with(texts.join("").trim_end()) { return false }
  }

  true
}

test "the replay on the screen is her night, at the time in its title" {
  var player = Player(1, roomy_screen), playback = Replay()
  _ = player.press("sz\r ")
  for _ in 0..4 {
    screen = player.press("\x1b[C".repeat(19))
    playback.seek(playback.now + 57 * minute)
    scene = Scene(player.app.walk, playback)
    expect screen.contains("paused  {clock(playback.now)}")
    expect shows_wood(screen, square => true_tile(player.app.walk, scene, square))

    past = player.app.walk.mystery.night.events.filter(event => event.time < playback.now)
    latest = past.max_by(event => event.time) else panic("something has happened")
    expect screen.contains("{clock(latest.time)}  {latest.happening.caption}")
  }
}

test "the replay keeps the fox in view" (seed: u64) {
  app = App(seed)
  var playback = Replay()
  while playback.is_playing() {
    playback.seek(playback.now + minute)
    scene = Scene(app.walk, playback)
    fox = replay.latest_step(scene.snow, :fox) else panic("it sets out at once")
    expect scene.focus(app.walk).distance(fox.to) <= 5
  }
}

test "the line under the map tells of the fox's coming until its first event" {
  var player = Player(2)
  for (keys, time, caption) in [
    ("sz\r ", "3:00", "The fox comes into the wood."),
    ("\x1b[C\x1b[C", "3:06", "The fox comes into the wood."),
    ("\x1b[C", "3:09", "3:08  The fox sees a hare, and creeps closer."),
  ] {
    screen = player.press(keys)
    expect screen.contains("paused  {time}") and message(screen) == caption
  }
}

// The keys.

test "the replay pauses and winds" {
  var player = Player(1)
  _ = player.press("sz\r ")
  expect player.wait(5).contains("paused  3:00")
  expect player.press("\x1b[C\x1b[C\x1b[D").contains("paused  3:03")
}

test "at the end of the night, space plays it again and hides the verdicts" {
  var player = Player(2)
  ending = player.press("sz\r \x1b[C\x1b[C\x1b[C\r")
  expect title(ending).ends_with("7:00") and ending.count("Missed.") == 2
  expect message(ending) == "6:07  The fox curls up in the brambles and sleeps."
  expect key_hints(ending).starts_with("space play")

  again = player.press(" ")
  expect again.contains("the night  3:00") and again.count("Watch…") == 2
  expect summary_text(again) == "" and key_hints(again).starts_with("space pause")
  expect player.wait(1).contains("the night  3:01")
}

test "wrong marks are missed, and the replay's keys can't move them" {
  var player = Player(1)
  expect player.press("sz\r\r").count("Missed.") == 2
  screen = player.press("kkks")
  expect screen.contains("The fox is startled") and screen.count("!!") == 2
  expect player.press("z").contains("You found 0 of 2")
  expect player.app.walk.marks.values() == [wood.gate, wood.gate]
}

// The verdicts and the summary.

// How far off a mark is, what the panel says of it, and in what color.
const outcomes: List<(Int, Text, Text, tui.Color)> = [
  (1, "Found it!", "1 square off", :green),
  (2, "Found it!", "2 squares off", :green),
  (3, "Close.", "3 squares off", :yellow),
  (5, "Close.", "5 squares off", :yellow),
  (6, "Missed.", "6 squares off", :red),
]

test "each verdict goes by its own mark, wherever she stands when she hands them in" {
  first = each(0..outcomes.size)
  (fright, bed) = (outcomes[first], outcomes[(first + 1) % outcomes.size])
  var player = Player(2)
  player.mark_off_by(:startled, fright.0)
  player.mark_off_by(:sleeping, bed.0)
  player.go_to(wood.gate)
  screen = player.press("\r\r")

  rows = player.frame().runs()
  for (question, words, (_, headline, distance, color)) in [
    (Question.startled, "where the fox was startled", fright),
    (Question.sleeping, "where it sleeps", bed),
  ] {
    shown = verdict(screen, question)
    expect shown.question == words and shown.headline == headline
    expect shown.detail == "{distance}, at {clock(player.app.walk.mystery.event(question).time)}"
    expect rows[shown.row].any(run => run.text.contains(headline) and run.style.color == color)
  }

  found = [fright, bed].count(outcome => outcome.0 <= 2)
  minutes = (player.app.walk.now - 7 * hour) / 60
  praise = ["The snow kept its secrets.", "You read half the story.", "You can read the snow."]
  expect summary_text(screen) == "You found {found} of 2 in {minutes} minutes. {praise[found]}"
}

test "each verdict is held back until the replay reaches its event" {
  var player = Player(1)
  _ = player.press("sz\r")
  at_fright = player.press("s")
  expect verdict(at_fright, :startled).headline == "Missed."
  expect verdict(at_fright, :sleeping).headline == "Watch…" and not at_fright.contains("You found")
  expect verdict(player.press("\x1b[D"), :startled).headline == "Watch…"
}

test "a mark on the very square is 0 squares off, and the summary can count 1 minute" {
  var player = Player(2)
  screen = player.press("luukkuuuuukuusz\r\r")
  fright = verdict(screen, :startled)
  expect fright.headline == "Found it!" and fright.detail == "0 squares off, at 4:53"
  bed = verdict(screen, :sleeping)
  expect bed.headline == "Missed." and bed.detail == "17 squares off, at 6:07"
  expect summary_text(screen) == "You found 1 of 2 in 1 minute. You read half the story."
}

test "a walk from 7:00 doesn't say when she set out" {
  var player = Player(7, late: 0)
  expect player.press("").contains("walking  7:00")
  expect summary_text(player.press("sz\r\r"))
    == "You found 0 of 2 in 0 minutes. The snow kept its secrets."
}

test "a late walk has the same replay, and its summary counts from when she set out" {
  var player = Player(42, late: 60)
  marked = player.press(to_the_crossing + "nsz")
  expect note_heading(marked) == "Noted at 8:03"
  expect read_note(marked) == [
    "top: hare ↙ softened",
    "61 cm",
    "under: fox ↖ blurred",
    "42 cm",
    "under: hare ↑ blurred",
    "173 cm",
  ]

  expect panel(marked).last_items(2) == ["s? startled  marked", "z? sleeping  marked"]
  expect player.press("\r").contains("the night  3:00")
  ending = player.press("\r")
  expect ending.contains("the night  7:00")
  fright = verdict(ending, :startled)
  expect fright.headline == "Found it!" and fright.detail == "1 square off, at 5:19"
  expect summary_text(ending)
    == "You found 1 of 2 in 3 minutes. You read half the story. You set out at 8:00."
}
