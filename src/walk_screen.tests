// The walk's screen.
import ./grid { Square }
import ./mystery { Lateness, Mystery }
import ./plain
import ./player { Player, to_the_crossing }
import ./screen_parts {
  kneeling_reading, legend, message, note_heading, panel, panel_text, read_kneeling, read_note,
  shows_close_up, summary_text, underfoot_text, words_of,
}
import ./steps { clock, hour, minute }
import ./walk_map { known_tile }
import ./wood

// The map, and moving and marking on it.

test "the walk begins at seven, with most of the wood unseen" {
  var player = Player(1)
  screen = player.press("")
  expect screen.contains("wood 1") and screen.contains("walking  7:00")
  expect screen.count("@") == 1 and screen.count("░░") > 300
}

test "the arrows move her, and the edge of the wood stops her" {
  var player = Player(1)
  _ = player.press("\x1b[A\x1b[C\x1b[C\x1b[D\x1b[B")
  expect player.app.walk.at == Square { x: 13, y: 29 }
  expect player.press("\x1b[B").contains("The wood ends here.")
}

test "brambles and trees stop her at no cost in time, and the message names them" {
  var player = Player(2)
  expect message(player.press("kkl")) == "The brambles are too thick to enter, or to see into."
  expect message(player.press("yh")) == "A pine is in the way."
  expect message(player.press("ukk")) == "A birch is in the way."
  before = player.app.walk.now
  expect player.press("k".repeat(10)).contains("walking  7:00")
  expect player.app.walk.at == Square { x: 12, y: 24 } and player.app.walk.now == before
  expect message(player.press("l")).is_blank() and player.app.walk.at == Square { x: 13, y: 24 }
}

test "a print shows its species and heading only once she has knelt by it" {
  var player = Player(1)
  snow = copy player.app.walk.snow()
  print = snow.steps.last_where(
    step => step.animal is :fox and snow.readable(step.to, 7 * hour) == [step]
  ) else panic("none")
  player.go_to(print.to)
  expect not player.press("").contains("f{print.heading.arrow}")
  expect player.press("  ").contains("walking")
  player.go_to(print.from)
  expect player.press("").contains("f{print.heading.arrow}")
}

test "flakes drift by while she thinks, but hide no print and cost her no time" {
  var player = Player(1)
  before = player.press("kkkk")
  after = player.wait(20)
  expect before.contains("*") and after != before
  expect after.count("•") == before.count("•") and player.app.walk.now == 7 * hour + 24
}

test "the night stays hidden until both marks are placed" {
  var player = Player(1)
  expect player.press("\r").contains("First mark where the fox was startled.")
  expect player.press("s\r").contains("First mark where it sleeps.")
  expect player.press("lzl").contains("s?z?@")
  expect player.press("\r").contains("the night  3:00")
}

// The panel while she stands.

const invitation = "Something has stepped here. Kneel to read it."
const too_late_to_kneel = "This print will fill before you can kneel."
const only_a_dent = "Only a dent. Too much snow has fallen to read it."

test "the panel says when a dent is past reading, and the legend explains it" {
  var player = Player(2)
  screen = player.press("ll")
  expect underfoot_text(screen) == only_a_dent and not screen.contains("Kneel to read it")
  expect legend(screen) == [
    "•  a dent, not yet read",
    "·  a dent, past reading",
    "f→ fox  h→ hare  d→ deer",
    "F→ lies over other prints",
    "## brambles   ~ ice",
    "▟▙ pine      ▐▌ birch",
  ]

  lines = panel(screen)
  expect panel_text(screen).contains("It's snowing. Prints from before 3:30 are past reading.")
  expect lines.has("s? startled  not marked") and lines.has("z? sleeping  not marked")

  before = player.app.walk.now
  expect panel_text(player.press(" ")).contains(only_a_dent)
  expect player.app.walk.now == before + 30
}

test "the panel goes by the snow as it is now, and the map by her note" {
  var player = Player(2)
  expect underfoot_text(player.press("kkkyy")) == invitation
  square = player.app.walk.at
  print = player.app.walk.prints_here().last() else panic("she stands on one")
  expect print.animal is :deer

  for _ in 0..60 { _ = player.press("  ") }
  expect underfoot_text(player.press("")) == invitation
  screen = player.press("  ")
  expect screen.contains("walking  7:31") and underfoot_text(screen) == too_late_to_kneel
  later = player.press("  ")
  expect later.contains("walking  7:31") and underfoot_text(later) == only_a_dent

  note = "d{print.heading.arrow}"
  expect player.press("l").contains("{note}@")
  expect known_tile(player.app.walk, square).text == note
}

test "as any print fills, the panel says what's underfoot and the legend has its sign" (
  seed: u64,
  choice: u16,
) {
  var player = Player(seed)
  night = copy player.app.walk.mystery.night
  open = night.snow.steps.filter(step => night.snow.wood.ground(step.to).is_walkable)
  square = open[choice % open.size].to
  player.go_to(square)

  // A dent lasts 40 minutes, so she can't miss it, and by noon every print is gone.
  for time in 7 * hour..=12 * hour by 30 * minute {
    player.dawdle(time)
    screen = player.press("")
    sign = plain.ground_text(night, square, player.app.walk.now)
    expect underfoot_text(screen) == match sign {
      "• " if plain.readable(night, square, player.app.walk.now + 30).is_empty() =>
        too_late_to_kneel
      "• " => invitation
      "· " => only_a_dent
      else => "No print underfoot. Find a line of dents, and kneel."
    }

    expect sign.is_blank() or legend(screen).any(line => line.contains(sign))
  }
}

test "she isn't asked to kneel for a print that will fill first, but may" {
  (seed, keys, square, seconds) = each(
    (u64(0), "kkkkkkkkykkkkkuuukkkuuuu", Square { x: 18, y: 5 }, 16),
    (u64(36), "kkkuuuuuuuuuuuu", Square { x: 24, y: 14 }, 30),
  )

  var player = Player(seed)
  screen = player.press(keys)
  expect player.app.walk.at == square and player.seconds_left() == seconds
  expect underfoot_text(screen) == too_late_to_kneel and not screen.contains("Kneel to read it")
  expect read_kneeling(player.press(" ")).join(" ") == only_a_dent
}

test "she's asked to kneel for a print that will only just last" {
  var player = Player(24)
  expect underfoot_text(player.press("luuu")) == invitation
  expect player.app.walk.at == Square { x: 16, y: 26 } and player.seconds_left() == 36
  expect read_kneeling(player.press(" ")) == ["hare ↖ blurred", "53 cm"]
}

test "in any print's last minutes, the panel says truly whether kneeling will read it" (
  seed: u64,
  choice: u16,
) {
  var player = Player(seed)
  night = copy player.app.walk.mystery.night
  prints = grid.all_squares()
    .filter(square => not plain.readable(night, square, 7 * hour + 10 * minute).is_empty())
  player.go_to(prints[choice % prints.size])
  player.dawdle(player.app.walk.now + player.seconds_left() - 2 * minute)
  while not player.app.walk.prints_here().is_empty() {
    advice = underfoot_text(player.press(""))
    has_read = player.press(" ").contains(" cm ")
    expect advice == if has_read { invitation } else { too_late_to_kneel }
    _ = player.press(" ")
  }
}

test "the clock and the panel keep up with her walk and her marks" {
  var player = Player(1)
  player.dawdle(8 * hour + 15 * minute)
  screen = player.press("z")
  lines = panel(screen)
  expect screen.contains("walking  8:15")
  expect panel_text(screen).contains("Prints from before 4:45 are past reading.")
  expect lines.has("s? startled  not marked") and lines.has("z? sleeping  marked")
}

test "at 10:30 the panel says that no print can be read, and she can still hand in" {
  var player = Player(18, late: 90)
  before = player.press(" ".repeat(478))
  expect before.contains("walking  10:29")
  expect panel_text(before).contains("It's snowing. Prints from before 6:59 are past reading.")
  after = player.press("  ")
  expect after.contains("walking  10:30")
  expect panel_text(after).contains("No print can be read now. Go by your notes.")
  expect summary_text(player.press("sz\r\r"))
    == "You found 0 of 2 in 120 minutes. The snow kept its secrets. You set out at 8:30."
}

// The panel while she kneels.

test "kneeling lists a pile from the top down, with each print's heading and stride" {
  var player = Player(1)
  snow = copy player.app.walk.snow()
  square = grid.all_squares().first_where(at => {
    snow.readable(at, 8 * hour) is [under, top] and under.animal.species != top.animal.species
  }) else panic("none")

  player.go_to(square)
  expect player.press("").contains("Something has stepped")
  [earlier, later] = snow.readable(square, 8 * hour) else panic("it has two")
  expect earlier.time < later.time
  lines = words_of(kneeling_reading(player.press(" ")))
  expect lines[0].contains("top: {later.animal.species.name} {later.heading.arrow}")
  expect lines[1].contains("{later.stride_cm()} cm")
  expect lines[2].contains("under: {earlier.animal.species.name} {earlier.heading.arrow}")
  expect lines[3].contains("{earlier.stride_cm()} cm")
}

test "the close-up shows a pile as it is now, and not as she noted it" {
  var player = Player(1)
  night = copy player.app.walk.mystery.night
  square = grid.all_squares().first_where(at => plain.readable(night, at, 8 * hour).size == 3)
    else panic("none")
  player.go_to(square)
  _ = player.press("  ")
  pile = plain.readable(night, square, 8 * hour)

  // The bottom print has just been lost, and the top one is blurred.
  player.dawdle(max(pile[0].time + 210 * minute, pile[2].time + 150 * minute))
  reading = kneeling_reading(player.press(" "))
  left = plain.readable(night, square, player.app.walk.now)
  expect left == pile[1..]
  expect shows_close_up(reading, left, player.app.walk.now)
  lines = words_of(reading)
  expect lines[0] == "top: {pile[2].animal.species.name} {pile[2].heading.arrow} blurred"
  expect lines[1] == "{pile[2].stride_cm()} cm {"━".repeat(pile[2].stride_cm().ceil_div(14))}"
  expect lines[2].starts_with("under: ") and lines.size == 4

  player.dawdle(pile[2].time + 210 * minute)
  expect read_kneeling(player.press(" "))[0].starts_with("Only a dent.")
  player.dawdle(pile[2].time + 250 * minute)
  expect underfoot_text(player.press("")).starts_with("No print underfoot.")
  expect read_kneeling(player.press(" ")) == ["Smooth snow."]
  expect player.app.walk.noted(square) == pile
}

test "ice shows no print, though an animal crossed it" {
  var player = Player(1)
  snow = copy player.app.walk.snow()
  step = snow.steps.last_where(step => snow.wood.ground(step.to) is :ice) else panic("none")
  player.go_to(step.to)
  expect player.press(" ").contains("Bare ice takes no prints.")
}

// Setting out late.

test "she can set out as late as 8:30" {
  var player = Player(18, late: 90)
  expect player.press("").contains("walking  8:30") and player.app.walk.at == wood.gate
}

test "half an hour late, the oldest dents are gone" {
  var player = Player(2, late: 30), early = Player(2)
  expect player.press("kkkyy").contains("walking  7:30")
  expect player.app.walk.at == Square { x: 10, y: 24 }
  _ = early.press("kkkyy")
  for (x, y) in [(9, 24), (11, 23)] {
    expect player.sees(x, y) == "  " and early.sees(x, y) == "· "
  }

  note = player.press(" ol")
  expect note_heading(note) == "Noted at 7:31"
  expect read_note(note) == ["top: fox ↖ softened", "44 cm", "under: deer → blurred", "63 cm"]
}

test "an hour late, she finds more of the prints filled" {
  var player = Player(42, late: 60)
  opening = player.press("")
  expect opening.contains("walking  8:00") and player.app.walk.at == wood.gate
  expect panel_text(opening).contains("Prints from before 4:30 are past reading.")
  expect message(opening).is_blank()

  expect player.press(to_the_crossing + "o").contains("kneeling  8:03")
  expect player.app.walk.at == Square { x: 38, y: 8 }
  expect read_kneeling(player.press(""))
    == ["top: fox ↖ blurred", "47 cm", "under: fox ↘ blurred", "22 cm"]
  expect player.sees(38, 7) == "· " and player.sees(39, 7) == "· "

  var early = Player(42)
  _ = early.press(to_the_crossing + "o")
  expect early.sees(38, 7) == "h↘" and early.sees(39, 7) == "h→"
}

test "however late she asks for, it's the wood's own night, and fair at the time in the title" (
  seed: u64,
  late: Lateness,
) {
  var player = Player(seed, late: late)
  night = Mystery.generate(seed).night
  expect player.app.walk.snow().steps == night.snow.steps
  (now, asked) = (player.app.walk.now, 7 * hour + late * minute)
  opening = player.press("")
  expect opening.contains("walking  {clock(now)}") and plain.is_fair(night, now)
  expect (now == asked) == plain.is_fair(night, asked)
  expect (now == asked) == message(opening).is_blank()
}

test "a late walk leaves her time to read the fright's walking print, and then its bound" {
  var player = Player(400, late: 60)
  opening = player.press("")
  at_fright = player.press("kkkkkkkkkkkkykkuuuu ")
  expect read_kneeling(at_fright) == ["fox ↙ blurred", "45 cm"]
  expect at_fright.contains("kneeling  7:52") and player.app.walk.at == Square { x: 15, y: 10 }

  at_bound = player.press("nnn")
  expect read_kneeling(at_bound) == ["fox ↘ blurred", "125 cm"]
  expect at_bound.contains("kneeling  7:53") and player.app.walk.at == Square { x: 18, y: 13 }
  expect message(opening)
    == "You set out at 7:50, since at 8:00 the snow would hide a clue that you need."
}

test "the latest walk leaves her time to read the fright's walking print under a hare's" {
  var player = Player(0, late: 90)
  expect player.press("").contains("walking  7:57")
  screen = player.press("kkkkkkkkukkyyyyyyy ")
  expect read_kneeling(screen) == ["top: hare ↘ softened", "50 cm", "under: fox ↙ blurred", "46 cm"]
  expect screen.contains("kneeling  7:59") and player.app.walk.at == Square { x: 6, y: 11 }
}
