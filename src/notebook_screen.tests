// The notebook's screen.
import ./grid { Square }
import ./plain
import ./player { Player, to_the_crossing }
import ./questions { Question }
import ./screen_parts {
  key_hints, kneeling_reading, map_lines, message, note_heading, noted_reading, panel, read_note,
  shows_close_up, title, verdict,
}
import ./steps { clock, hour, minute }
import ./wood

// Opening it, and moving about in it.

test "the notebook opens and closes whether she stands or kneels, and space does nothing in it" {
  var player = Player(2)
  before = player.press(each("kk", "kk "))
  expect before.contains("o notebook") and before.contains("q quit")
  opened = player.press("o")
  expect title(opened).contains("notebook") and player.cursor() == (12, 27)
  expect player.press(" ") == opened and player.wait(20) == opened
  expect player.press("hhkk o").count("@") == 1 and player.app.walk.at == Square { x: 12, y: 27 }
  expect title(player.press("")) == title(before)
  expect player.press("o") == opened
}

test "the cursor crosses trees and fog, takes the map with it, and stops at the edge" {
  var player = Player(2)
  _ = player.press("ojbn")
  expect player.cursor() == (12, 29) and player.sees(12, 29) != "@ "
  _ = player.press("\x1b[A\x1b[A\x1b[C")
  expect player.sees(13, 27) == "##" and player.sees(12, 29) == "@ "
  expect player.drawn(13, 27).style.reverse and not player.drawn(12, 29).style.reverse

  screen = player.press("u".repeat(40) + "l".repeat(40))
  expect player.cursor() == (47, 0) and not screen.contains("@")
  expect player.sees(47, 0) == "░░" and player.drawn(47, 0).style.reverse
  expect not player.drawn(46, 0).style.reverse
}

test "p turns the pages round, the cursor stays put, and the notebook reopens on the fox's" {
  var player = Player(18_446_744_073_709_551_615)
  _ = player.press("okk")
  for page in ["hares'", "deer's", "fox's", "hares'"] {
    expect title(player.press("p")).ends_with("notebook, the {page} page  7:00")
    expect player.cursor() == (12, 27)
  }

  expect player.press("oo").contains("the fox's page") and player.cursor() == (12, 29)
}

const notebook_key_choices = ["k", "j", "h", "l", "y", "u", "b", "n", "p", "s", "z", " ", "?k?"]

test "no keys in the notebook change anything but her marks, or those once they're handed in" (
  is_handed_in: Bool,
  choices: List<u8>,
) {
  var player = Player(2)
  _ = player.press(if is_handed_in { "kkkyy sz\ro" } else { "kkkyy o" })
  before = copy player.app
  for choice in choices.first_items(30) {
    _ = player.press(notebook_key_choices[choice % notebook_key_choices.size])
    _ = player.wait(1)
  }

  _ = player.press("o")
  after = player.app.walk
  expect player.app.replay == before.replay and player.app.notebook is none
  expect after.at == before.walk.at and after.now == before.walk.now and after.is_kneeling
  expect not is_handed_in or after.marks == before.walk.marks
  for square in grid.all_squares() {
    expect after.note(square) == before.walk.note(square)
    expect after.has_seen(square) == before.walk.has_seen(square)
  }
}

// The pages.

test "a page shows a print that lies under another animal's" {
  var player = Player(266)
  _ = player.press("kkkkkkkyyyy o")
  expect player.cursor() == (8, 18) and player.sees(8, 18) == "r↙"
  _ = player.press("p")
  expect player.sees(8, 18) == "w↖"
}

test "the fox's page tells creeping from walking" {
  var player = Player(19)
  _ = player.press("kkk o")
  expect [11, 12, 13].map(x => player.sees(x, 26)) == ["c←", "c←", "w←"]
}

// The note in the panel.

fn around_the_map(screen: Str) -> List<Text> {
  panel(screen) + [message(screen), key_hints(screen)]
}

test "the panel gives the cursor's whole note on every page" {
  var player = Player(2)
  opened = player.press("kkkyy o")
  expect opened.contains("page  7:01") and player.cursor() == (10, 24)
  expect player.sees(10, 24) == "  " and player.sees(10, 23) == "w↖" and player.sees(11, 24) == "w↖"
  expect note_heading(opened) == "Noted at 7:01"
    and read_note(opened) == ["deer → blurred", "64 cm"]

  beside = player.press("l")
  expect player.sees(10, 24) == "@ "
  expect read_note(beside) == ["top: fox ↖ crisp", "44 cm", "under: deer → blurred", "63 cm"]
  expect around_the_map(player.press("p")) == around_the_map(beside)
  expect player.sees(10, 23) == "  " and player.sees(11, 24) == "  "
  expect not map_lines(player.press("")).any(line => line.contains("w"))
  _ = player.press("p")
  expect player.sees(11, 24) == "w→"

  empty = player.press("k")
  expect player.sees(11, 23) == "  "
  expect note_heading(empty) == "Noted at 7:01" and read_note(empty) == ["Nothing to read."]
  unnoted = player.press("k")
  expect note_heading(unnoted) == "Not noted." and read_note(unnoted).is_empty()
  expect player.press("o").contains("kneeling  7:01")
  expect player.app.walk.at == Square { x: 10, y: 24 } and player.sees(11, 23) == "· "
}

test "a note stays as it was, though its prints have filled" {
  var player = Player(2)
  (under_her, beside) = (player.press("kkkyy o"), player.press("l"))
  later = player.press("ppkko" + " ".repeat(160))
  expect later.contains("kneeling  7:41") and later.contains("Only a dent.")
  reopened = player.press("o")
  expect reopened.contains("the fox's page  7:41")
  expect around_the_map(reopened) == around_the_map(under_her)
  expect around_the_map(player.press("l")) == around_the_map(beside)
}

test "a pile of three fits beside the legend, and gives no step's time or purpose" {
  var player = Player(42)
  expect player.press(to_the_crossing).contains("page  7:03") and player.cursor() == (38, 8)
  expect player.sees(38, 8) == "W↖" and player.sees(37, 7) == "W↙" and player.sees(39, 9) == "w↖"
  _ = player.press("o")
  expect player.sees(39, 9) == "H↙"
  _ = player.press("op")
  expect player.sees(39, 9) == "W↙"

  screen = player.press("n")
  expect read_note(screen) == [
    "top: hare ↙ crisp",
    "61 cm",
    "under: fox ↖ softened",
    "42 cm",
    "under: hare ↑ softened",
    "173 cm",
  ]

  expect panel(screen).last_items(5) == [
    "",
    "c creep  w walk  r run",
    "C W R  several of its kind",
    "s? startled  not marked",
    "z? sleeping  not marked",
  ]
}

test "a note shows just what kneeling showed, at any time afterward" (
  seed: u64,
  choice: u16,
  minutes: u8,
) {
  var player = Player(seed)
  night = copy player.app.walk.mystery.night
  prints =
    grid.all_squares().filter(square => not plain.readable(night, square, 8 * hour).is_empty())
  player.go_to(prints[choice % prints.size])
  kneeling = kneeling_reading(player.press(" "))
  noted_at = player.app.walk.now
  player.dawdle(noted_at + Int(minutes) * minute)
  opened = player.press("o")
  expect note_heading(opened) == "Noted at {clock(noted_at)}" and noted_reading(opened) == kneeling
}

// Marking.

const not_open_ground = "Mark open ground that you have seen."

test "the notebook marks only open ground that she has seen" {
  var player = Player(2)
  unseen = grid.all_squares().filter(square => not player.app.walk.has_seen(square))
  _ = player.press("oj")
  expect player.cursor() == (12, 29)
  expect player.press("kks").contains("Marked where the fox was startled.")
  refused = player.press("\r")
  expect refused.contains("the fox's page") and refused.contains("First mark where it sleeps.")
  expect player.press("lz").contains(not_open_ground) and player.sees(13, 27) == "##"
  expect player.sees(12, 27) == "s?"
  expect not player.press("k".repeat(20)).contains(not_open_ground)
  expect player.press("z").contains(not_open_ground) and player.sees(13, 7) == "░░"
  expect player.press("s").contains(not_open_ground)

  closed = player.press("o")
  expect closed.contains("walking  7:00") and not closed.contains(not_open_ground)
  expect player.app.walk.at == wood.gate
  expect player.app.walk.marks == Map.of_pairs([(Question.startled, Square { x: 12, y: 27 })])
  expect grid.all_squares().filter(square => not player.app.walk.has_seen(square)) == unseen
}

test "the notebook can mark ice that's out of sight now, but no tree" {
  var player = Player(42)
  _ = player.press(to_the_crossing)
  morning = copy player.app.walk
  ground = each(wood.Ground.all)
  square = grid.all_squares().first_where(at => {
    morning.ground(at) == ground and morning.has_seen(at) and not morning.can_see(at)
  }) else panic("none")

  screen = player.press(
    "h".repeat(48) + "k".repeat(30) + "l".repeat(square.x) + "j".repeat(square.y) + "z"
  )
  expect player.app.walk.marks.get(:sleeping) == if ground is :snow | :ice { square } else { none }
  expect screen.contains(not_open_ground) == (ground is not :snow | :ice)
}

test "a mark covers a print except under the cursor, and handing in closes the notebook" {
  var player = Player(42)
  expect player.press(to_the_crossing + "nsz").contains("Press Enter when you're sure of both.")
  expect player.sees(39, 9) == "w↖"
  _ = player.press("l")
  expect player.sees(39, 9) == "s?"
  expect player.press("\r").contains("the night  3:00") and player.app.notebook is none
}

// In the replay.

test "in the replay, the notebook gives each step's time and purpose, and goes to the answers" {
  var player = Player(42)
  _ = player.press(to_the_crossing + "pnsz\r")
  before = player.wait(10)
  expect before.contains("the night  3:") and before.contains("o notebook  n next wood  q quit")

  opened = player.press("o")
  expect opened.contains("the fox's page  7:03") and player.cursor() == (38, 8)
  expect read_note(opened) is [_, _, "5:18 roaming", _, _, "4:49 stalking"]
  beside = player.press("n")
  expect beside.contains("wood 42") and player.cursor() == (39, 9)
  expect read_note(beside) == [
    "top: hare ↙ crisp",
    "61 cm",
    "6:00 roaming",
    "under: fox ↖ softened",
    "42 cm",
    "5:17 roaming",
    "under: hare ↑ softened",
    "173 cm",
    "4:55 fleeing",
  ]

  note = player.app.walk.note(Square { x: 39, y: 9 }) else panic("she knelt by it")
  expect shows_close_up(noted_reading(beside), note.prints, note.time)
  expect panel(beside).last_items(2) == ["c creep  w walk  r run", "C W R  several of its kind"]

  _ = player.press("s")
  fright = player.app.walk.mystery.event(:startled).place
  expect player.cursor() == (fright.x, fright.y)
  at_bed = player.press("z")
  expect player.cursor() == (15, 23) and note_heading(at_bed) == "Not noted."
  expect player.press("\r ") == at_bed and player.wait(32) == at_bed

  expect player.press("o") == before and player.wait(10) != before
  ending = player.press("\r")
  (at_fright, by_bed) = (verdict(ending, :startled), verdict(ending, :sleeping))
  expect at_fright.headline == "Found it!" and at_fright.detail.starts_with("1 square off")
  expect by_bed.headline == "Missed." and by_bed.detail.starts_with("24 squares off")
}

test "the replay's notebook has the pages that she handed in, and a paused replay stays paused" {
  var player = Player(2)
  left = player.press("kkkyy oksjzoo")
  paused = player.press("\r \x1b[C")
  opened = player.press("o")
  expect title(opened) == title(left) and map_lines(opened) == map_lines(left)
  expect message(opened).is_blank() and opened.contains("s z jump to answer  o close")
  _ = player.press("\x1b[C o")
  expect player.wait(10) == paused
}

test "the replay's notebook says when the fox was going to bed" {
  var player = Player(2)
  night = copy player.app.walk.mystery.night
  step = night.snow.steps.last_where(
    step => step.motive is :going_to_bed and plain.can_read_at_seven(night, step)
  ) else panic("none")
  player.go_to(step.to)
  expect not player.press(" o").contains("going to bed")
  expect read_note(player.press("sz\ro")).has("{clock(step.time)} going to bed")
}
