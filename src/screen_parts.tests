// Reads the parts of an 80 by 24 screen out of its text, for the tests of the screens.
import extra/tui { Frame }
import ./close_up
import ./questions { Question }
import ./steps { Step, Time }

// Under the title, the map and the panel lie side by side. Under those are the message and the
// keys.
pub const top_row = 1
pub const map_rows = 21
pub const map_columns = 52
pub const panel_columns = 28
const message_row = top_row + map_rows
const keys_row = message_row + 1

pub fn title(screen: Str) -> Text { screen.lines()[0].trim() }

pub fn message(screen: Str) -> Text { screen.lines()[message_row].trim() }

pub fn key_hints(screen: Str) -> Text { Text(screen.lines()[keys_row]) }

pub fn map_lines(screen: Str) -> List<Text> {
  screen.lines()[top_row..message_row]
    .map(line => joined(line.char_list().first_items(map_columns)))
}

pub fn panel(screen: Str) -> List<Text> {
  screen.lines()[top_row..message_row].map(line => {
    chars = line.char_list()
    Text(joined(chars.last_items(max(chars.size - map_columns, 0))).trim())
  })
}

fn joined(chars: [Char]) -> Text { chars.map(char => "{char}").join("") }

// Returns the panel with its lines joined, for finding a sentence that wraps.
pub fn panel_text(screen: Str) -> Text { panel(screen).join(" ") }

// While she stands, the panel has two rows about what's underfoot, a gap, and then the legend.
const legend_row = 3
const legend_rows = 6

// Returns the first paragraph of the panel, with its lines joined.
pub fn underfoot_text(screen: Str) -> Text {
  lines = panel(screen)
  end = lines.find_where(line => line.is_empty()) else panic("a gap follows it")
  lines[..end].join(" ")
}

pub fn legend(screen: Str) -> List<Text> {
  copy panel(screen)[legend_row..legend_row + legend_rows]
}

// While she kneels, the panel has a close-up, then two lines for each of up to three prints, and
// then a gap. The notebook has the same under a heading.
const close_up_columns = 26
const close_up_rows = 9
const reading_rows = close_up_rows + 2 * 3 + 1

pub fn kneeling_reading(screen: Str) -> List<Text> { copy panel(screen)[..reading_rows] }

pub fn note_heading(screen: Str) -> Text { panel(screen)[0] }

// In the replay a note is longer, so this runs down to the page's legend.
pub fn noted_reading(screen: Str) -> List<Text> {
  lines = panel(screen)
  end = lines.find_where(line => line.starts_with("c creep")) else panic("a page has a legend")
  copy lines[1..end]
}

// Whether a reading begins with the close-up of this pile.
pub fn shows_close_up(reading: [Text], pile: [Step], time: Time) -> Bool {
  var picture = Frame.new((close_up_columns, close_up_rows))
  close_up.draw(edit picture, pile, time)
  for row, line in picture.text().lines() {
    if reading[row] != line.trim() { return false }
  }

  true
}

// Returns the lines of a reading that come under its close-up.
pub fn words_of(reading: [Text]) -> List<Text> {
  var lines = copy reading[close_up_rows..]
  while lines.last() == "" { _ = lines.pop() }
  lines
}

fn without_rulers(lines: [Text]) -> List<Text> {
  lines.map(line => Text(line.replace("━", "").trim()))
}

pub fn read_kneeling(screen: Str) -> List<Text> {
  without_rulers(words_of(kneeling_reading(screen)))
}

pub fn read_note(screen: Str) -> List<Text> { without_rulers(words_of(noted_reading(screen))) }

// In the replay, each question takes this many rows of the panel: its words, a legend, the verdict,
// how far off the mark is, and a gap. The summary comes after both.
const question_rows = 5

// `row` is the row of the screen that the headline is on.
pub data ShownVerdict { question: Text, headline: Text, detail: Text, row: Int }

pub fn verdict(screen: Str, asked: Question) -> ShownVerdict {
  first = question_rows * Int(asked)
  [question, _, headline, detail, ..] = panel(screen)[first..] else panic("it has those rows")
  ShownVerdict { question, headline, detail, row: top_row + first + 2 }
}

// Returns the replay's summary, with its lines joined.
pub fn summary_text(screen: Str) -> Text { panel(screen)[2 * question_rows..].join(" ").trim() }
