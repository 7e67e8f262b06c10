// The panel beside the map during the walk, and in the notebook.
import extra/term_ui as ui
import extra/tui { Run, Style }
import ./close_up
import ./grid { Square }
import ./night
import ./palette { dim }
import ./questions { Question }
import ./snow
import ./steps { Step, Time, clock }
import ./tiles
import ./walk { Walk }

const picture_rows = 9

// One mark on the ruler under a print.
const ruler_cm = 14

const legend = [
  "•  a dent, not yet read",
  "·  a dent, past reading",
  "f→ fox  h→ hare  d→ deer",
  "F→ lies over other prints",
  "## brambles   ~ ice",
  "▟▙ pine      ▐▌ birch",
]

const page_legend = ["c creep  w walk  r run", "C W R  several of its kind"]

const only_a_dent = "Only a dent. Too much snow has fallen to read it."

pub fn show(morning: Walk) {
  if morning.is_kneeling { kneeling_view(morning) } else { standing_view(morning) }
  ui.spacer()
  marks_view(morning)
}

pub fn show_note(morning: Walk, square: Square, is_handed_in: Bool) {
  if morning.note(square) is some(note) {
    ui.label("Noted at {clock(note.time)}")
    pile_view(note.prints, note.time, reveals_steps: is_handed_in)
    if note.prints.is_empty() { ui.label("Nothing to read.") }
  } else {
    ui.label("Not noted.")
  }

  ui.spacer()
  for line in page_legend { ui.label(line, style: dim) }

  // In the replay, a pile of three needs these rows.
  if not is_handed_in { marks_view(morning) }
}

fn marks_view(morning: Walk) {
  for question in Question.all {
    ui.label(
      "{tiles.mark_text(question)} {question.name.pad_end(9)} {if morning.marks.has(question) { "marked" } else { "not marked" }}",
      style: Style { dim: not morning.marks.has(question) },
    )
  }
}

fn standing_view(morning: Walk) {
  ui.column(gap: 1, () => {
    ui.text(underfoot(morning))
    ui.column(() => {
      for line in legend { ui.label(line, style: dim) }
    })

    ui.text(snowfall(morning.now))
  })
}

fn underfoot(morning: Walk) -> Str {
  // She's told of a dent just when the top print is past reading but not yet gone.
  claim (result == "Only a dent. Too much snow has fallen to read it.")
    == (morning.surface(morning.at) is :dent)

  match morning.surface(morning.at) {
    :crisp | :softened | :blurred => if morning.has_time_to_kneel() {
      "Something has stepped here. Kneel to read it."
    } else {
      "This print will fill before you can kneel."
    }
    :dent => only_a_dent
    :filled => "No print underfoot. Find a line of dents, and kneel."
  }
}

// She's asked to kneel just when doing so would let her read a print on her square, and warned just
// when there's one now that it wouldn't.
pub proof fn never_kneels_for_nothing(morning: Walk) {
  require not morning.is_kneeling
  claim (underfoot(morning) == "Something has stepped here. Kneel to read it.")
    == reads_by_kneeling(morning)
  claim (underfoot(morning) == "This print will fill before you can kneel.")
    == (not reads_by_kneeling(morning) and not morning.prints_here().is_empty())
}

// Only those claims use this. It really kneels, so they can't be wrong about how long that takes.
fn reads_by_kneeling(take morning: Walk) -> Bool {
  morning.kneel_or_stand()
  not morning.prints_here().is_empty()
}

fn snowfall(now: Time) -> Text {
  oldest = now - snow.readable_time
  if oldest >= night.dawn { return "No print can be read now. Go by your notes." }
  "It's snowing. Prints from before {clock(oldest)} are past reading."
}

expect snowfall(night.dawn).contains("before 3:30")
expect snowfall(night.dawn + snow.readable_time).starts_with("No print")

fn kneeling_view(morning: Walk) {
  pile = morning.prints_here()
  pile_view(pile, morning.now, reveals_steps: false)
  if pile.is_empty() { ui.text(why_empty(morning)) }
}

// Shows these prints, which go from the bottom up, as they look from her knees at this time.
fn pile_view(pile: [Step], time: Time, reveals_steps: Bool) {
  ui.canvas(height: :fixed(picture_rows), (edit frame) => close_up.draw(edit frame, pile, time))
  for depth, step in pile.reversed() {
    layer = if pile.size == 1 { "" } else if depth == 0 { "top: " } else { "under: " }
    for line in description(step, layer, time, reveals_steps) { ui.styled_text(line, wraps: false) }
  }
}

fn why_empty(morning: Walk) -> Str {
  if morning.ground(morning.at) is :ice { return "Bare ice takes no prints." }

  if morning.surface(morning.at) is :dent { only_a_dent } else { "Smooth snow." }
}

// Returns the lines about one print.
fn description(step: Step, layer: Str, time: Time, reveals_step: Bool) -> List<List<Run>> {
  species = step.animal.species
  colored = Style { color: palette.of_species_in_text(species), bold: true }
  stride = step.stride_cm()
  var lines: List<List<Run>> = [
    [
      Run { text: layer, style: dim },
      Run { text: "{species.name} {step.heading.arrow} ", style: colored },
      Run { text: snow.clarity(step, time).name },
    ],
    [
      Run { text: "{"{stride}".pad_start(3)} cm " },
      Run { text: "━".repeat(stride.ceil_div(ruler_cm)), style: colored },
    ],
  ]

  if reveals_step {
    lines.push([Run { text: "{clock(step.time)} {step.motive.text}" }])
  }

  lines
}

// Until she hands in, the words about a print tell only what she read. They can't tell when its
// step was taken, or why, or which hare took it.
pub proof fn words_give_nothing_away(one: Step, other: Step, layer: Str, time: Time) {
  require one.animal.species == other.animal.species, one.heading == other.heading
  require one.stride_cm() == other.stride_cm(), snow.clarity(one, time) == snow.clarity(other, time)
  claim description(one, layer, time, false) == description(other, layer, time, false)
}
