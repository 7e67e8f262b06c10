// The panel beside the map during the replay. Each answer appears as the replay reaches it.
import extra/term_ui as ui
import extra/tui { Style }
import ./night
import ./palette { bold, dim }
import ./questions { Question, Verdict }
import ./replay { Replay }
import ./steps { clock, minute }
import ./tiles
import ./walk { Walk }

pub fn show(morning: Walk, playback: Replay) {
  ui.column(gap: 1, () => {
    for question in Question.all { ui.column(() => answer(morning, playback, question)) }
    if Question.all.all(question => playback.has_shown(morning.mystery.event(question))) {
      summary(morning)
    }
  })
}

fn answer(morning: Walk, playback: Replay, question: Question) {
  ui.label(question.text, style: bold)
  ui.label(
    "{tiles.mark_text(question)} your mark  {tiles.answer_text(question)} the truth",
    style: dim,
  )
  event = morning.mystery.event(question)
  if not playback.has_shown(event) { return ui.text("Watch…\n ", style: dim) }

  color = color_of(morning.verdict(question))
  ui.label(headline(morning, question), style: Style { color, bold: true })
  ui.label(
    "{morning.squares_off(question).with_noun("square", "squares")} off, at {clock(event.time)}"
  )
}

fn summary(morning: Walk) {
  found = Question.all.count(question => morning.verdict(question) is :found)
  minutes = (morning.now - morning.set_out) / minute
  lateness = if morning.set_out > night.dawn {
    " You set out at {clock(morning.set_out)}."
  } else {
    ""
  }

  ui.text(
    "You found {found} of {Question.all.size} in {minutes.with_noun("minute", "minutes")}. {praise(found)}{lateness}"
  )
}

fn headline(morning: Walk, question: Question) -> Text {
  claim (result == "Found it!") == morning.mark_is_within(question, 2)
  claim (result == "Close.")
    == (morning.mark_is_within(question, 5) and not morning.mark_is_within(question, 2))
  claim (result == "Missed.") == not morning.mark_is_within(question, 5)

  match morning.verdict(question) {
    :found => "Found it!"
    :close => "Close."
    :missed => "Missed."
  }
}

table color_of(verdict: Verdict) -> tui.Color {
  :found  => :green
  :close  => :yellow
  :missed => :red
}

table praise(found: Int) -> Str {
  0    => "The snow kept its secrets."
  1    => "You read half the story."
  else => "You can read the snow."
}
