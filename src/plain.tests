// The rules about prints, worked out slowly from the night's list of steps, for tests to compare
// the game with. The numbers come from NOTES.md, and nothing here asks the snow about its piles.
import ./grid { Square }
import ./night { Night }
import ./steps { Step, Time }

// Returns the steps that have left a print on this square by now, from the earliest to the latest.
fn prints_made(truth: Night, square: Square, now: Time) -> List<Step> {
  if truth.snow.wood.ground(square) is not :snow { return [] }
  truth.snow.steps
    .filter(step => step.to == square and step.time < now)
    .sorted_by(step => step.time)
}

// Returns those of the latest three that are less than three and a half hours old.
pub fn readable(truth: Night, square: Square, now: Time) -> List<Step> {
  prints_made(truth, square, now).last_items(3).filter(step => now - step.time < 12_600)
}

// Returns how a square looks from standing height, with no note of it.
pub fn ground_text(truth: Night, square: Square, now: Time) -> Text {
  match truth.snow.wood.ground(square) {
    :ice => "~ "
    :brambles => "##"
    :pine => "▟▙"
    :birch => "▐▌"
    :snow => {
      latest = prints_made(truth, square, now).last() else return "  "
      if now - latest.time < 12_600 {
        "• "
      } else if now - latest.time < 15_000 {
        "· "
      } else {
        "  "
      }
    }
  }
}
