import ./mystery { Mystery }
import ./snow
import ./steps { Motive, Step, minute }

// These sentences rule out nothing that the fox might do. They're about the snow and the walk,
// whose own modules check them, or they only say what a fox may do.
const not_about_every_fox = [
  "Standing, you see only dents",
  "Kneel to read and note the prints around you",
  "Ice and brambles take none",
  "The later print lies on top",
  "A fox may leave a thicket on its own prints",
  "Mark any square beside it",
  "Crawling is slow, and the oldest prints fill first",
]

// Whether each run with this motive breaks out of this gait.
fn runs_from(trail: [Step], motive: Motive, gait: Gait) -> Bool {
  for index, step in trail {
    if step.motive != motive { continue }
    before = trail[index - 1].motive
    if before != motive and before.gait != gait { return false }
  }

  true
}

// A thicket is two squares by two, and far from the others.
fn entered_its_bed_last(solved: Mystery, trail: [Step]) -> Bool {
  wood = solved.night.snow.wood
  trail.last_where(
    step => wood.ground(step.from) is not :brambles and wood.ground(step.to) is :brambles
  ) is some(entry) and entry.to.distance(solved.event(:sleeping).place) <= 1
}

// Returns the words that the panel has for this print as it ages.
fn ages(step: Step) -> List<Text> {
  var looks = List.filled_by(300, minutes => snow.clarity(step, step.time + minutes * minute))
  looks.dedup()
  looks.filter(look => look.is_readable).map(look => Text(look.name))
}

fn is_true_of(solved: Mystery, sentence: Str) -> Bool {
  trail = solved.night.snow.steps.filter(step => step.animal is :fox)
  match sentence {
    "A run leaves a print on every third square" =>
      trail.all(step => step.motive.gait is not :run or step.from.distance(step.to) == 3)
    "A hunting fox creeps, then runs" => runs_from(trail, :chasing, :creep)
    "A startled fox runs straight from a walk" => runs_from(trail, :fleeing, :walk)
    "It may come back to a thicket, and sleeps in the one that it entered last" =>
      entered_its_bed_last(solved, trail)
    "Prints age from crisp to softened to blurred" =>
      trail.all(step => ages(step) == ["crisp", "softened", "blurred"])
    else => panic("nothing checks this advice: {sentence}")
  }
}

test "all that the guide says a fox does is true in every wood" (seed: u64) {
  solved = Mystery.generate(seed)
  sentences = lore.flat_map(line => line.trim_suffix(".").split_text(". ").list())
  rules = sentences.filter(sentence => not not_about_every_fox.has(sentence))
  expect rules.filter(rule => not is_true_of(solved, rule)) == []
}
