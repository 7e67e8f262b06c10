// The snow remembers steps as prints, piles them up in order, and slowly fills them in.
import ./grid { Square }
import ./steps { Step, Time, minute }
import ./wood { Wood }

// A print that has this many others on top of it is trampled away.
pub const max_layers = 3

// A `dent` shows that something stepped there, and no more.
pub table Clarity | is_readable: Bool | detail: u8 {
  crisp           | true              | 4
  softened        | true              | 3
  blurred         | true              | 2
  dent            | false             | 1
  filled          | false             | 0
}

// A print can be read until it's this old.
pub const readable_time = 210 * minute

// Flakes fall at one steady rate, through the night and through the walk.
pub fn clarity(step: Step, now: Time) -> Clarity {
  // A print can be read for three and a half hours. It's then a dent for 40 minutes, and then gone.
  claim result.is_readable == (now - step.time < 3 * 3600 + 1800)
  claim (result is :filled) == (now - step.time >= 4 * 3600 + 600)

  age = i128(now) - step.time  // It can't overflow, so a claim may ask about any time.
  if age < 80 * minute { return :crisp }
  if age < 150 * minute { return :softened }
  if age < readable_time { return :blurred }
  if age < 250 * minute { :dent } else { :filled }
}

pub type Snow {
  pub readonly wood: Wood,
  // Every step of the night, whether or not it left a print.
  pub readonly steps: List<Step>,
  // The prints on each square, from the bottom up.
  piles: Map<Square, List<Step>>,
}
  claim is_in_order(@steps)
  claim every step in @steps { step.is_as_it_looks() }

  // A square's prints are exactly the steps that came down on it, if its ground takes prints.
  claim every square: Square {
    pile_in(@piles, square)
      == if @wood.ground(square).takes_prints { landed_on(@steps, square) } else { [] }
  }

pub spec fn is_in_order(steps: [Step]) -> Bool {
  every later in 0..steps.size {
    every earlier in 0..later { steps[earlier].time < steps[later].time }
  }
}

spec fn landed_on(steps: [Step], square: Square) -> [Step] {
  steps.filter(step => step.to == square)
}

spec fn pile_in(piles: Map<Square, List<Step>>, square: Square) -> [Step] {
  if piles.get(square) is some(pile) { pile } else { [] }
}

pub fn Snow.new(take wood: Wood) -> Snow {
  claim result.steps.is_empty()

  Snow { wood, steps: [], piles: Map() }
}

// This is the only way to make a print.
pub fn Snow.tread(edit self, step: Step) {
  require if @steps.last() is some(latest) { latest.time < step.time }
  proved require step.is_as_it_looks()
  claim @steps == old @steps + [step]

  @steps.push(step)
  if @wood.ground(step.to).takes_prints { @piles.get_or_insert(step.to, []).push(step) }
}

// Returns the steps whose prints can be read on this square, from the bottom up.
pub fn Snow.readable(self, square: Square, now: Time) -> List<Step> {
  // Every print comes from a step that an animal really took, onto this square.
  claim every step in result { @steps.has(step) and step.to == square }
  claim every step in result { clarity(step, now).is_readable }

  // Later prints lie over earlier ones.
  claim is_in_order(result)
  claim result.size <= 3

  // No print is held back, unless it's trampled or too full of snow.
  claim if @wood.ground(square).takes_prints {
    result == landed_on(@steps, square).last_items(3).filter(step => clarity(step, now).is_readable)
  } else {
    result.is_empty()
  }

  pile = @piles.get(square) else return []
  pile.last_items(max_layers).filter(step => clarity(step, now).is_readable)
}

// Returns how this square looks from standing height, which is as clear as its top print.
pub fn Snow.surface(self, square: Square, now: Time) -> Clarity {
  claim if result is not :filled {
    any step in @steps { step.to == square }
  }

  claim if @wood.ground(square).takes_prints and landed_on(@steps, square).last() is some(latest) {
    result == clarity(latest, now)
  } else {
    result is :filled
  }

  // She can see a dent wherever there's a print to read.
  claim if not @readable(square, now).is_empty() { result.is_readable }

  pile = @piles.get(square) else return :filled
  if pile.last() is some(top) { clarity(top, now) } else { :filled }
}

// Falling snow only takes evidence away.
pub proof fn prints_never_return(snow: Snow, square: Square, earlier: Time, later: Time) {
  require earlier <= later
  claim every step in snow.readable(square, later) { snow.readable(square, earlier).has(step) }
  claim snow.surface(square, later).detail <= snow.surface(square, earlier).detail
}

// The print that's read as the top one is the last that any animal made on that square.
pub proof fn top_print_is_the_latest(snow: Snow, square: Square, now: Time) {
  claim if snow.readable(square, now).last() is some(top) {
    every step in snow.steps {
      if step.to == square { step.time <= top.time }
    }
  }
}

// A print never fills before an older one, which would leave the older one looking like the top.
pub proof fn older_prints_fill_first(older: Step, newer: Step, now: Time) {
  require older.time <= newer.time
  claim clarity(older, now).detail <= clarity(newer, now).detail
  claim if clarity(older, now).is_readable { clarity(newer, now).is_readable }
}
