// Each group of tests here begins with the rule that it guards.
import ./night { lived }
import ./plain { Rule }
import ./snow { Clarity }
import ./steps { clock, minute }

fn Mystery.is_found_by(self, question: Question, mark: Square) -> Bool {
  questions.judge(mark, @event(question).place) is :found
}

// Returns the first of this wood's nights that passes the test.
fn first_night(seed: u64, is_kept: fn(Night) -> Bool) -> Night {
  var rng = random.new(seed)
  loop {
    night = Night.live(edit rng)
    if is_kept(night) { return night }
  }
}

// Returns the nights that this wood throws away before the one that it keeps.
fn passed_over(seed: u64) -> List<Night> {
  kept = Mystery.generate(seed).night
  expect plain.is_fair(kept)
  var rng = random.new(seed), nights = List<Night>()
  loop {
    night = Night.live(edit rng)
    if night.snow.steps == kept.snow.steps { return nights }
    expect not plain.is_fair(night)
    nights.push(night)
  }
}

// Whether this wood throws a night away for breaking this rule, and no other.
fn passes_over_for(seed: u64, rule: Rule) -> Bool {
  passed_over(seed).any(night => plain.broken_rules(night) == [rule])
}

fn starts(seed: u64, asked: [Lateness]) -> List<Text> {
  mystery = Mystery.generate(seed)
  asked.map(late => clock(mystery.latest_fair_start(late)))
}

// A wood keeps the first night that's fair at 7:00, and throws a night away for nothing else.

test "a wood's night is the first that's fair by the plain model" (seed: u64) {
  expect Mystery.generate(seed).night.snow.steps
    == first_night(seed, night => plain.is_fair(night)).snow.steps
}

test "most nights are fair, and some are refused though the fox was startled" {
  nights = List.filled_by(200, seed => lived(u64(seed)))
  refused = nights.filter(night => Mystery.of(night) is none)
  expect refused.size < 100
  expect refused.any(night => night.events.any(event => answers(event, :startled)))
}

test "a night is kept though the deer isn't home by seven" {
  night = Mystery.generate(15).night
  expect night.snow.steps.last_where(step => step.animal is :deer)?.to == Square { x: 33, y: 1 }
}

test "a wood keeps its first night with a print at each answer, if that night is fair" {
  expect not passed_over(each(15, 42)).any(night => plain.answers_left_prints(night))
}

// Those nights are unfair because of the ten minutes, the fright's walking print or a chase.
test "a print at each answer isn't enough: 59 of the first thousand woods pass over such a night" {
  set_time_limit(120s)
  woods = List
    .filled_by(1000, seed => u64(seed))
    .filter(seed => passed_over(seed).any(night => plain.answers_left_prints(night)))
  expect woods.size == 59 and woods.first_items(7) == [114, 121, 141, 144, 167, 182, 183]
}

// The fright's walking print, its bound and a step beside the bed last ten minutes from the start.

test "both events left a fox's print close by, where she can kneel and read it" (seed: u64) {
  mystery = Mystery.generate(seed)
  snow = mystery.night.snow
  for question in Question.all {
    event = mystery.event(question)
    expect event.place.around(3).any(square => {
      snow.wood.ground(square).is_walkable and snow.readable(square, dawn).any(print => {
        print.animal is :fox and (print.time - event.time).abs() <= 3 * minute
      })
    })
  }
}

test "a night is passed over if the fright's walking print is trampled" {
  seed: u64 = each(666, 577)
  expect passes_over_for(seed, :walking_print_lasts)
  expect plain.fright_shows_walking(Mystery.generate(seed).night)
}

test "she sets out over ten minutes before the fright's walking print fills, ahead of its bound" {
  night = Mystery.generate(0).night
  expect plain.fright_shows_walking(night, dawn + 67 * minute)
  expect plain.answers_left_prints(night, dawn + 68 * minute)
  expect not plain.fright_shows_walking(night, dawn + 68 * minute)
  expect not plain.answers_left_prints(night, dawn + 69 * minute)
  expect starts(0, [56, 57, 58, 59, 90]) == ["7:56", "7:57", "7:57", "7:57", "7:57"]
}

// Any chase that she can read at the start has some creeping that she can read.

test "a night is passed over if a chase's creeping was on ice, or is trampled" {
  seed: u64 = each(254, 408, 2841)
  expect passed_over(seed).any(night => {
    plain.answers_left_prints(night) and not plain.chases_show_creeping(night)
  })

  expect plain.chases_show_creeping(Mystery.generate(seed).night)
}

test "a chase needs no creeping if it can't be read itself, and otherwise any one print of it" {
  mystery = Mystery.generate(42)
  night = mystery.night
  hunts = plain.hunts(night)
  lost = hunts.first_where(hunt => clock(hunt.sprang) == "3:22") else panic("none")
  expect not (lost.creeps + lost.bounds).any(step => plain.can_read_at_seven(night, step))

  worn = hunts.first_where(hunt => clock(hunt.sprang) == "4:51") else panic("none")
  expect worn.bounds.any(step => plain.can_read_at_seven(night, step))
  expect worn.creeps.last()?.to == Square { x: 39, y: 9 }
  expect worn.creeps.last_items(4).map(step => plain.can_read_at_seven(night, step))
    == [true, true, true, false]

  fright = mystery.event(:startled)
  expect fright.place == Square { x: 38, y: 8 } and clock(fright.time) == "5:19"
  expect mystery.event(:sleeping).place == Square { x: 15, y: 23 }
}

test "a chase is judged as she sets out, and the fright ten minutes later" {
  night = Mystery.generate(1).night
  expect plain.fright_shows_walking(night, dawn + 59 * minute)
  expect not plain.fright_shows_walking(night, dawn + 60 * minute)
  for late in 47..=49 {
    expect not plain.chases_show_creeping(night, dawn + late * minute)
  }

  expect starts(1, [46, 49, 59, 60, 61, 90]).all(start => start == "7:46")
}

test "she doesn't set out while a chase has outlasted its creeping, but may once both have filled" {
  expect starts(42, [79, 80, 84, 85, 90]) == ["8:19", "8:19", "8:19", "8:25", "8:30"]
  expect starts(43, [0, 1, 4, 5]) == ["7:00", "7:00", "7:00", "7:05"]
}

// At the start, no chase that's more than two squares from the fright mimics it.

test "a night is passed over if a chase springs from walking prints, far from the fright" {
  expect passes_over_for(5177, :no_chase_mimics_fright)
  night = Mystery.generate(5177).night
  decoy = Square { x: 7, y: 25 }
  expect not night.snow.steps.any(step => {
    step.motive is :chasing and step.from == decoy and plain.can_read_at_seven(night, step)
  })

  expect plain.is_fair(night)
}

test "nine of the first thousand woods pass over a night just because a chase mimics the fright" {
  set_time_limit(120s)
  woods = List
    .filled_by(1000, seed => u64(seed))
    .filter(seed => passes_over_for(seed, :no_chase_mimics_fright))
  expect woods == [121, 182, 323, 425, 638, 723, 725, 734, 837]
}

test "a chase may look like the fright if it springs within two squares of it" {
  mystery = Mystery.generate(each(42, 330))
  expect plain.lookalike_chases(mystery.night) is [square]
    and mystery.is_found_by(:startled, square)
}

test "whenever she sets out, a mark on a chase that looks like the fright finds the fright" (
  seed: u64,
) {
  mystery = Mystery.generate(seed)
  for late in 0..=90 {
    decoys = plain.lookalike_chases(mystery.night, mystery.latest_fair_start(late))
    expect decoys.all(square => mystery.is_found_by(:startled, square))
  }
}

// She sets out when she asked to, or else at the latest minute before it that's fair.

test "whatever she asks for, she sets out at the latest minute that's fair by the plain model" (
  seed: u64,
) {
  mystery = Mystery.generate(seed)
  var latest = dawn
  for late in 0..=90 {
    if plain.is_fair(mystery.night, dawn + late * minute) { latest = dawn + late * minute }
    expect mystery.latest_fair_start(late) == latest
  }
}

// A mark within two squares of an answer finds it.

test "a mark beside the fox's thicket finds it, and a mark beside another doesn't" (seed: u64) {
  mystery = Mystery.generate(seed)
  wood = mystery.night.snow.wood
  bed = mystery.event(:sleeping).place
  for square in grid.all_squares().filter(square => wood.ground(square) is :brambles) {
    for beside in square.around(1) {
      expect mystery.is_found_by(:sleeping, beside) == (square.distance(bed) <= 1)
    }
  }
}

// The rest plays the game by the field guide. It uses only what kneeling shows: a print's species,
// place, heading, stride and clarity.

data Print { at: Square, from: Square, stride_cm: Int, clarity: Clarity }

fn fox_prints(mystery: Mystery) -> List<Print> {
  seen = grid.all_squares().flat_map(square => mystery.night.snow.readable(square, dawn))
  seen.filter(step => step.animal.species is :fox).map(step => {
    back = step.to.moved(step.heading.turned(4), if step.stride_cm() > 100 { 3 } else { 1 })
    Print {
      at: step.to,
      from: back else panic("it came from the wood"),
      stride_cm: step.stride_cm(),
      clarity: snow.clarity(step, dawn),
    }
  })
}

// Returns the squares where a walk, and not a creep or another bound, turns into a run.
fn guess_startle(prints: [Print]) -> List<Square> {
  prints.filter(print => print.stride_cm > 100).map(print => print.from).filter(square => {
    pile = prints.filter(print => print.at == square)
    not pile.is_empty() and pile.all(print => 30 < print.stride_cm < 100)
  })
}

// Returns the thickets that the fox may have entered last: its freshest prints come to them more
// often than they leave.
fn guess_bed(prints: [Print], thickets: [Square]) -> List<Square> {
  fresh = prints.filter(print => print.clarity is :crisp)
  thickets.filter(corner => {
    fresh.count(print => is_by(corner, print.at)) > fresh.count(print => is_by(corner, print.from))
  })
}

fn is_by(corner: Square, square: Square) -> Bool {
  -1 <= square.x - corner.x <= 2 and -1 <= square.y - corner.y <= 2
}

// These two rules of thumb don't follow the trail, so a crossing or a gap on the ice can fool them.
test "two rules of thumb about the prints solve most nights" {
  var startles_found = 0, beds_found = 0
  for seed in 0..200 {
    mystery = Mystery.generate(u64(seed))
    prints = fox_prints(mystery)
    if guess_startle(prints) is [mark] and mystery.is_found_by(:startled, mark) {
      startles_found += 1
    }

    beds = guess_bed(prints, mystery.night.snow.wood.thickets)
    if beds is [mark] and mystery.is_found_by(:sleeping, mark) { beds_found += 1 }
  }

  expect startles_found >= 150 and beds_found >= 150
}
