// The animals, and one step that one of them takes.
import ./grid { Heading, Square }

// Seconds since midnight.
pub type Time = Int

pub const minute = 60
pub const hour = 60 * minute

pub fn clock(time: Time) -> Text { "{time / hour % 24}:{(time % hour / minute).zero_pad(2)}" }

expect clock(7 * hour + 5 * minute + 59) == "7:05"

pub table Species | walking_stride_cm: u8 {
  fox             | 44
  hare            | 56
  deer            | 70
}

pub table Animal | species: Species {
  first_hare     | :hare
  second_hare    | :hare
  third_hare     | :hare
  deer           | :deer
  fox            | :fox
}

// `squares` is how far one step goes, and `stride_percent` compares its stride with a walk's.
pub table Gait | squares: u8 | stride_percent: u16 {
  creep        | 1           | 50
  walk         | 1           | 100
  run          | 3           | 300
}

// Why a step was taken. It's what the tracker has to work out, so she's told only in the replay.
pub table Motive | gait: Gait | text: Str {
  roaming        | :walk      | "roaming"
  stalking       | :creep     | "stalking"
  chasing        | :run       | "chasing"
  fleeing        | :run       | "fleeing"
  going_to_bed   | :walk      | "going to bed"
}

// No two strides are quite alike. This is one stride as a percentage of the usual.
pub type Stretch = Int where 90 <= it <= 110

pub data Step {
  animal: Animal,
  time: Time,
  from: Square,
  // Where the foot came down, and so where the print is.
  to: Square,
  heading: Heading,
  motive: Motive,
  stretch: Stretch,
}

// Whether its print tells the truth: it points the way that the animal went, and the animal went
// three squares if it has a runner's stride, and otherwise one.
pub spec fn Step.is_as_it_looks(self) -> Bool {
  squares = if @motive.gait is :run { 3 } else { 1 }
  @to.x == @from.x + @heading.dx * squares and @to.y == @from.y + @heading.dy * squares
}

pub fn stride_cm(species: Species, gait: Gait, stretch: Stretch) -> Int {
  Int(species.walking_stride_cm) * gait.stride_percent * stretch / 10_000
}

pub fn Step.stride_cm(self) -> Int {
  // It's within a tenth of what the field guide lists for its species and gait, give or take
  // rounding.
  spec usual = stride_cm(@animal.species, @motive.gait, 100)
  claim 9 * usual - 10 < 10 * result <= 11 * usual

  stride_cm(@animal.species, @motive.gait, @stretch)
}

// Longer strides mean running: a run is over twice as long as any other stride of that species.
pub proof fn running_is_longer(running: Step, other: Step) {
  require running.animal.species == other.animal.species
  require running.motive.gait is :run, other.motive.gait is not :run
  claim running.stride_cm() > 2 * other.stride_cm()
}

// A stalk can't be mistaken for a walk either.
pub proof fn creeping_is_shorter(creeping: Step, other: Step) {
  require creeping.animal.species == other.animal.species
  require creeping.motive.gait is :creep, other.motive.gait is not :creep
  claim 0 < creeping.stride_cm() < other.stride_cm()
}

expect stride_cm(:fox, :walk, 100) == 44 and stride_cm(:deer, :run, 110) == 231
