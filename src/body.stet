// How any animal picks its way through the wood. Its own module decides where it wants to go.
import random { Rng }
import ./grid { Heading, Square }
import ./snow { Snow }
import ./steps { Animal, Gait, Motive, Step, Time }
import ./wood { Wood }

// What the animals share while the night is being lived.
pub data World { snow: Snow, rng: Rng, now: Time }

// A body only moves by `step`, so the snow hears of every move.
pub type Body {
  pub readonly animal: Animal,
  pub readonly at: Square,
  pub readonly heading: Heading,
}

// An animal dislikes turning, and doesn't quite keep to the shortest way. Both are in squares.
const turn_cost = 0.22
const wobble = 1.0

pub fn Body.new(animal: Animal, at: Square) -> Body { Body { animal, at, heading: :north } }

// An animal that means to move does, so the night's events and its steps agree. Only one that's in
// the brambles already may find no room to run, and lie low.
spec fn has_stepped(mover: Body, before: Snow, after: Snow, motive: Motive) -> Bool {
  (motive.gait is :run and before.wood.ground(mover.at) is not :snow | :ice)
    or (after.steps.size == before.steps.size + 1
      and after.steps.last() is some(step)
      and step.animal == mover.animal
      and step.motive == motive)
}

// Takes one step that leads toward the target.
pub fn Body.approach(edit self, edit world: World, target: Square, motive: Motive) {
  claim has_stepped(old self, old world.snow, world.snow, motive)

  wants_cover = world.snow.wood.ground(target) is :brambles and @at.distance(target) <= 2
  @steer(edit world, motive, wants_cover, landing => landing.straight_distance(target))
}

// Takes one bound that leads away from the danger.
pub fn Body.flee(edit self, edit world: World, danger: Square) {
  claim has_stepped(old self, old world.snow, world.snow, :fleeing)

  @steer(edit world, :fleeing, false, landing => -landing.straight_distance(danger))
}

// Undoes a walking step that it took with this heading, which brings it down on its own print.
pub fn Body.retrace(edit self, edit world: World, heading: Heading) {
  back = heading.turned(4)
  @step(edit world, back, @at.moved(back) else panic("it came from inside the wood"), :roaming)
}

// Steps in the cheapest direction, or stays put if every way is blocked.
fn Body.steer(
  edit self,
  edit world: World,
  motive: Motive,
  wants_cover: Bool,
  cost: fn(Square) -> F64,
) {
  claim has_stepped(old self, old world.snow, world.snow, motive)

  var best: (F64, Heading, Square)? = none
  for index, heading in Heading.all {
    invariant best is not none or every tried in Heading.all[..index] {
      not world.snow.wood.has_room(@at, tried, motive.gait.squares)
    }

    landing = @landing(world.snow.wood, heading, motive.gait, wants_cover) else continue
    total = cost(landing) + turn_cost * F64(@heading.turns_to(heading)) + wobble * world.rng.float()
    if best is not some(rival) or total < rival.0 { best = (total, heading, landing) }
  }

  if best is some((_, heading, landing)) { @step(edit world, heading, landing, motive) }
}

// Returns where a step would come down, or none if something is in its way.
fn Body.landing(self, wood: Wood, heading: Heading, gait: Gait, wants_cover: Bool) -> Square? {
  claim if result is some(landing) { @at.moved(heading, gait.squares) == landing }
  claim if wood.has_room(@at, heading, gait.squares) { result is not none } by { cases gait }

  var square = @at
  for done in 0..gait.squares {
    invariant @at.moved(heading, done) == square

    square = try square.moved(heading)
    ground = wood.ground(square)
    if not (ground.is_walkable or (wants_cover and ground is :brambles)) { return none }
  }

  square
}

fn Body.step(edit self, edit world: World, heading: Heading, to: Square, motive: Motive) {
  proved require @at.moved(heading, motive.gait.squares) == to

  // The step that the snow records is the move that the animal makes.
  claim world.snow.steps.size == (old world.snow.steps).size + 1
  claim world.snow.steps.last() is some(step)
    and step.animal == @animal
    and step.motive == motive
    and step.from == old @at
    and step.to == @at
    and step.time == world.now

  stretch = world.rng.between(90, 110)
  world.snow.tread(Step {
    animal: @animal,
    time: world.now,
    from: @at,
    to,
    heading,
    motive,
    stretch,
  })

  (@at, @heading) = (to, heading)
}
