// A hare or the deer. It wanders from one meal to the next, and sets off for home before dawn.
import ./body { Body, World }
import ./grid { Square }
import ./steps { Animal, Time, hour, minute }

const home_time = 6 * hour + 30 * minute

// How far a hare strays from its thicket, in squares.
const hare_range = 9

type Plan = feeding(until: Time) | walking(to: Square) | fleeing(danger: Square, bounds_left: Int)

pub type Grazer { pub readonly body: Body, home: Square, plan: Plan }

pub fn Grazer.new(animal: Animal, home: Square) -> Grazer {
  Grazer { body: Body(animal, home), home, plan: :feeding(0) }
}

pub fn Grazer.is_feeding(self) -> Bool { @plan is :feeding(_) }

// It runs when it next acts, unless it's safe at home.
pub fn Grazer.alarm(edit self, danger: Square) {
  if @body.at != @home { @plan = :fleeing(danger, 2) }
}

// Lives one minute.
pub fn Grazer.act(edit self, edit world: World) {
  if world.now >= home_time and @plan is not :fleeing(_, _) {
    if @body.at != @home { @body.approach(edit world, @home, :going_to_bed) }
    return
  }

  match @plan {
    :feeding(until) => if world.now >= until { @plan = :walking(@next_meal(edit world)) }
    :walking(meal) => {
      @body.approach(edit world, meal, :roaming)
      if @body.at.distance(meal) <= 1 {
        @plan = :feeding(world.now + world.rng.between(30, 55) * minute)
      }
    }
    :fleeing(danger, bounds_left) => {
      @body.flee(edit world, danger)
      @plan = if bounds_left > 1 {
        :fleeing(danger, bounds_left - 1)
      } else {
        :feeding(world.now + 10 * minute)
      }
    }
  }
}

fn Grazer.next_meal(self, edit world: World) -> Square {
  loop {
    meal = world.snow.wood.random_snow(edit world.rng)
    is_in_range = @body.animal.species is :deer or meal.distance(@home) <= hare_range
    if is_in_range and meal.distance(@body.at) >= 4 { return meal }
  }
}
