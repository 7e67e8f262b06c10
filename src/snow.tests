import random
import ./steps { Animal }

const here = Square { x: 5, y: 5 }

fn step_onto(to: Square, animal: Animal, time: Time) -> Step {
  from = to.moved(:south) else to
  Step { animal, time, from, to, heading: :north, motive: :roaming, stretch: 100 }
}

fn trodden(animals: [Animal]) -> Snow {
  var snow = Snow.new(Wood.bare())
  for index, animal in animals { snow.tread(step_onto(here, animal, index * minute)) }
  snow
}

test "the later print lies on top, and the next square has none" {
  snow = trodden([:deer, :fox])
  expect snow.readable(here, 5 * minute).map(step => step.animal) == [:deer, :fox]
  expect snow.readable(Square { x: 5, y: 6 }, 5 * minute).is_empty()
}

test "a fourth print tramples the first away" {
  snow = trodden([:fox, :deer, :first_hare, :second_hare])
  animals = snow.readable(here, 5 * minute).map(step => step.animal)
  expect animals == [:deer, :first_hare, :second_hare]
}

test "a print softens, becomes a dent that can't be read, and fills" {
  snow = trodden([:fox])
  looks = [0, 80, 150, 210, 250].map(minutes => snow.surface(here, minutes * minute))
  expect looks == [:crisp, :softened, :blurred, :dent, :filled]
  expect snow.readable(here, 210 * minute - 1).size == 1
  expect snow.readable(here, 210 * minute).is_empty()
  last_looks = [80, 150, 210, 250].map(minutes => snow.surface(here, minutes * minute - 1))
  expect last_looks == [:crisp, :softened, :blurred, :dent]
}

test "ice and brambles take no prints, though the step is remembered" {
  var rng = random.new(1)
  var snow = Snow.new(Wood.grow(edit rng))
  ground = each(wood.Ground.ice, wood.Ground.brambles)
  square = grid.all_squares().first_where(at => snow.wood.ground(at) == ground) else panic("none")
  snow.tread(step_onto(square, :fox, 0))
  expect snow.steps.size == 1 and snow.readable(square, 0).is_empty()
  expect snow.surface(square, 0) is :filled
}
