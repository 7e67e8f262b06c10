import ./steps { Step }

fn lived(seed: u64) -> Night {
  var rng = random.new(seed)
  Night.live(edit rng)
}

fn Night.steps_of(self, animal: Animal) -> List<Step> {
  @snow.steps.filter(step => step.animal == animal)
}

test "each step starts where the last one ended, and goes as far as its gait says" (seed: u64) {
  night = lived(seed)
  for animal in Animal.all {
    trail = night.steps_of(animal)
    for index, step in trail {
      expect step.from.moved(step.heading, step.motive.gait.squares) == step.to
      expect index == 0 or step.from == trail[index - 1].to
      expect start <= step.time < dawn
    }
  }
}

test "nobody goes through a tree, and the deer stays out of the brambles" (seed: u64) {
  night = lived(seed)
  for step in night.snow.steps {
    for squares in 1..=step.motive.gait.squares {
      ground = night.snow.wood.ground(step.from.moved(step.heading, squares) else panic("outside"))
      expect ground.is_walkable or (ground is :brambles and step.animal is not :deer)
    }
  }
}

test "the hares and the deer all leave a trail" (seed: u64) {
  night = lived(seed)
  for animal in Animal.all { expect animal is :fox or night.steps_of(animal).size >= 15 }
}

test "a seed always gives the same night, and the next seed another" {
  expect lived(7).snow.steps == lived(7).snow.steps
  expect lived(7).snow.steps != lived(8).snow.steps
}
