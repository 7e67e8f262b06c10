import ./steps { Step }

pub fn lived(seed: u64) -> Night {
  var rng = random.new(seed)
  Night.live(edit rng)
}

fn Night.steps_of(self, animal: Animal) -> List<Step> {
  @snow.steps.filter(step => step.animal == animal)
}

test "each step starts where the last one ended, and goes as far as its gait says" (seed: u64) {
  night = lived(seed)
  for animal in Animal.all {
    trail = night.steps_of(animal)
    for index, step in trail {
      expect step.from.moved(step.heading, step.motive.gait.squares) == step.to
      expect index == 0 or step.from == trail[index - 1].to
      expect beginning <= step.time < dawn
    }
  }
}

test "nobody goes through a tree, and the deer stays out of the brambles" (seed: u64) {
  night = lived(seed)
  for step in night.snow.steps {
    for squares in 1..=step.motive.gait.squares {
      ground = night.snow.wood.ground(step.from.moved(step.heading, squares) else panic("outside"))
      expect ground.is_walkable or (ground is :brambles and step.animal is not :deer)
    }
  }
}

test "every animal leaves a trail" (seed: u64) {
  night = lived(seed)
  for animal in Animal.all { expect night.steps_of(animal).size >= 15 }
}

test "a seed always gives the same night, and the next seed another" {
  expect lived(7).snow.steps == lived(7).snow.steps
  expect lived(7).snow.steps != lived(8).snow.steps
}

test "each event is placed where the fox's steps had brought it" (seed: u64) {
  night = lived(seed)
  trail = night.steps_of(:fox)
  for event in night.events {
    // A fright or a stalk begins just before that minute's step, and the rest come after it.
    begins_step = event.happening is :startled_by_deer | :startled_by_snow | :began_stalk
    latest = trail.last_where(
      step => step.time < event.time or (step.time == event.time and not begins_step)
    )
    expect latest?.to == event.place
  }
}

test "a sleeping fox is in the brambles, and never moves again" (seed: u64) {
  night = lived(seed)
  for event in night.events.filter(event => event.happening is :fell_asleep) {
    expect night.snow.wood.ground(event.place) is :brambles
    expect night.steps_of(:fox).all(step => step.time <= event.time)
    expect night.events.last() == event
  }
}

test "what startles the fox is really there: a pine beside it, or the deer close by" (seed: u64) {
  night = lived(seed)
  for event in night.events {
    if event.happening is :startled_by_snow {
      expect event.place.around(1).any(square => night.snow.wood.ground(square) is :pine)
    } else if event.happening is :startled_by_deer {
      deer = night.steps_of(:deer).last_where(step => step.time < event.time) else panic("none")
      expect deer.to.distance(event.place) <= 3
    }
  }
}

test "every hare that the fox chases gets away" (seed: u64) {
  events = lived(seed).events
  for index, event in events {
    if event.happening is :gave_chase { expect events.get(index + 1)?.happening == :lost_hare }
  }
}

test "a fox that backtracks lays a print heading out over the one heading in" (seed: u64) {
  night = lived(seed)
  trail = night.steps_of(:fox)
  for event in night.events.filter(event => event.happening is :backtracked) {
    out = trail.find_where(step => step.time > event.time) else continue
    expect trail[out].to == trail[out - 1].from
    expect trail[out].heading == trail[out - 1].heading.turned(4)
  }
}

test "the fox breaks into a run from a stalk when it chases, and from a walk when it's startled" (
  seed: u64,
) {
  night = lived(seed)
  trail = night.steps_of(:fox)
  var frights = 0
  for index, step in trail {
    if step.motive.gait is not :run or trail[index - 1].motive == step.motive { continue }
    lead_up = trail[..index].last_items(3).map(earlier => earlier.motive.gait)
    if step.motive is :chasing {
      expect lead_up == [:creep, :creep, :creep]
    } else {
      expect lead_up == [:walk, :walk, :walk]
      frights += 1
    }
  }

  expect frights <= 1
  expect frights
    == night.events.count(event => event.happening is :startled_by_deer | :startled_by_snow)
}

test "the fox walks before each stalk, so one hunt never runs into the next" (seed: u64) {
  night = lived(seed)
  trail = night.steps_of(:fox)
  for event in night.events.filter(event => event.happening is :began_stalk) {
    expect trail.last_where(step => step.time < event.time)?.motive == :roaming
  }
}
