import ./grid
import ./mystery { Mystery }
import ./questions { Question }

test "it plays through every event in order, and ends on the snow that she walked" (seed: u64) {
  night = copy Mystery.generate(seed).night
  var replay = Replay(), ticks = 0
  expect replay.snow(night).steps.is_empty()
  while replay.is_playing() {
    before = replay.now
    replay.tick(night)
    expect replay.now == before or replay.now == before + minute
    ticks += 1
  }

  expect 240 < ticks <= 240 + lingering_ticks * night.events.size
  expect night.events.all(event => replay.has_shown(event))
  snow = replay.snow(night)
  expect grid.all_squares()
    .all(square => snow.readable(square, dawn) == night.snow.readable(square, dawn))
}

test "stopping at an answer shows the fox's step from it or into it" (seed: u64) {
  solved = Mystery.generate(seed)
  for question in Question.all {
    event = solved.event(question)
    var replay = Replay()
    replay.stop_at(event)
    step = latest_step(replay.snow(solved.night), :fox) else panic("it has moved")
    expect replay.has_shown(event) and not replay.is_playing()
    expect event.place == if question is :startled { step.from } else { step.to }
  }
}

test "it can be paused, wound to either end and played again" {
  night = copy Mystery.generate(1).night
  var replay = Replay()
  replay.play_or_pause()
  replay.tick(night)
  replay.seek(replay.now - 5 * minute)
  expect replay.now == beginning
  replay.seek(dawn + minute)
  expect replay.now == dawn
  replay.play_or_pause()
  expect replay.now == beginning and replay.is_playing()
}

// The caption is "It springs, and the hare runs.", so in the next minute both take a bound.
fn check_chases(seed: u64) {
  night = copy Mystery.generate(seed).night
  for event in night.events.filter(event => event.happening is :gave_chase) {
    next = night.snow.steps.filter(step => event.time < step.time <= event.time + minute)
    expect next.any(step => step.animal is :fox and step.motive is :chasing)
    expect next.any(step => step.animal.species is :hare and step.motive is :fleeing)
  }
}

test "when the replay tells of a chase, the fox springs and a hare runs" (seed: u64) {
  check_chases(seed)
}

test "a chase is run even where the trees stand close around the hare or the fox" {
  check_chases(each(9766, 28_119, 58_347, 17_771, 90_909))
}
