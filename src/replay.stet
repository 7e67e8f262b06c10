// The true night, played back once her marks are in.
import ./events { Event }
import ./night { Night, beginning, dawn }
import ./snow { Snow }
import ./steps { Animal, Step, Time, minute }

// The replay lingers on each event for this many ticks, so that there's time to read its caption.
const lingering_ticks = 7

pub type Replay {
  // Everything before this time has been shown.
  pub readonly now: Time = beginning,
  pub readonly is_paused: Bool = false,
  ticks_to_linger: Size = 0,
}
  claim beginning <= @now <= dawn

pub fn Replay.new() -> Replay { Replay {} }

pub fn Replay.is_playing(self) -> Bool { not @is_paused and @now < dawn }

// Plays one minute, unless it's lingering.
pub fn Replay.tick(edit self, night: Night) {
  if not @is_playing() { return }
  if @ticks_to_linger > 0 {
    @ticks_to_linger -= 1
    return
  }

  before = @latest_event(night)
  @seek(@now + minute)
  if @latest_event(night) != before { @ticks_to_linger = lingering_ticks }
}

// Winding stops at either end of the night.
pub fn Replay.seek(edit self, time: Time) {
  (@now, @ticks_to_linger) = (time.clamp(beginning, dawn), 0)
}

// Stops on the minute of this event.
pub fn Replay.stop_at(edit self, event: Event) {
  @seek(event.time - event.time % minute + minute)
  @is_paused = true
}

// At the end of the night, this plays it again.
pub fn Replay.play_or_pause(edit self) {
  if @now == dawn { self = Replay() } else { @is_paused = not @is_paused }
}

pub fn Replay.has_shown(self, event: Event) -> Bool { event.time < @now }

pub fn Replay.latest_event(self, night: Night) -> Event? {
  night.events.last_where(event => @has_shown(event))
}

// Returns the snow as it lay at this point in the night.
pub fn Replay.snow(self, night: Night) -> Snow {
  // The replay has every step that had been taken by then, in order, and no other.
  claim result.steps == night.snow.steps.filter(step => step.time < @now)
  claim identical(result.wood, night.snow.wood)

  var snow = Snow(night.snow.wood)
  for step in night.snow.steps {
    if step.time < @now { snow.tread(step) }
  }

  snow
}

// Whether this is one of the steps, and its animal took no later one.
pub spec fn is_last_move(step: Step, taken: [Step]) -> Bool {
  taken.has(step) and every other in taken {
    if other.animal == step.animal { other.time <= step.time }
  }
}

// Returns the step that brought this animal to where it is, or none if it hasn't stirred yet.
pub fn latest_step(snow: Snow, animal: Animal) -> Step? {
  claim if result is some(step) {
    step.animal == animal and is_last_move(step, snow.steps)
  } else {
    every step in snow.steps { step.animal != animal }
  }

  snow.steps.last_where(step => step.animal == animal)
}
