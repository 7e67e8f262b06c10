// The fox. It goes from thicket to thicket after voles, and beds down in one before dawn.
//
// It runs for two reasons, and the tracker has to tell them apart. A chase always grows out of a
// stalk, and a fright always breaks out of a plain walk.
import ./body { Body, World }
import ./events { Event, Happening }
import ./grazer { Grazer }
import ./grid { Heading, Square }
import ./steps { Animal, Time, hour, minute }

const bedtime = 6 * hour

// It's jumpy in the middle of the night, until something has startled it once.
const jumpy_from = 4 * hour + 30 * minute
const jumpy_until = 5 * hour + 50 * minute

// It walks or creeps at least this many steps before it runs, so its prints show which it was.
const steps_before_running = 3
const longest_stalk = 10
const time_between_hunts = 50 * minute

// How far off the next stop on its round may be, in squares.
const shortest_leg = 7
const longest_leg = 20

type Plan =
  | prowling(to: Square)
  | searching(until: Time)
  | backtracking(steps_left: Int)
  | stalking(hare: Animal, steps: Int)
  | chasing(hare: Animal, last_seen: Square, bounds_left: Int)
  | fleeing(danger: Square, bounds_left: Int)
  | going_to_bed
  | asleep

pub type Fox {
  pub readonly body: Body,
  pub readonly events: List<Event> = [],
  bed: Square,
  plan: Plan,
  // The steps of its present leg, for it to retrace.
  way_in: List<Heading> = [],
  next_hunt: Time = 0,
  was_startled: Bool = false,
}

pub fn Fox.new(edit world: World, at: Square, bed: Square) -> Fox {
  Fox { body: Body(:fox, at), bed, plan: :prowling(next_stop(edit world, at)) }
}

// Lives one minute.
pub fn Fox.act(edit self, edit world: World, grazers: [Grazer]) {
  if @plan is :prowling(_) and @way_in.size >= steps_before_running {
    @look_around(edit world, grazers)
  }

  match @plan {
    :prowling(stop) => @prowl(edit world, stop)
    :searching(until) => if world.now >= until { @leave_thicket(edit world) }
    :backtracking(steps_left) => @backtrack(edit world, steps_left)
    :stalking(hare, steps) => @stalk(edit world, body_of(grazers, hare), steps)
    :chasing(hare, last_seen, bounds_left) =>
      @chase(edit world, body_of(grazers, hare), last_seen, bounds_left)
    :fleeing(danger, bounds_left) => @flee(edit world, danger, bounds_left)
    :going_to_bed => @go_to_bed(edit world)
    :asleep => {}
  }
}

// Returns whether this animal has reason to run from the fox now.
pub fn Fox.alarms(self, other: Body) -> Bool {
  distance = @body.at.distance(other.at)
  match @plan {
    :chasing(hare, _, _) => other.animal == hare or distance <= 2
    :fleeing(_, _) => distance <= 6
    :stalking(_, _) | :searching(_) | :asleep => false
    :prowling(_) | :backtracking(_) | :going_to_bed =>
      other.animal.species is :hare and distance <= 2
  }
}

// A fright or a hare may take it off its round.
fn Fox.look_around(edit self, edit world: World, grazers: [Grazer]) {
  // On the ice it minds its footing, and there'd be no print to show where the change came.
  if not world.snow.wood.ground(@body.at).takes_prints { return }

  if @fright(edit world, grazers) is some((happening, danger)) {
    @record(world, happening)
    @was_startled = true
    @plan = :fleeing(danger, world.rng.between(3, 4))
  } else if @prey(world, grazers) is some(hare) {
    @record(world, :began_stalk)
    @next_hunt = world.now + time_between_hunts
    @plan = :stalking(hare, 0)
  }
}

// Returns what startles it this minute, if anything does, and where that is.
fn Fox.fright(self, edit world: World, grazers: [Grazer]) -> (Happening, Square)? {
  if @was_startled or not (jumpy_from <= world.now < jumpy_until) { return none }
  deer = body_of(grazers, :deer)
  if deer.at.distance(@body.at) <= 3 { return (:startled_by_deer, deer.at) }

  pine = try @body.at.around(1).first_where(square => world.snow.wood.ground(square) is :pine)
  if world.rng.chance(0.12) { (:startled_by_snow, pine) } else { none }
}

// Returns a hare that's busy feeding, near enough to see but too far off to rush.
fn Fox.prey(self, world: World, grazers: [Grazer]) -> Animal? {
  if not (@next_hunt <= world.now < jumpy_until) { return none }
  hare = try grazers.first_where(grazer => {
    is_in_range = 5 <= grazer.body.at.distance(@body.at) <= 8
    grazer.body.animal.species is :hare and grazer.is_feeding() and is_in_range
  })

  hare.body.animal
}

fn Fox.stalk(edit self, edit world: World, hare: Body, steps: Int) {
  if steps >= steps_before_running and @body.at.distance(hare.at) <= 3 {
    @record(world, :gave_chase)
    @plan = :chasing(hare.animal, hare.at, world.rng.between(3, 4))
  } else if steps >= longest_stalk {
    @record(world, :lost_hare)
    @move_on(edit world)
  } else {
    @body.approach(edit world, hare.at, :stalking)
    @plan = :stalking(hare.animal, steps + 1)
  }
}

// It leaps at where the hare was a moment ago, so it tends to land on the hare's prints.
fn Fox.chase(edit self, edit world: World, hare: Body, last_seen: Square, bounds_left: Int) {
  @body.approach(edit world, last_seen, :chasing)
  if bounds_left > 1 {
    @plan = :chasing(hare.animal, hare.at, bounds_left - 1)
  } else {
    @record(world, :lost_hare)
    @move_on(edit world)
  }
}

fn Fox.flee(edit self, edit world: World, danger: Square, bounds_left: Int) {
  @body.flee(edit world, danger)
  if bounds_left > 1 { @plan = :fleeing(danger, bounds_left - 1) } else { @move_on(edit world) }
}

fn Fox.prowl(edit self, edit world: World, stop: Square) {
  @body.approach(edit world, stop, :roaming)
  @way_in.push(@body.heading)
  if @is_in_cover(world) and @body.at.distance(stop) <= 1 {
    @record(world, :searched_thicket)
    @plan = :searching(world.now + world.rng.between(4, 9) * minute)
  } else if @body.at == stop or world.now >= bedtime {
    @move_on(edit world)
  }
}

// Half the time it lays a print heading out on top of each that it left heading in.
fn Fox.leave_thicket(edit self, edit world: World) {
  if world.rng.chance(0.5) {
    @record(world, :backtracked)
    @plan = :backtracking(world.rng.between(3, 5))
  } else {
    @move_on(edit world)
  }
}

fn Fox.backtrack(edit self, edit world: World, steps_left: Int) {
  if steps_left > 0 and @way_in.pop() is some(heading) {
    @body.retrace(edit world, heading)
    @plan = :backtracking(steps_left - 1)
  } else {
    @move_on(edit world)
  }
}

fn Fox.go_to_bed(edit self, edit world: World) {
  @body.approach(edit world, @bed, :going_to_bed)
  if @is_in_cover(world) and @body.at.distance(@bed) <= 1 {
    @record(world, :fell_asleep)
    @plan = :asleep
  }
}

fn Fox.move_on(edit self, edit world: World) {
  @way_in.clear()

  // It doesn't go to bed from the doorstep, where it would leave no trail to say so.
  is_sleepy = world.now >= bedtime and @body.at.distance(@bed) >= 4
  @plan = if is_sleepy { :going_to_bed } else { :prowling(next_stop(edit world, @body.at)) }
}

fn Fox.is_in_cover(self, world: World) -> Bool { world.snow.wood.ground(@body.at) is :brambles }

fn Fox.record(edit self, world: World, happening: Happening) {
  @events.push(Event { happening, place: @body.at, time: world.now })
}

fn body_of(grazers: [Grazer], animal: Animal) -> Body {
  grazer = grazers.first_where(other => other.body.animal == animal) else panic("it's in the wood")
  grazer.body
}

// Usually a thicket, and otherwise somewhere in the open.
fn next_stop(edit world: World, from: Square) -> Square {
  loop {
    thicket = if world.rng.chance(0.65) { world.rng.choice(world.snow.wood.thickets) } else { none }
    stop = thicket else world.snow.wood.random_snow(edit world.rng)
    if shortest_leg <= stop.distance(from) <= longest_leg { return stop }
  }
}
