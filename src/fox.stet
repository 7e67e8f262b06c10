// The fox. It goes from thicket to thicket after voles, and beds down in one before dawn.
import ./body { Body, World }
import ./events { Event, Happening }
import ./grid { Heading, Square }
import ./steps { Time, hour, minute }

const bedtime = 6 * hour

// How far off the next stop on its round may be, in squares.
const shortest_leg = 7
const longest_leg = 20

type Plan =
  | prowling(to: Square)
  | searching(until: Time)
  | backtracking(steps_left: Int)
  | going_to_bed
  | asleep

pub type Fox {
  pub readonly body: Body,
  pub readonly events: List<Event> = [],
  bed: Square,
  plan: Plan,
  // The steps of its present leg, for it to retrace.
  way_in: List<Heading> = [],
}

pub fn Fox.new(edit world: World, start: Square, bed: Square) -> Fox {
  Fox { body: Body(:fox, start), bed, plan: :prowling(next_stop(edit world, start)) }
}

// Lives one minute.
pub fn Fox.act(edit self, edit world: World) {
  match @plan {
    :prowling(stop) => @prowl(edit world, stop)
    :searching(until) => if world.now >= until { @leave_thicket(edit world) }
    :backtracking(steps_left) => @backtrack(edit world, steps_left)
    :going_to_bed => @go_to_bed(edit world)
    :asleep => {}
  }
}

fn Fox.prowl(edit self, edit world: World, stop: Square) {
  @body.approach(edit world, stop, :roaming)
  @way_in.push(@body.heading)
  if @is_in_cover(world) and @body.at.distance(stop) <= 1 {
    @record(world, :searched_thicket)
    @plan = :searching(world.now + world.rng.between(4, 9) * minute)
  } else if @body.at == stop or world.now >= bedtime {
    @move_on(edit world)
  }
}

// Half the time it lays a print heading out on top of each that it left heading in.
fn Fox.leave_thicket(edit self, edit world: World) {
  if world.rng.chance(0.5) {
    @record(world, :backtracked)
    @plan = :backtracking(world.rng.between(3, 5))
  } else {
    @move_on(edit world)
  }
}

fn Fox.backtrack(edit self, edit world: World, steps_left: Int) {
  if steps_left > 0 and @way_in.pop() is some(heading) {
    @body.retrace(edit world, heading)
    @plan = :backtracking(steps_left - 1)
  } else {
    @move_on(edit world)
  }
}

fn Fox.go_to_bed(edit self, edit world: World) {
  @body.approach(edit world, @bed, :going_to_bed)
  if @is_in_cover(world) and @body.at.distance(@bed) <= 1 {
    @record(world, :fell_asleep)
    @plan = :asleep
  }
}

fn Fox.move_on(edit self, edit world: World) {
  @way_in.clear()

  // It doesn't go to bed from the doorstep, where it would leave no trail to say so.
  is_sleepy = world.now >= bedtime and @body.at.distance(@bed) >= 4
  @plan = if is_sleepy { :going_to_bed } else { :prowling(next_stop(edit world, @body.at)) }
}

fn Fox.is_in_cover(self, world: World) -> Bool { world.snow.wood.ground(@body.at) is :brambles }

fn Fox.record(edit self, world: World, happening: Happening) {
  @events.push(Event { happening, place: @body.at, time: world.now })
}

// Usually a thicket, and otherwise somewhere in the open.
fn next_stop(edit world: World, from: Square) -> Square {
  loop {
    thicket = if world.rng.chance(0.65) { world.rng.choice(world.snow.wood.thickets) } else { none }
    stop = thicket else world.snow.wood.random_snow(edit world.rng)
    if shortest_leg <= stop.distance(from) <= longest_leg { return stop }
  }
}
