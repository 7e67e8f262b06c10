// The wood: trees and bramble thickets on either side of a frozen brook.
import random { Rng }
import ./grid { Heading, Square }
import ./steps { Gait }

// Each try plants a thicket if there's room, which comes to about a dozen.
const thicket_tries = 80

// Each hare and the fox needs one to itself. While there are fewer, there's always room for more.
const min_thickets = 6
const thicket_spacing = 7
const tree_tries = 170

pub table Ground | takes_prints: Bool | is_walkable: Bool {
  snow           | true               | true
  ice            | false              | true
  brambles       | false              | false
  pine           | false              | false
  birch          | false              | false
}

// Where the tracker enters. Nothing grows on the edge of the wood, so it's always open.
pub const gate = Square { x: grid.width / 4, y: grid.height - 1 }

pub type Wood {
  // Every square that isn't here is open snow.
  features: Map<Square, Ground>,
  // Each thicket is two squares by two. These are their north-west corners.
  pub readonly thickets: List<Square>,
}
  // There's a way round everything, as `every_open_square_is_in_reach` shows.
  claim has_no_wall(@features)

  // An animal can break into a run from any open square.
  claim every square: Square { is_no_trap(@features, square) }

spec fn is_open(features: Map<Square, Ground>, square: Square) -> Bool {
  (features.get(square) else :snow) is :snow | :ice
}

// The edge of the wood is open, and no three squares side by side are all blocked.
spec fn has_no_wall(features: Map<Square, Ground>) -> Bool {
  every square: Square {
    is_open(features, square)
      or (0 < square.x < grid.width - 1
        and square.y < grid.height - 1
        and (is_open(features, Square { x: square.x - 1, y: square.y })
          or is_open(features, Square { x: square.x + 1, y: square.y })))
  }
}

// Whether this many squares in a line are all in the wood, and open.
spec fn is_open_way(
  features: Map<Square, Ground>,
  from: Square,
  heading: Heading,
  length: Int,
) -> Bool {
  every squares in 1..=length {
    from.moved(heading, squares) is some(ahead) and is_open(features, ahead)
  }
}

spec fn is_no_trap(features: Map<Square, Ground>, from: Square) -> Bool {
  not is_open(features, from)
    or any heading in Heading.all { is_open_way(features, from, heading, 3) }
}

pub spec fn Wood.has_room(self, from: Square, heading: Heading, length: Int) -> Bool {
  claim result == every squares in 1..=length {
    from.moved(heading, squares) is some(ahead) and @ground(ahead) is :snow | :ice
  }

  is_open_way(@features, from, heading, length)
}

// Whether the tracker can get here from the gate in at most this many moves.
pub spec fn Wood.is_in_reach(self, square: Square, moves: Int) -> Bool {
  decreases moves

  if moves < 0 or not is_open(@features, square) { return false }
  square == gate or any before: Square {
    grid.is_within(before, square, 1) and @is_in_reach(before, moves - 1)
  }
}

// She can go along the south edge, and then north a row at a time, sidestepping what's in the way.
pub proof fn every_open_square_is_in_reach(wood: Wood, square: Square, moves: Int) {
  require wood.ground(square) is :snow | :ice
  require moves
    >= if square.y == gate.y { (square.x - gate.x).abs() } else { grid.width + gate.y - square.y }
  claim wood.is_in_reach(square, moves)
  decreases moves

  if square == gate { return }
  before = if square.y == gate.y {
    Square { x: if square.x < gate.x { square.x + 1 } else { square.x - 1 }, y: gate.y }
  } else if is_open(wood.features, Square { x: square.x, y: square.y + 1 }) {
    Square { x: square.x, y: square.y + 1 }
  } else if is_open(wood.features, Square { x: square.x - 1, y: square.y + 1 }) {
    Square { x: square.x - 1, y: square.y + 1 }
  } else {
    Square { x: square.x + 1, y: square.y + 1 }
  }

  every_open_square_is_in_reach(wood, before, moves - 1)
}

// A field of snow with nothing in it.
pub fn Wood.bare() -> Wood { Wood { features: Map(), thickets: [] } }

pub fn Wood.grow(edit rng: Rng) -> Wood {
  claim result.thickets.size >= min_thickets

  var wood = Wood.bare()
  wood.freeze_brook(edit rng)
  for _ in 0..thicket_tries { wood.try_thicket(random_square(edit rng)) }
  while wood.thickets.size < min_thickets { wood.try_thicket(random_square(edit rng)) }
  for _ in 0..tree_tries {
    wood.try_tree(random_square(edit rng), if rng.chance(0.6) { :pine } else { :birch })
  }

  wood
}

pub fn Wood.ground(self, square: Square) -> Ground { @features.get(square) else :snow }

spec fn is_inland(square: Square) -> Bool {
  2 <= square.x < grid.width - 2 and 2 <= square.y < grid.height - 2
}

// Returns a square that isn't on the edge of the wood or next to it.
pub fn random_square(edit rng: Rng) -> Square {
  claim is_inland(result)

  Square { x: rng.between(2, grid.width - 3), y: rng.between(2, grid.height - 3) }
}

pub fn Wood.random_snow(self, edit rng: Rng) -> Square {
  loop {
    square = random_square(edit rng)
    if @ground(square) is :snow { return square }
  }
}

fn Wood.freeze_brook(edit self, edit rng: Rng) {
  proved require every square: Square { is_open(@features, square) }

  middle = F64(grid.width / 2 + rng.between(-2, 6))
  (wide_phase, tight_phase) = (rng.float() * 6.0, rng.float() * 6.0)
  for square in grid.all_squares() {
    invariant every other: Square { is_open(@features, other) }

    y = F64(square.y)
    center = middle + 4.5 * (y / 6.0 + wide_phase).sin() + 1.2 * (y / 2.5 + tight_phase).sin()
    if (F64(square.x) - center).abs() < 1.3 { @features[square] = :ice }
  }
}

// Nothing is planted unless there's open snow all around it. So there's a way round everything,
// and no square is cut off.
fn Wood.is_clear(self, square: Square) -> Bool {
  square.around(1).all(near => @ground(near) is :snow)
}

// Whether an animal could bound away from each open square near a new tree or thicket.
fn leaves_room_to_run(features: Map<Square, Ground>, planted: Square) -> Bool {
  claim if result {
    every near: Square {
      if grid.is_within(planted, near, 4) { is_no_trap(features, near) }
    }
  }

  // A thicket reaches one square past its corner.
  planted.around(Gait.run.squares + 1).all(near => {
    not is_walkable(features, near)
      or Heading.all.any(heading => can_bound(features, near, heading))
  })
}

fn can_bound(features: Map<Square, Ground>, from: Square, heading: Heading) -> Bool {
  claim result == is_open_way(features, from, heading, 3)

  for squares in 1..=Gait.run.squares {
    ahead = from.moved(heading, squares) else return false
    if not is_walkable(features, ahead) { return false }
  }

  true
}

fn is_walkable(features: Map<Square, Ground>, square: Square) -> Bool {
  (features.get(square) else :snow).is_walkable
}

fn Wood.try_thicket(edit self, corner: Square) {
  proved require is_inland(corner)

  squares = corner.around(1).filter(square => square.x >= corner.x and square.y >= corner.y)
  is_apart = @thickets.all(other => other.distance(corner) >= thicket_spacing)
  if is_apart and squares.all(square => @is_clear(square)) {
    // The thicket is two squares wide, and there's open snow on both sides of it.
    prove every square in squares {
      corner.x <= square.x <= corner.x + 1 and corner.y <= square.y <= corner.y + 1
    }

    prove every square in squares {
      every near: Square {
        if grid.is_within(square, near, 1) { is_open(@features, near) }
      }
    }

    var planted = copy @features
    for index, square in squares {
      invariant every other: Square {
        planted.get(other)
          == if squares[..index].has(other) { :brambles } else { @features.get(other) }
      }

      planted[square] = :brambles
    }

    if leaves_room_to_run(planted, corner) {
      @features = planted
      @thickets.push(corner)
    }
  }
}

// Trees stand back from the thickets, so that an animal can come at one from any side.
fn Wood.try_tree(edit self, square: Square, tree: Ground) {
  proved require is_inland(square)

  if @is_clear(square) and square.around(2).all(near => @ground(near) is not :brambles) {
    var planted = copy @features
    planted[square] = tree
    if leaves_room_to_run(planted, square) { @features = planted }
  }
}
