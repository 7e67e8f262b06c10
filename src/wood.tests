import ./grid { Heading }

fn grown(seed: u64) -> Wood {
  var rng = random.new(seed)
  Wood.grow(edit rng)
}

test "every open square can be reached from the gate with the four arrow keys" (seed: u64) {
  wood = grown(seed)
  var reached = Set.of([gate]), pending: List<Square> = [gate]
  while pending.pop() is some(square) {
    for heading in [Heading.north, Heading.east, Heading.south, Heading.west] {
      next = square.moved(heading) else continue
      if wood.ground(next).is_walkable and not reached.has(next) {
        reached.add(next)
        pending.push(next)
      }
    }
  }

  expect wood.ground(gate).is_walkable
  expect reached.size == grid.all_squares().count(square => wood.ground(square).is_walkable)
}

test "a wood has every kind of ground, and several thickets to choose among" (seed: u64) {
  wood = grown(seed)
  grounds = grid.all_squares().map(square => wood.ground(square))
  expect Ground.all.all(ground => grounds.has(ground))
  expect wood.thickets.size >= 6
  expect grounds.count(ground => ground is :brambles) == 4 * wood.thickets.size
}
