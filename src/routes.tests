// Finds the tracker a way through the wood, for the tests that play the game.
import ./grid { Heading, Square }
import ./walk { Walk }
import ./wood { Wood }

// Returns the moves of a shortest way between two open squares.
pub fn route(wood: Wood, from: Square, to: Square) -> List<Heading> {
  var ways = Map<Square, Heading>(), pending = Deque<Square>()
  pending.push_back(to)
  while pending.pop_front() is some(square) {
    for heading in Heading.all {
      next = square.moved(heading) else continue
      if wood.ground(next).is_walkable and not ways.has(next) {
        ways[next] = heading.turned(4)
        pending.push_back(next)
      }
    }
  }

  var moves = List<Heading>(), at = from
  while at != to {
    heading = ways.get(at) else panic("there's no way there")
    moves.push(heading)
    at = at.moved(heading) else panic("the way stays in the wood")
  }

  moves
}

pub fn go_to(edit walk: Walk, target: Square) {
  for heading in route(walk.snow().wood, walk.at, target) { expect walk.go(heading) }
}
