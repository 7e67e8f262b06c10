// The squares that the wood is laid out on, and the directions between them.

pub const width = 48
pub const height = 30

pub type Column = Int where 0 <= it < width
pub type Row = Int where 0 <= it < height

// (0, 0) is the north-west corner.
pub data Square { x: Column, y: Row }

// The cases go clockwise, which `turned` and `turns_to` rely on.
pub table Heading | dx: Int | dy: Int | arrow: Str {
  north           | 0       | -1      | "↑"
  north_east      | 1       | -1      | "↗"
  east            | 1       | 0       | "→"
  south_east      | 1       | 1       | "↘"
  south           | 0       | 1       | "↓"
  south_west      | -1      | 1       | "↙"
  west            | -1      | 0       | "←"
  north_west      | -1      | -1      | "↖"
}

// Turns clockwise by this many eighths of a circle.
pub fn Heading.turned(self, eighths: Int) -> Heading {
  Heading.all[(Int(self) + eighths).floor_mod(8)]
}

// Returns how many eighths of a circle lie between the two, the shorter way round.
pub fn Heading.turns_to(self, other: Heading) -> Int {
  apart = (Int(self) - Int(other)).abs()
  min(apart, 8 - apart)
}

// Returns none outside the wood.
pub fn square_at(x: Int, y: Int) -> Square? { Square { x: try Column.of(x), y: try Row.of(y) } }

pub fn all_squares() -> List<Square> {
  var squares = List<Square>()
  for y in 0..height {
    for x in 0..width { squares.push(Square { x, y }) }
  }

  squares
}

pub fn Square.moved(self, heading: Heading, squares: Int = 1) -> Square? {
  square_at(@x + heading.dx * squares, @y + heading.dy * squares)
}

// Whether two squares are at most this far apart, both across and down.
pub spec fn is_within(one: Square, other: Square, squares: Int) -> Bool {
  (one.x - other.x).abs() <= squares and (one.y - other.y).abs() <= squares
}

// The number of moves between two squares, where a diagonal move counts as one.
pub fn Square.distance(self, other: Square) -> Int {
  max((@x - other.x).abs(), (@y - other.y).abs())
}

// The distance as the crow flies.
pub fn Square.straight_distance(self, other: Square) -> F64 {
  F64((@x - other.x).pow(2) + (@y - other.y).pow(2)).sqrt()
}

// Returns the squares of the wood that are at most `reach` moves away, including this one.
pub fn Square.around(self, reach: Int) -> List<Square> {
  claim every other: Square { result.has(other) == is_within(self, other, reach) }

  var squares = List<Square>()
  for y in @y - reach..=@y + reach {
    for x in @x - reach..=@x + reach {
      invariant every other: Square {
        squares.has(other)
          == (is_within(self, other, reach) and (other.y < y or (other.y == y and other.x < x)))
      }

      if square_at(x, y) is some(square) { squares.push(square) }
    }
  }

  squares
}

expect Square { x: 0, y: 0 }.moved(:north) is none
expect Square { x: 5, y: 5 }.moved(:south_west, 3) == Square { x: 2, y: 8 }
expect Square { x: 0, y: 0 }.around(1).size == 4
expect Heading.north.turned(-1) == :north_west and Heading.north.turns_to(:north_west) == 1

test "each heading's arrow and name say which way it goes" {
  heading = each(Heading.all)
  (row, column) = (heading.dy + 1, heading.dx + 1)
  expect heading.arrow == [["↖", "↑", "↗"], ["←", "", "→"], ["↙", "↓", "↘"]][row][column]
  expect heading.name
    == "{["north", "", "south"][row]}_{["west", "", "east"][column]}".trim_chars("_")
}

test "half a turn leads back" (square: Square, heading: Heading) {
  if square.moved(heading) is some(next) {
    expect next.moved(heading.turned(4)) == square and next.distance(square) == 1
  }
}
