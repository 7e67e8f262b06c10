// Draws the wood from above. Each square is two columns wide, which makes it look square.
// walk_map, notebook_map and replay_map say which tile each square shows.
import extra/tui { Frame }
import ./grid { Square }
import ./tiles { Tile }

// Draws as much of the wood as fits, with `focus` as near the middle as the edges allow.
pub fn draw(edit frame: Frame, focus: Square, tile_of: fn(Square) -> Tile) {
  (across, down) = (frame.columns / 2, frame.rows)
  (left, top) = (first_shown(focus.x, across, grid.width), first_shown(focus.y, down, grid.height))
  for row in 0..down {
    for column in 0..across {
      square = grid.square_at(left + column, top + row) else continue
      tile = tile_of(square)
      frame.put(2 * column, row, tile.text, tile.style)
    }
  }
}

// It's negative if there's room to spare, which centers the wood.
fn first_shown(focus: Int, room: Int, size: Int) -> Int {
  if room >= size { (size - room) / 2 } else { (focus - room / 2).clamp(0, size - room) }
}

expect first_shown(0, 20, 30) == 0
  and first_shown(15, 20, 30) == 5
  and first_shown(29, 20, 30) == 10

expect first_shown(29, 40, 30) == -5
