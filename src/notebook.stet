// Where her notebook lies open. The notes themselves belong to the walk.
import ./grid { Heading, Square }

pub data Notebook { cursor: Square }

// Only the edge of the wood stops the cursor.
pub fn Notebook.move(edit self, heading: Heading) {
  claim @cursor == ((old @cursor).moved(heading) else old @cursor)

  if @cursor.moved(heading) is some(next) { @cursor = next }
}
