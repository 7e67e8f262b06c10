// Where her notebook lies open. The notes themselves belong to the walk.
import ./grid { Heading, Square }
import ./steps { Species }

pub data Notebook { cursor: Square, page: Species = :fox }

// Only the edge of the wood stops the cursor.
pub fn Notebook.move(edit self, heading: Heading) {
  claim @cursor == ((old @cursor).moved(heading) else old @cursor) and @page == old @page

  if @cursor.moved(heading) is some(next) { @cursor = next }
}

pub fn Notebook.turn_page(edit self) {
  @page = match @page {
    :fox => :hare
    :hare => :deer
    :deer => :fox
  }
}
