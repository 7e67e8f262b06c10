// Reads the parts of an 80 by 24 screen out of its text, for the tests of the screens.

// The map and the panel lie side by side, from this row down.
pub const top_row = 1
pub const map_rows = 21
pub const map_columns = 52
