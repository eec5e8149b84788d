// Decides whose motif rides each wave of the sea. Guests are numbered from 0.

const usual_columns = 4

// A tile has `columns` by `columns` seats.
pub type Seating { pub readonly guests: Size, pub readonly columns: Size }
  claim @guests > 0 and @columns > 0 and @columns * @columns >= @guests

pub fn Seating.new(guests: Size) -> Seating {
  require guests > 0
  claim result.guests == guests

  // With a column for each guest, a small family's motifs take turns evenly.
  if guests is 3..=6 { return Seating { guests, columns: guests } }
  Seating { guests, columns: max(usual_columns, (guests - 1).isqrt() + 1) }
}

pub fn Seating.with_columns(guests: Size, columns: Size) -> Seating {
  require guests > 0 and columns * columns >= guests

  Seating { guests, columns }
}

// The column and the row may be outside the tile, since waves hang over its edges.
pub fn Seating.guest_at(self, column: Int, row: Int) -> Size {
  claim result < @guests

  @guest_in_tile(column.floor_mod(@columns), row.floor_mod(@columns))
}

// Each row starts one seat further on, so that a guest's seats lie on diagonals.
fn Seating.guest_in_tile(self, column: Size, row: Size) -> Size {
  slid = if column >= row { column - row } else { column - row + @columns }
  (row * @columns + slid) % @guests
}

// Nobody is missing from a tile.
pub proof fn everyone_has_a_seat(seating: Seating, guest: Size) {
  require guest < seating.guests
  claim any row in 0..seating.columns {
    any column in 0..seating.columns { seating.guest_at(column, row) == guest }
  }

  spec home_row = guest / seating.columns
  spec home_column = (guest % seating.columns + home_row) % seating.columns
  prove seating.guest_at(home_column, home_row) == guest
}

// A wave that hangs over one edge has the same guest as the one that hangs over the opposite edge.
pub proof fn tiles_agree(seating: Seating, column: i32, row: i32) {
  claim seating.guest_at(column + seating.columns, row) == seating.guest_at(column, row)
  claim seating.guest_at(column, row + seating.columns) == seating.guest_at(column, row)
}

// A shore shows too few rows for a tile's plan, so there every row seats everyone in turn. As in a
// tile, each row starts one seat further on.
pub fn guest_on_shore(guests: Size, column: Size, row: Size) -> Size {
  require guests > 0
  claim result < guests

  (column - row).floor_mod(guests)
}

// Nobody is missing from any row of a shore that has a column for each guest.
pub proof fn everyone_is_on_the_shore(guests: Size, row: Size, guest: Size) {
  require guest < guests
  claim any column in 0..guests { guest_on_shore(guests, column, row) == guest }

  prove guest_on_shore(guests, (guest + row) % guests, row) == guest
}

expect [1, 3, 16, 17, 25, 26].map(guests => Seating.new(guests).columns) == [4, 3, 4, 5, 5, 6]
expect List.filled_by(4, column => Seating.new(2).guest_at(column, 1)) == [1, 0, 1, 0]
expect List.filled_by(4, column => guest_on_shore(3, column, 1)) == [2, 0, 1, 2]
