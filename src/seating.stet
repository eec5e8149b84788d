// Decides whose motif rides each wave of a sea. Guests are numbered from 0. Each sea uses one of
// three patterns:
// - `sliding_guest` seats the 512x512 tile and a procession's sea. It can put a guest beside
//   themselves, but people have kept those pictures, so they can't change.
// - `alternating_guest` seats a tile of any other size. It never puts a guest beside themselves,
//   even across a join.
// - `whole_row_guest` seats the shore in a queue or a sheet. A shore shows too few rows for a
//   tile's pattern to reach everyone, so there every row has everyone.
import ./grid { Grid }
import ./tile_size { TileSize }

// Guests take the seats in reading order, but each row starts one seat further on.
pub fn sliding_guest(guests: Size, columns: Size, column: Size, row: Size) -> Size {
  require guests > 0, columns > 0

  (row * columns + (column - row).floor_mod(columns)) % guests
}

// Counts through the guests, `step` at a time, along a line of `seats` that joins its own start.
// If the last seat would repeat the first, it goes to a guest who has neither seat beside it. The
// seats before it then make whole rounds, so nobody's share is spoiled.
fn guest_in_ring(guests: Size, step: Size, seats: Size, seat: Size) -> Size {
  require guests > 0

  guest = seat * step % guests
  if guest != 0 or seat != seats - 1 { return guest }
  if step == guests - 1 { step } else { 1 }
}

// A row carries on from the one above, or starts a guest earlier if that would only repeat it.
fn row_step(grid: Grid) -> Size {
  if grid.columns % grid.guests == 0 { grid.guests - 1 } else { grid.columns % grid.guests }
}

// Guests take turns both across and down, so that a guest's seats lie on diagonals.
fn alternating_guest(grid: Grid, column: Size, row: Size) -> Size {
  down = guest_in_ring(grid.guests, row_step(grid), grid.rows, row)
  across = guest_in_ring(grid.guests, 1, grid.columns, column)
  (down + across) % grid.guests
}

// Each row seats everyone in turn, and starts one seat further on than the row before.
pub fn whole_row_guest(guests: Size, column: Size, row: Size) -> Size {
  require guests > 0
  claim result < guests

  (column - row).floor_mod(guests)
}

// The column and the row may be outside the tile, since waves hang over its edges.
pub fn guest_in_tile(grid: Grid, column: Int, row: Int) -> Size {
  claim result < grid.guests

  (across, down) = (column.floor_mod(grid.columns), row.floor_mod(grid.rows))
  if grid.size == TileSize {} {
    sliding_guest(grid.guests, grid.columns, across, down)
  } else {
    alternating_guest(grid, across, down)
  }
}

// Nobody is missing from a tile.
pub proof fn everyone_has_a_seat(grid: Grid, guest: Size) {
  require guest < grid.guests
  claim any row in 0..grid.rows {
    any column in 0..grid.columns { guest_in_tile(grid, column, row) == guest }
  }

  spec (column, row) = (guest % grid.columns, guest / grid.columns)
  spec home_column = if grid.size == TileSize {} { (column + row) % grid.columns } else { column }
  prove guest_in_tile(grid, home_column, row) == guest
}

// A wave that hangs over one edge has the same guest as the one that hangs over the opposite edge.
pub proof fn tiles_agree(grid: Grid, column: i32, row: i32) {
  claim guest_in_tile(grid, column + grid.columns, row) == guest_in_tile(grid, column, row)
  claim guest_in_tile(grid, column, row + grid.rows) == guest_in_tile(grid, column, row)
}

proof fn ring_neighbors_differ(guests: Size, step: Size, seats: Size, at: Int) {
  require 0 < step < guests, seats > 1, guests > 2 or seats % 2 == 0

  spec seat = at.floor_mod(seats)
  spec next = (at + 1).floor_mod(seats)
  claim guest_in_ring(guests, step, seats, seat) != guest_in_ring(guests, step, seats, next)

  prove next == if seat == seats - 1 { 0 } else { seat + 1 }
}

proof fn sums_differ(guests: Size, one: Size, other: Size, added: Size) {
  require one < guests, other < guests, added < guests, one != other
  claim (one + added) % guests != (other + added) % guests
}

// Wherever two seats are side by side or one above the other, in one tile or across a join, they
// have different guests. Only the usual tile is exempt.
pub proof fn neighbors_differ(guests: Size, size: TileSize, column: i32, row: i32) {
  require guests >= 2, size.width != 512 or size.height != 512

  spec grid = Grid.new(guests, size)
  claim guest_in_tile(grid, column, row) != guest_in_tile(grid, column + 1, row)
  claim guest_in_tile(grid, column, row) != guest_in_tile(grid, column, row + 1)

  spec (columns, rows, step) = (grid.columns, grid.rows, row_step(grid))
  prove grid.size != TileSize {} and grid.guests == guests and 0 < step < guests
  ring_neighbors_differ(guests, 1, columns, column)
  ring_neighbors_differ(guests, step, rows, row)
  spec across = guest_in_ring(guests, 1, columns, Int(column).floor_mod(columns))
  spec next_across = guest_in_ring(guests, 1, columns, (Int(column) + 1).floor_mod(columns))
  spec down = guest_in_ring(guests, step, rows, Int(row).floor_mod(rows))
  spec next_down = guest_in_ring(guests, step, rows, (Int(row) + 1).floor_mod(rows))
  sums_differ(guests, across, next_across, down)
  sums_differ(guests, down, next_down, across)
}

// Nobody is missing from any row of a shore that has a column for each guest.
pub proof fn everyone_is_on_the_shore(guests: Size, row: Size, guest: Size) {
  require guest < guests
  claim any column in 0..guests { whole_row_guest(guests, column, row) == guest }

  prove whole_row_guest(guests, (guest + row) % guests, row) == guest
}

expect List.filled_by(4, column => guest_in_tile(Grid.new(2, TileSize {}), column, 1))
  == [1, 0, 1, 0]

expect List.filled_by(4, column => whole_row_guest(3, column, 1)) == [2, 0, 1, 2]
