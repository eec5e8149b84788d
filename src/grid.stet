// Decides how many seats a sea tile has each way. A seat is a wave that carries a guest's motif.
import ./tile_size { Side, TileSize, usual_side }

const usual_columns = 4

// A tile has `columns` by `rows` seats, which share out its width and its height.
pub type Grid {
  pub readonly guests: Size,
  pub readonly size: TileSize,
  pub readonly columns: Size,
  pub readonly rows: Size,
}
  claim @guests > 0 and @columns * @rows >= @guests

  // Guests can take turns each way, even across a join.
  claim @columns > 1 and @rows > 1
  claim if @guests == 2 { @columns % 2 == 0 and @rows % 2 == 0 }

// Returns how many seats a tile of the usual size has along each side.
fn usual_seats(guests: Size) -> Size {
  require guests > 0

  // With a column for each guest, a small family's motifs take turns evenly.
  if guests is 3..=6 { return guests }
  max(usual_columns, (guests - 1).isqrt() + 1)
}

// Returns the fewest seats that will do for a side, with none larger than in the usual tile.
fn fewest_seats(guests: Size, side: Side) -> Size {
  require guests > 0

  seats = (side * usual_seats(guests)).ceil_div(usual_side)

  // Two guests can only take turns across a join if there's an even number of seats.
  if guests == 2 { seats.round_up(2) } else { seats }
}

// Returns a seat's shorter side, and then its longer.
fn Grid.seat_sides(self) -> (F64, F64) {
  (width, height) = (F64(@size.width) / F64(@columns), F64(@size.height) / F64(@rows))
  (min(width, height), max(width, height))
}

// A small tile may have more guests than `columns` by `rows` can seat. Of the finer grids that seat
// them all, this returns the one that keeps the seats largest.
fn crowded_grid(guests: Size, size: TileSize, columns: Size, rows: Size) -> Grid {
  require columns > 1, rows > 1, columns * rows < guests

  grids = List.filled_by(guests.ceil_div(rows) - columns + 1, extra => {
    needed_rows = guests.ceil_div(columns + extra)
    Grid { guests, size, columns: columns + extra, rows: max(rows, needed_rows) }
  })

  grids.max_by(grid => grid.seat_sides()) else panic("there's at least one grid")
}

pub fn Grid.new(guests: Size, size: TileSize) -> Grid {
  require guests > 0
  claim result.guests == guests and result.size == size

  // No seat is wider or taller than in a tile of the usual size.
  spec usual = usual_seats(guests)
  claim if size == TileSize {} { result.columns == usual and result.rows == usual }
  claim size.width * usual <= 512 * result.columns and size.height * usual <= 512 * result.rows

  // Unless the tile is under the usual size one way, a column or a row fewer would break that. For
  // two guests, columns and rows come in pairs.
  spec lines_at_a_time = if guests == 2 { 2 } else { 1 }
  claim result.columns % lines_at_a_time == 0 and result.rows % lines_at_a_time == 0
  claim if size.width >= 512 and size.height >= 512 {
    size.width * usual > 512 * (result.columns - lines_at_a_time)
      and size.height * usual > 512 * (result.rows - lines_at_a_time)
  }

  (columns, rows) = (fewest_seats(guests, size.width), fewest_seats(guests, size.height))

  // This keeps the proof's search short.
  prove if size.width >= 512 and size.height >= 512 { columns * rows >= guests }

  if columns * rows < guests { return crowded_grid(guests, size, columns, rows) }
  Grid { guests, size, columns, rows }
}

expect [1, 3, 16, 17, 25, 26].map(guests => Grid.new(guests, TileSize {}).columns)
  == [4, 3, 4, 5, 5, 6]
