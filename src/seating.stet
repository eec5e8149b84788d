// Decides whose motif rides each wave of the sea. Guests are numbered from 0.
import ./tile_size { Side, TileSize, usual_side }

const usual_columns = 4

// A tile has `columns` by `rows` seats, which share out its width and its height.
pub type Seating {
  pub readonly guests: Size,
  pub readonly columns: Size,
  pub readonly rows: Size,
  // Whether each row starts one seat further on, which can seat a guest beside themselves. The
  // usual tile and a procession's sea have always slid, and people have kept them.
  slides: Bool = false,
}
  claim @guests > 0 and @columns > 0 and @rows > 0 and @columns * @rows >= @guests
  claim @slides or @columns > 1 and @rows > 1
  claim if not @slides and @guests == 2 { @columns % 2 == 0 and @rows % 2 == 0 }

// Returns how many seats a tile of the usual size has along each side.
fn usual_seats(guests: Size) -> Size {
  require guests > 0

  // With a column for each guest, a small family's motifs take turns evenly.
  if guests is 3..=6 { return guests }
  max(usual_columns, (guests - 1).isqrt() + 1)
}

// Returns the fewest seats that will do for a side, with none larger than in the usual tile.
fn fewest_seats(guests: Size, side: Side) -> Size {
  require guests > 0

  seats = (side * usual_seats(guests)).ceil_div(usual_side)

  // Two guests can only take turns across a join if there's an even number of seats.
  if guests == 2 { seats.round_up(2) } else { seats }
}

// Returns a seat's shorter side, and then its longer.
fn Seating.seat_sides(self, size: TileSize) -> (F64, F64) {
  (width, height) = (F64(size.width) / F64(@columns), F64(size.height) / F64(@rows))
  (min(width, height), max(width, height))
}

pub fn Seating.new(guests: Size, size: TileSize) -> Seating {
  require guests > 0
  claim result.guests == guests and result.slides == (size == TileSize {})

  // No seat is wider or taller than in a tile of the usual size.
  spec usual = usual_seats(guests)
  claim if size == TileSize {} { result.columns == usual and result.rows == usual }
  claim size.width * usual <= 512 * result.columns and size.height * usual <= 512 * result.rows

  // Unless the tile is under the usual size one way, a column or a row fewer would break that. For
  // two guests, columns and rows come in pairs.
  spec fewer = if guests == 2 { 2 } else { 1 }
  claim result.columns % fewer == 0 and result.rows % fewer == 0
  claim if size.width >= 512 and size.height >= 512 {
    size.width * usual > 512 * (result.columns - fewer)
      and size.height * usual > 512 * (result.rows - fewer)
  }

  (columns, rows) = (fewest_seats(guests, size.width), fewest_seats(guests, size.height))

  // This keeps the proof's search short.
  prove if size.width >= 512 and size.height >= 512 { columns * rows >= guests }

  if columns * rows >= guests {
    return Seating { guests, columns, rows, slides: size == TileSize {} }
  }

  // A small tile needs more seats than that, so it takes the shape that keeps them largest.
  shapes = List.filled_by(guests.ceil_div(rows) - columns + 1, extra => {
    Seating { guests, columns: columns + extra, rows: max(rows, guests.ceil_div(columns + extra)) }
  })

  shapes.max_by(shape => shape.seat_sides(size)) else panic("there's at least one shape")
}

pub fn Seating.with_columns(guests: Size, columns: Size) -> Seating {
  require guests > 0 and columns * columns >= guests

  Seating { guests, columns, rows: columns, slides: true }
}

// The column and the row may be outside the tile, since waves hang over its edges.
pub fn Seating.guest_at(self, column: Int, row: Int) -> Size {
  claim result < @guests

  @guest_in_tile(column.floor_mod(@columns), row.floor_mod(@rows))
}

// Counts through the guests, `step` at a time, along a line of `seats` that joins its own start.
// If the last seat would repeat the first, it goes to a guest who has neither seat beside it. The
// seats before it then make whole rounds, so nobody's share is spoiled.
fn turn(guests: Size, step: Size, seats: Size, seat: Size) -> Size {
  require guests > 0

  guest = seat * step % guests
  if guest != 0 or seat != seats - 1 { return guest }
  if step == guests - 1 { step } else { 1 }
}

// A row carries on from the one above, or starts a guest earlier if that would only repeat it.
fn Seating.row_step(self) -> Size {
  if @columns % @guests == 0 { @guests - 1 } else { @columns % @guests }
}

// Guests take the seats in turn, so that a guest's seats lie on diagonals.
fn Seating.guest_in_tile(self, column: Size, row: Size) -> Size {
  if @slides {
    return (row * @columns + (column - row).floor_mod(@columns)) % @guests
  }

  (turn(@guests, @row_step(), @rows, row) + turn(@guests, 1, @columns, column)) % @guests
}

// Nobody is missing from a tile.
pub proof fn everyone_has_a_seat(seating: Seating, guest: Size) {
  require guest < seating.guests
  claim any row in 0..seating.rows {
    any column in 0..seating.columns { seating.guest_at(column, row) == guest }
  }

  spec home_row = guest / seating.columns
  spec slide = if seating.slides { home_row } else { 0 }
  spec home_column = (guest % seating.columns + slide) % seating.columns
  prove seating.guest_at(home_column, home_row) == guest
}

// A wave that hangs over one edge has the same guest as the one that hangs over the opposite edge.
pub proof fn tiles_agree(seating: Seating, column: i32, row: i32) {
  claim seating.guest_at(column + seating.columns, row) == seating.guest_at(column, row)
  claim seating.guest_at(column, row + seating.rows) == seating.guest_at(column, row)
}

proof fn turns_differ(guests: Size, step: Size, seats: Size, at: Int) {
  require 0 < step < guests, seats > 1, guests > 2 or seats % 2 == 0

  spec seat = at.floor_mod(seats)
  spec next = (at + 1).floor_mod(seats)
  claim turn(guests, step, seats, seat) != turn(guests, step, seats, next)

  prove next == if seat == seats - 1 { 0 } else { seat + 1 }
}

proof fn sums_differ(guests: Size, one: Size, other: Size, added: Size) {
  require one < guests, other < guests, added < guests, one != other
  claim (one + added) % guests != (other + added) % guests
}

// Wherever two seats are side by side or one above the other, in one tile or across a join, they
// have different guests. Only the usual tile is exempt.
pub proof fn neighbors_differ(guests: Size, size: TileSize, column: i32, row: i32) {
  require guests >= 2, size.width != 512 or size.height != 512

  spec seating = Seating.new(guests, size)
  claim seating.guest_at(column, row) != seating.guest_at(column + 1, row)
  claim seating.guest_at(column, row) != seating.guest_at(column, row + 1)

  spec (columns, rows, step) = (seating.columns, seating.rows, seating.row_step())
  prove not seating.slides and seating.guests == guests and 0 < step < guests
  turns_differ(guests, 1, columns, column)
  turns_differ(guests, step, rows, row)
  spec across = turn(guests, 1, columns, Int(column).floor_mod(columns))
  spec down = turn(guests, step, rows, Int(row).floor_mod(rows))
  sums_differ(guests, across, turn(guests, 1, columns, (Int(column) + 1).floor_mod(columns)), down)
  sums_differ(guests, down, turn(guests, step, rows, (Int(row) + 1).floor_mod(rows)), across)
}

// A shore shows too few rows for a tile's plan, so there every row seats everyone in turn. As in
// the usual tile, each row starts one seat further on.
pub fn guest_on_shore(guests: Size, column: Size, row: Size) -> Size {
  require guests > 0
  claim result < guests

  (column - row).floor_mod(guests)
}

// Nobody is missing from any row of a shore that has a column for each guest.
pub proof fn everyone_is_on_the_shore(guests: Size, row: Size, guest: Size) {
  require guest < guests
  claim any column in 0..guests { guest_on_shore(guests, column, row) == guest }

  prove guest_on_shore(guests, (guest + row) % guests, row) == guest
}

expect [1, 3, 16, 17, 25, 26].map(guests => Seating.new(guests, TileSize {}).columns)
  == [4, 3, 4, 5, 5, 6]

expect List.filled_by(4, column => Seating.new(2, TileSize {}).guest_at(column, 1)) == [1, 0, 1, 0]
expect List.filled_by(4, column => guest_on_shore(3, column, 1)) == [2, 0, 1, 2]
