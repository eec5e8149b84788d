fn shape(guests: Size, width: Side, height: Side) -> (Size, Size) {
  seating = Seating.new(guests, TileSize { width, height })
  (seating.columns, seating.rows)
}

test shape {
  3, 1024, 512  => (6, 3)
  3, 1080, 1920 => (7, 12)
  2, 512, 4096  => (4, 32)
  1, 256, 256   => (2, 2)
  1, 511, 513   => (4, 5)
  9, 256, 512   => (2, 5)
  14, 256, 256  => (4, 4)
  17, 256, 256  => (4, 5)
  17, 256, 520  => (3, 6)
  2, 600, 600   => (6, 6)
  2, 257, 512   => (4, 4)
  2, 256, 256   => (2, 2)
}

// Follows the ticket's words, by trying every grid. Returns the sides of the best one's waves.
fn modeled_sides(guests: Size, size: TileSize) -> (F64, F64) {
  usual = 512.0 / F64(Seating.new(guests, TileSize {}).columns)
  var best = (0.0, 0.0)
  for columns in 1..=100 {
    for rows in 1..=100 {
      if guests == 2 and (columns % 2 == 1 or rows % 2 == 1) { continue }
      (width, height) = (F64(size.width) / F64(columns), F64(size.height) / F64(rows))
      if width <= usual and height <= usual and columns * rows >= guests {
        best = max(best, (min(width, height), max(width, height)))
      }
    }
  }

  best
}

const odd_sides: List<Side> = [256, 257, 300, 341, 342, 511, 512, 513, 1000, 4096]

test "seats are as near their usual size as they can be, with one for everyone" {
  guests = each(1, 2, 3, 4, 5, 6, 7, 9, 10, 14, 16, 17, 25, 26, 101)
  for width in odd_sides {
    for height in odd_sides {
      size = TileSize { width, height }
      expect Seating.new(guests, size).seat_sides(size) == modeled_sides(guests, size)
    }
  }
}

type Crowd = Int where 1 <= it <= 300

test "nobody has two seats more than anyone else" (guests: Crowd, size: TileSize) {
  seating = Seating.new(guests, size)
  var seats = List.filled(guests, 0)
  for row in 0..seating.rows {
    for column in 0..seating.columns { seats[seating.guest_at(column, row)] += 1 }
  }

  fewest = seats.min() else 0
  expect fewest > 0 and seats.all(count => count <= fewest + 1)
}

// Each side steps by much less than a seat, so that no number of columns or rows is skipped.
fn seatings_up_to(guests: Size, longest: Side) -> List<Seating> {
  var seatings = Map<(Size, Size), Seating>()
  for width in 256..=longest by 16 {
    for height in 256..=longest by 16 {
      if width == 512 and height == 512 { continue }
      seating = Seating.new(guests, TileSize { width, height })
      seatings[(seating.columns, seating.rows)] = seating
    }
  }

  seatings.values()
}

test "everyone takes turns across and down, even at a join, and has an even share" {
  guests = each(2..=60)
  for seating in seatings_up_to(guests, if guests <= 12 { 4096 } else { 1536 }) {
    var seats = List.filled(guests, 0)
    for row in 0..seating.rows {
      for column in 0..seating.columns {
        guest = seating.guest_at(column, row)
        expect guest != seating.guest_at(column - 1, row)
        expect guest != seating.guest_at(column, row - 1)
        seats[guest] += 1
      }
    }

    fewest = seats.min() else 0
    expect fewest > 0 and seats.all(count => count <= fewest + 1)
  }
}

// The whole pattern follows from two steps, so it can't look shuffled.
test "guests move on by the same step in every row and column, except at the last" {
  guests = each(2..=12)
  for seating in seatings_up_to(guests, 2048) {
    (first, below) = (seating.guest_at(0, 0), seating.guest_at(0, 1))
    for row in 0..seating.rows - 1 {
      for column in 0..seating.columns - 1 {
        expect seating.guest_at(column, row) == (column + row * (below - first)).floor_mod(guests)
      }
    }
  }
}
