fn shape(guests: Size, width: Side, height: Side) -> (Size, Size) {
  grid = Grid.new(guests, TileSize { width, height })
  (grid.columns, grid.rows)
}

test shape {
  3, 1024, 512  => (6, 3)
  3, 1080, 1920 => (7, 12)
  2, 512, 4096  => (4, 32)
  1, 256, 256   => (2, 2)
  1, 511, 513   => (4, 5)
  9, 256, 512   => (2, 5)
  14, 256, 256  => (4, 4)
  17, 256, 256  => (4, 5)
  17, 256, 520  => (3, 6)
  2, 600, 600   => (6, 6)
  2, 257, 512   => (4, 4)
  2, 256, 256   => (2, 2)
}

// A tile's waves are as large as they can be, by their shorter side and then their longer, while
// none is wider or taller than in the usual tile, everyone has one, and two guests have an even
// number each way. This tries every grid, and returns the sides of the best one's waves.
fn modeled_sides(guests: Size, size: TileSize) -> (F64, F64) {
  usual = 512.0 / F64(Grid.new(guests, TileSize {}).columns)
  var best = (0.0, 0.0)
  for columns in 1..=100 {
    for rows in 1..=100 {
      if guests == 2 and (columns % 2 == 1 or rows % 2 == 1) { continue }
      (width, height) = (F64(size.width) / F64(columns), F64(size.height) / F64(rows))
      if width <= usual and height <= usual and columns * rows >= guests {
        best = max(best, (min(width, height), max(width, height)))
      }
    }
  }

  best
}

const odd_sides: List<Side> = [256, 257, 300, 341, 342, 511, 512, 513, 1000, 4096]

test "seats are as near their usual size as they can be, with one for everyone" {
  guests = each(1, 2, 3, 4, 5, 6, 7, 9, 10, 14, 16, 17, 25, 26, 101)
  for width in odd_sides {
    for height in odd_sides {
      size = TileSize { width, height }
      expect Grid.new(guests, size).seat_sides() == modeled_sides(guests, size)
    }
  }
}
