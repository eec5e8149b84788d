import ./tile_size { Side }

fn expect_even_shares(grid: Grid) {
  var seats = List.filled(grid.guests, 0)
  for row in 0..grid.rows {
    for column in 0..grid.columns { seats[guest_in_tile(grid, column, row)] += 1 }
  }

  fewest = seats.min() else 0
  expect fewest > 0 and seats.all(count => count <= fewest + 1)
}

type Crowd = Int where 1 <= it <= 300

test "nobody has two seats more than anyone else" (guests: Crowd, size: TileSize) {
  expect_even_shares(Grid.new(guests, size))
}

// Each side steps by much less than a seat, so that no number of columns or rows is skipped.
fn grids_up_to(guests: Size, longest: Side) -> List<Grid> {
  var grids = Map<(Size, Size), Grid>()
  for width in 256..=longest by 16 {
    for height in 256..=longest by 16 {
      if width == 512 and height == 512 { continue }
      grid = Grid.new(guests, TileSize { width, height })
      grids[(grid.columns, grid.rows)] = grid
    }
  }

  grids.values()
}

test "everyone takes turns across and down, even at a join, and has an even share" {
  guests = each(2..=60)
  for grid in grids_up_to(guests, if guests <= 12 { 4096 } else { 1536 }) {
    expect_even_shares(grid)
    for row in 0..grid.rows {
      for column in 0..grid.columns {
        guest = guest_in_tile(grid, column, row)
        expect guest != guest_in_tile(grid, column - 1, row)
        expect guest != guest_in_tile(grid, column, row - 1)
      }
    }
  }
}

// The whole pattern follows from two steps, so it can't look shuffled.
test "guests move on by the same step in every row and column, except at the last" {
  guests = each(2..=12)
  for grid in grids_up_to(guests, 2048) {
    (first, below) = (guest_in_tile(grid, 0, 0), guest_in_tile(grid, 0, 1))
    for row in 0..grid.rows - 1 {
      for column in 0..grid.columns - 1 {
        expect guest_in_tile(grid, column, row)
          == (column + row * (below - first)).floor_mod(guests)
      }
    }
  }
}
