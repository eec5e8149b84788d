import ./drawing { Color, Mark }
import ./ppm

fn names_of(count: Size) -> List<Text> { List.filled_by(count, index => "guest {index}") }

test "a family's cloth doesn't depend on order, repeats or capitals" {
  expect tile(["Ama", "Kofi", "Esi"], 3) == tile(["esi", "Ama", "KOFI", "Ama"], 3)
  expect tile(["Ama", "Kofi", "Esi"], 3) != tile(["Ama", "Kofi"], 3)
}

// What a tile would have shown past its right and bottom edges has to be what the next tile shows.
test "tiles join without a seam" {
  count = each(1, 3, 17)
  overlap = 8
  extent = Extent { width: tile_side + overlap, height: tile_side + overlap }
  canvas = ppm.paint(tile(names_of(count), count).panels[0].frames[0], extent, cream)
  for along in 0..tile_side {
    for past in 0..overlap {
      expect canvas.pixel(tile_side + past, along).is_near(canvas.pixel(past, along))
      expect canvas.pixel(along, tile_side + past).is_near(canvas.pixel(along, past))
    }
  }
}

// Rounding can move a channel by one level.
fn Color.is_near(self, other: Color) -> Bool {
  pairs = [(@red, other.red), (@green, other.green), (@blue, other.blue)]
  pairs.all(((a, b)) => (Int(a) - Int(b)).abs() <= 1)
}

test "everyone's motif is drawn whole inside the tile" {
  names = names_of(each(1, 5, 16, 17, 40))
  side = F64(tile_side)
  marks = tile(names, 0).panels[0].frames[0].marks
  for name in names {
    wave = guest_wave(River.named(name, 0)).marks
    expect any start in 0..=marks.size - wave.size {
      every at in 0..wave.size {
        is_alike(marks[start + at], wave[at])
          and marks[start + at].points.all(p => 0.0 < p.x < side and 0.0 < p.y < side)
      }
    }
  }
}

fn is_alike(a: Mark, b: Mark) -> Bool { a.color == b.color and a.points.size == b.points.size }
