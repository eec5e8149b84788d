import ./drawing { color }
import ./ppm
import ./sea_search { is_near_color, missing_from }

fn names_of(count: Size) -> List<Text> { List.filled_by(count, index => "guest {index}") }

test "a family's cloth doesn't depend on order, repeats or capitals" {
  expect tile(["Ama", "Kofi", "Esi"], 3) == tile(["esi", "Ama", "KOFI", "Ama"], 3)
  expect tile(["Ama", "Kofi", "Esi"], 3) != tile(["Ama", "Kofi"], 3)
}

// What a tile would have shown past its right and bottom edges has to be what the next tile shows.
test "tiles join without a seam" {
  count = each(1, 2, 3, 5, 6, 7, 17, 26, 101)
  picture = tile(names_of(count), count)
  (panel, side, overlap) = (picture.panels[0], picture.extent.width, 8)
  expect picture.extent == Extent { width: side, height: side } and panel.extent == picture.extent

  extent = Extent { width: side + overlap, height: side + overlap }
  canvas = ppm.paint(panel.frames[0], extent, cream)
  for along in 0..side {
    for past in 0..overlap {
      expect is_near_color(canvas.pixel(side + past, along), canvas.pixel(past, along))
      expect is_near_color(canvas.pixel(along, side + past), canvas.pixel(along, past))
    }
  }
}

// Four waves meet at a point. A pixel there may be half under each, which leaves a sixteenth bare.
const most_bare_levels = 256 / 16

// Paints the sea on black and on white, which only look different where the ground shows through.
fn has_holes(sea: Drawing, extent: Extent, left: Size) -> Bool {
  dark = ppm.paint(sea, extent, color(0x000000))
  light = ppm.paint(sea, extent, color(0xffffff))
  any y in 0..extent.height {
    any x in left..extent.width {
      Int(light.pixel(x, y).red) - Int(dark.pixel(x, y).red) > most_bare_levels
    }
  }
}

test "no ground shows through a tile" {
  panel = tile(names_of(each(1, 3, 5, 6, 17, 101)), 0).panels[0]
  expect not has_holes(panel.frames[0], panel.extent, 0)
}

test "no ground shows through a shore, past its first row of waves" {
  (extent, edge) = (Extent { width: each(216, 384), height: 288 }, each(1, 100, 175))
  water = shore(family(names_of(3), 0), extent, F64(edge), _ => true)
  expect has_holes(water, extent, edge)
  expect not has_holes(water, extent, edge + shore_wave_width / 2)
}

fn missing_from_tile(guests: [Text], wanted: [Text], seed: Int) -> List<Text> {
  panel = tile(guests, seed).panels[0]
  missing_from(panel.frames[0], panel.extent, wanted, seed)
}

test "everyone's own motif is in plain view inside the tile" {
  names = names_of(each(1, 2, 3, 4, 5, 6, 7, 16, 17, 25, 26, 40, 101))
  expect missing_from_tile(names, names, each(0, -3)) == []
}

test "a tile has room for 256 motifs that are large enough to make out" {
  names = names_of(256)
  expect missing_from_tile(names, names, 0) == []
}

test "someone who hasn't gone in isn't found in the tile" {
  expect missing_from_tile(["Kofi", "Esi"], ["Ama", "Kofi", "Esi"], 0) == ["Ama"]
}
