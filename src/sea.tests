import ./dyes { cream }
import ./geometry { Point, whole }
import ./motifs
import ./ppm
import ./samples { names_of }
import ./sea_search { copies_in, has_holes, is_near_color, missing_from }
import ./svg
import ./tile_size { Side }

test "a family's cloth doesn't depend on order, repeats or capitals" {
  expect tile(["Ama", "Kofi", "Esi"], 3) == tile(["esi", "Ama", "KOFI", "Ama"], 3)
  expect tile(["Ama", "Kofi", "Esi"], 3) != tile(["Ama", "Kofi"], 3)
}

// Numbers of names, and sizes that give them the widest waves, the tallest, nearly round ones,
// round ones, and more than usual so that everyone has a seat.
const odd_tiles: List<(Size, Side, Side)> = [
  (2, 512, 257),
  (3, 512, 342),
  (2, 257, 512),
  (5, 1100, 301),
  (7, 301, 1100),
  (3, 1024, 512),
  (1, 256, 256),
  (5, 256, 256),
  (17, 256, 256),
  (9, 256, 512),
  (40, 333, 257),
  (64, 256, 256),
]

fn each_odd_tile() -> (List<Text>, TileSize) {
  (count, width, height) = each(odd_tiles)
  (names_of(count), TileSize { width, height })
}

// What a tile would have shown past its right and bottom edges has to be what the next tile shows.
fn expect_no_seam(picture: Picture, size: TileSize) {
  (panel, width, height, overlap) = (picture.panels[0], size.width, size.height, 8)
  expect picture.extent == Extent { width, height } and panel.extent == picture.extent

  extent = Extent { width: width + overlap, height: height + overlap }
  canvas = ppm.paint(panel.frames[0], extent, cream)
  for past in 0..overlap {
    for y in 0..height {
      expect is_near_color(canvas.pixel(width + past, y), canvas.pixel(past, y))
    }

    for x in 0..width {
      expect is_near_color(canvas.pixel(x, height + past), canvas.pixel(x, past))
    }
  }
}

test "tiles join without a seam" {
  count = each(1, 2, 3, 5, 6, 7, 17, 26, 101)
  expect_no_seam(tile(names_of(count), count), TileSize { width: 512, height: 512 })
}

test "tiles of any one size join without a seam" {
  (names, size) = each_odd_tile()
  expect_no_seam(tile(names, names.size, size), size)
}

test "no ground shows through a tile" {
  panel = tile(names_of(each(1, 3, 5, 6, 17, 101)), 0).panels[0]
  expect not has_holes(panel.frames[0], panel.extent, 0)
}

test "no ground shows through a tile of any size" {
  (names, size) = each_odd_tile()
  panel = tile(names, 0, size).panels[0]
  expect not has_holes(panel.frames[0], panel.extent, 0)
}

test "no ground shows where four small ovals meet in the middle of a pixel" {
  panel = tile(names_of(101), 0, TileSize { width: 301, height: 303 }).panels[0]
  expect not has_holes(panel.frames[0], panel.extent, 0)
}

fn missing_from_tile(
  guests: [Text],
  wanted: [Text],
  seed: Int,
  size: TileSize = TileSize {},
) -> List<Text> {
  panel = tile(guests, seed, size).panels[0]
  missing_from(panel.frames[0], panel.extent, wanted, seed)
}

test "everyone's own motif is in plain view inside the tile" {
  names = names_of(each(1, 2, 3, 4, 5, 6, 7, 16, 17, 25, 26, 40, 101))
  expect missing_from_tile(names, names, each(0, -3)) == []
}

test "everyone's own motif is in plain view, upright and unstretched, at any size" {
  (names, size) = each_odd_tile()
  expect missing_from_tile(names, names, -3, size) == []
}

test "a tile has room for 256 motifs that are large enough to make out" {
  names = names_of(256)
  expect missing_from_tile(names, names, 0) == []
}

test "someone who hasn't gone in isn't found in the tile" {
  expect missing_from_tile(["Kofi", "Esi"], ["Ama", "Kofi", "Esi"], 0) == ["Ama"]
}

// Reads whose motif is on each wave from the drawing itself, a row at a time.
fn drawn_rows(names: [Text], size: TileSize) -> List<List<Text>> {
  marks = tile(names, 0, size).panels[0].frames[0].marks
  var found = List<(Point, Text)>()
  for name in names {
    for motif in copies_in(marks, River.named(name, 0)) {
      at = motif.at
      if 0.0 <= at.x < F64(size.width) and 0.0 <= at.y < F64(size.height) { found.push((at, name)) }
    }
  }

  // The motifs in a row are level, but for rounding.
  var rows = Map<Int, List<Text>>()
  for (at, name) in found.sorted_by(((at, _)) => at.x) {
    rows.get_or_insert(found.count(((other, _)) => other.y < at.y - 1.0), []).push(name)
  }

  rows.entry_list().sorted_by(row => row.key).map(row => row.value)
}

test "no motif is drawn beside or above itself, even where tiles join" {
  (count, width, height, columns, rows): (Size, Side, Side, Size, Size) =
    each((3, 600, 600, 4, 4), (2, 600, 600, 6, 6), (4, 1080, 1920, 9, 15))
  names: List<Text> = ["Ama", "Kofi", "Esi", "Yaw"]
  drawn = drawn_rows(names[..count], TileSize { width, height })
  expect drawn.map(row => row.size) == List.filled(rows, columns)
  for row in 0..rows {
    for column in 0..columns {
      expect drawn[row][column] != drawn[row][(column + 1) % columns]
      expect drawn[row][column] != drawn[(row + 1) % rows][column]
    }
  }
}

// Measures a tile's first mark, which is the outside of a wave.
fn drawn_wave(names: [Text], size: TileSize) -> Point {
  mark = tile(names, 0, size).panels[0].frames[0].marks[0]
  var low = mark.points[0], high = mark.points[0]
  for at in mark.points {
    low = low.min(at)
    high = high.max(at)
  }

  ink = if mark.style is :line(width) { width } else { 0.0 }
  high - low + point(ink, ink)
}

test "a wave is drawn as large as its seat, and no wider or taller than in the usual tile" {
  (names, size) = each_odd_tile()
  (wave, usual) = (drawn_wave(names, size), drawn_wave(names, TileSize {}))
  expect wave.x < usual.x + 1e-9 and wave.y < usual.y + 1e-9

  grid = Grid.new(names.size, size)
  expect (wave.x * F64(grid.columns) - F64(size.width)).abs() < 1e-9
  expect (wave.y * F64(grid.rows) - F64(size.height)).abs() < 1e-9
}

test "the crackle reaches every part of a large tile, as densely as in the usual one" {
  var sea = Drawing {}
  add_crackle(edit sea, TileSize { width: 2048, height: 1024 }, 0)
  var veins = Map<(Int, Int), Int>()
  for mark in sea.marks {
    (x, y) = (whole(mark.points[0].x / 512.0), whole(mark.points[0].y / 512.0))
    if 0 <= x < 4 and 0 <= y < 2 { veins.increment((x, y)) }
  }

  expect veins.values().sum() == 8 * 128 and veins.all((_, count) => 64 < count < 192)
}

// README.md promises these sizes for a sea's SVG: one for up to 20 names, and one for each name
// past that.
const most_megabytes = 20.0
const most_megabytes_a_name = 0.8

const readme: Str = embed "../README.md"

test "README.md gives the figures that are tested here, however it words them" {
  section = readme.cut_text("## The sea").1 else panic("README.md has a section on the sea")
  words = section.cut_text("\n## ").0.words().list().join(" ")
  expect words.contains(" {each(most_megabytes, most_megabytes_a_name)} MB")
}

// Oval waves take more to write than round ones.
const heaviest_size = TileSize { width: 4096, height: 4095 }

test "a large sea is no larger than README.md says" {
  names: List<Text> = ["Ama", "Kofi", "Esi", "Yaw", "Abena", "Kwame"]
  expect F64(svg.encode(tile(names, 0, heaviest_size)).size) <= 1e6 * most_megabytes
}

fn svg_bytes(guests: [River], size: TileSize) -> F64 {
  extent = Extent { width: size.width, height: size.height }
  panel = Panel { extent, frames: [tile_drawing(guests, 0, size)] }
  F64(svg.encode(Picture { title: "The sea", extent, panels: [panel] }).size)
}

fn busiest_river() -> River {
  rivers = motifs.Motif.all.flat_map(motif => {
    List.filled_by(4, extra => River { ..River.named("Ama", 0), motif, petals: 5 + extra })
  })

  rivers.max_by(guest => svg_bytes([guest], TileSize {})) else panic("there are motifs")
}

// Whether a tile has other waves for this many guests than for one fewer.
fn changes_waves(count: Size) -> Bool {
  count == 1 or Grid.new(count, heaviest_size).columns != Grid.new(count - 1, heaviest_size).columns
}

test "README.md's figures hold for any family, even if all have the busiest motif" {
  count = each(List.filled_by(40, index => index + 1).filter(n => n == 21 or changes_waves(n)))
  most = if count <= 20 { most_megabytes } else { F64(count) * most_megabytes_a_name }
  expect svg_bytes(List.filled(count, busiest_river()), heaviest_size) <= 1e6 * most
}
