import ./drawing { Cutout, Offset, Panel, Track, color }
import ./geometry { circle, polygon }

const black = color(0x000000)
const white = color(0xffffff)

fn box(left: F64, top: F64, right: F64, bottom: F64) -> List<Point> {
  polygon([(left, top), (right, top), (right, bottom), (left, bottom)])
}

// Paints in white on black, and returns each pixel's brightness.
fn levels(points: [Point], style: drawing.Style, width: Size, height: Size) -> List<Int> {
  marks: List<Mark> = [Mark { points, color: white, style }]
  canvas = paint(Drawing { marks }, Extent { width, height }, black)
  List.filled_by(width * height, at => Int(canvas.pixel(at % width, at / width).red))
}

expect levels(box(0.5, 0.0, 2.0, 1.5), :fill, 3, 2) == [128, 255, 0, 64, 128, 0]
expect levels(box(-9.0, -9.0, 1.0, 9.0), :fill, 2, 2) == [255, 0, 255, 0]
expect levels(box(5.0, 5.0, 9.0, 9.0), :fill, 2, 1) == [0, 0]
expect levels(polygon([(-1.0, 1.5), (9.0, 1.5)]), :line(2.0), 1, 4) == [128, 255, 128, 0]

test "an outline that goes round twice is still filled" {
  expect levels(box(0.0, 0.0, 1.0, 1.0) + box(0.0, 0.0, 1.0, 1.0), :fill, 2, 1) == [255, 0]
}

test "a disc and a dot of the same size both cover its area" {
  center = point(12.3, 11.8)
  disc = levels(circle(center, 10.0, 90), :fill, 24, 24)
  dot = levels([center, center], :line(20.0), 24, 24)
  expect (F64(each(disc, dot).sum()) / 255.0).is_near(314.16, 1.0)
}

test "a panel stays in its own rectangle, and shows its first frame" {
  var first = Drawing {}
  first.fill(box(-5.0, -5.0, 5.0, 5.0), color(0x010203))
  panel = Panel { left: 1, extent: Extent { width: 1, height: 1 }, frames: [first, Drawing {}] }
  extent = Extent { width: 3, height: 1 }
  pixels: List<u8> = [0, 0, 0, 1, 2, 3, 0, 0, 0]
  expect encode(Picture { title: "", extent, backdrop: black, panels: [panel] })
    == concat(["P6\n3 1\n255\n", pixels])
}

fn gray_cutout(level: u8, track: Track) -> Cutout {
  var tile = Drawing {}
  tile.fill(box(0.0, 0.0, 2.0, 1.0), Color { red: level, green: level, blue: level })
  Cutout { drawing: tile, track }
}

test "cutouts are painted in order, where their first frame has them" {
  (left, right) = (Offset { x: -1, y: 0 }, Offset { x: 0, y: 0 })
  cutouts: List<Cutout> = [
    gray_cutout(1, [right, none]),
    gray_cutout(2, [left, right]),
    gray_cutout(3, [none, right]),
  ]
  extent = Extent { width: 3, height: 1 }
  pixels: List<u8> = [2, 2, 2, 1, 1, 1, 0, 0, 0]
  expect encode(Picture { title: "", extent, backdrop: black, cutouts })
    == concat(["P6\n3 1\n255\n", pixels])
}
