// Paints a picture into pixels, and writes them as binary PPM.
import parallel
import ./drawing { Color, Drawing, Extent, Mark, Picture }
import ./dyes { cotton }
import ./geometry { Point, mix, point, whole }

// Each row of pixels is crossed at this many heights, to smooth a fill's edges.
const scans_per_row = 4

pub type Canvas { pub readonly extent: Extent, rgb: List<u8> }

fn Canvas.new(extent: Extent, backdrop: Color) -> Canvas {
  channels = [backdrop.red, backdrop.green, backdrop.blue]
  Canvas { extent, rgb: List.filled_by(extent.width * extent.height * 3, at => channels[at % 3]) }
}

pub fn Canvas.pixel(self, x: Int, y: Int) -> Color {
  at = (y * @extent.width + x) * 3
  Color { red: @rgb[at], green: @rgb[at + 1], blue: @rgb[at + 2] }
}

// The pixels from (left, top) up to, but not including, (right, bottom).
data Area { left: Int, top: Int, right: Int, bottom: Int }

fn area_around(points: [Point], margin: F64, within: Extent) -> Area {
  var low = point(F64(within.width), F64(within.height)), high = point(0.0, 0.0)
  for at in points {
    low = low.min(at)
    high = high.max(at)
  }

  left = max(whole(low.x - margin), 0)
  top = max(whole(low.y - margin), 0)
  right = max(min(whole(high.x + margin) + 1, within.width), left)
  bottom = max(min(whole(high.y + margin) + 1, within.height), top)
  Area { left, top, right, bottom }
}

// How much of each pixel a mark covers, from 0 to 1.
type Stencil { area: Area, cover: List<F64> }

fn Stencil.new(area: Area) -> Stencil {
  Stencil { area, cover: List.filled((area.right - area.left) * (area.bottom - area.top), 0.0) }
}

fn Stencil.index(self, x: Int, y: Int) -> Int {
  (y - @area.top) * (@area.right - @area.left) + x - @area.left
}

fn Stencil.add_span(edit self, y: Int, from: F64, to: F64) {
  for x in max(whole(from), @area.left)..min(whole(to) + 1, @area.right) {
    at = @index(x, y)
    @cover[at] += (min(to, F64(x + 1)) - max(from, F64(x))) / F64(scans_per_row)
  }
}

// Returns where an outline crosses this height, from left to right, and whether it's going down.
fn crossings(points: [Point], height: F64) -> List<(F64, Bool)> {
  var found = List<(F64, Bool)>()
  for index, from in points {
    to = points[(index + 1) % points.size]
    if (from.y <= height) != (to.y <= height) {
      found.push((mix(from.x, to.x, (height - from.y) / (to.y - from.y)), to.y > from.y))
    }
  }

  found.sort_by(crossing => crossing.0)
  found
}

// Like SVG, this fills wherever the outline's winding number isn't zero.
fn fill_stencil(points: [Point], within: Extent) -> Stencil {
  area = area_around(points, 0.0, within)
  var stencil = Stencil.new(area)
  for scan in area.top * scans_per_row..area.bottom * scans_per_row {
    var winding = 0, last_x = 0.0
    for (x, goes_down) in crossings(points, (F64(scan) + 0.5) / F64(scans_per_row)) {
      if winding != 0 { stencil.add_span(scan / scans_per_row, last_x, x) }
      winding += if goes_down { 1 } else { -1 }
      last_x = x
    }
  }

  stencil
}

fn distance_to_segment(at: Point, from: Point, to: Point) -> F64 {
  step = to - from
  if step.length_squared() == 0.0 { return (at - from).length() }
  share = ((at - from).dot(step) / step.length_squared()).clamp(0.0, 1.0)
  (at - from - step * share).length()
}

fn line_stencil(points: [Point], width: F64, within: Extent) -> Stencil {
  reach = width / 2.0 + 0.5
  var stencil = Stencil.new(area_around(points, reach, within))
  for index in 1..points.size {
    area = area_around(points[index - 1..index + 1], reach, within)
    for y in area.top..area.bottom {
      for x in area.left..area.right {
        center = point(F64(x) + 0.5, F64(y) + 0.5)
        cover = reach - distance_to_segment(center, points[index - 1], points[index])
        at = stencil.index(x, y)
        stencil.cover[at] = max(stencil.cover[at], min(cover, min(width, 1.0)))
      }
    }
  }

  stencil
}

fn blend(under: u8, over: u8, share: F64) -> u8 {
  u8((mix(F64(under), F64(over), share) + 0.5).to_int_clamped(0, 255))
}

fn Canvas.paint(edit self, mark: Mark) {
  stencil = match mark.style {
    :fill => fill_stencil(mark.points, @extent)
    :line(width) => line_stencil(mark.points, width, @extent)
  }

  for y in stencil.area.top..stencil.area.bottom {
    for x in stencil.area.left..stencil.area.right {
      share = stencil.cover[stencil.index(x, y)] * mark.color.opacity
      if share == 0.0 { continue }
      at = (y * @extent.width + x) * 3
      @rgb[at] = blend(@rgb[at], mark.color.red, share)
      @rgb[at + 1] = blend(@rgb[at + 1], mark.color.green, share)
      @rgb[at + 2] = blend(@rgb[at + 2], mark.color.blue, share)
    }
  }
}

pub fn paint(drawing: Drawing, extent: Extent, backdrop: Color) -> Canvas {
  var canvas = Canvas.new(extent, backdrop)
  for mark in drawing.marks { canvas.paint(mark) }
  canvas
}

fn Canvas.paste(edit self, piece: Canvas, left: Size, top: Size) {
  require left + piece.extent.width <= @extent.width and top + piece.extent.height <= @extent.height

  row_bytes = piece.extent.width * 3
  for y in 0..piece.extent.height {
    start = ((top + y) * @extent.width + left) * 3
    for at in 0..row_bytes { @rgb[start + at] = piece.rgb[y * row_bytes + at] }
  }
}

// PPM can't move or be transparent, so it shows the first frame, on some backdrop.
pub fn encode(picture: Picture) -> List<u8> uses nothing {
  backdrop = picture.backdrop else cotton
  pieces = parallel.map(picture.panels, panel => paint(panel.frames[0], panel.extent, backdrop))
  var canvas = Canvas.new(picture.extent, backdrop)
  for index, panel in picture.panels { canvas.paste(pieces[index], panel.left, panel.top) }
  for mark in drawing.assemble(picture.cutouts, 0).marks { canvas.paint(mark) }
  concat(["P6\n{picture.extent.width} {picture.extent.height}\n255\n", canvas.rgb])
}
