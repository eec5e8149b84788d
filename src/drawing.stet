// What a picture is made of, before it's written as SVG or PPM.
import ./geometry { Placement, Point, point }

pub data Color { red: u8, green: u8, blue: u8, opacity: F64 = 1.0 }

pub fn color(hex: u32) -> Color {
  Color { red: u8(hex >> 16 & 0xff), green: u8(hex >> 8 & 0xff), blue: u8(hex & 0xff) }
}

pub fn Color.faded(self, opacity: F64) -> Color { Color { ..self, opacity } }

// A line has round ends and corners.
pub type Style = fill | line(width: F64)

pub data Mark { points: List<Point>, color: Color, style: Style }

// Later marks cover earlier ones.
pub data Drawing { marks: List<Mark> = [] }

pub fn Drawing.fill(edit self, take points: List<Point>, color: Color) {
  @marks.push(Mark { points, color, style: :fill })
}

pub fn Drawing.line(edit self, take points: List<Point>, color: Color, width: F64) {
  @marks.push(Mark { points, color, style: :line(width) })
}

pub fn Drawing.outline(edit self, points: [Point], color: Color, width: F64) {
  @line(points + points.first_items(1), color, width)
}

pub fn Drawing.add(edit self, take other: Drawing) { @marks.append(take other.marks) }

pub fn Style.scaled(self, scale: F64) -> Style {
  match self {
    :fill => :fill
    :line(width) => :line(width * scale)
  }
}

pub fn Drawing.place(edit self, other: Drawing, placement: Placement) {
  for mark in other.marks {
    points = mark.points.map(local => placement.apply(local))
    @marks.push(Mark { points, color: mark.color, style: mark.style.scaled(placement.scale) })
  }
}

pub data Extent { width: Size, height: Size }

pub type Frames = List<Drawing> where it.size > 0

// A rectangle of a picture, which cuts off whatever its drawings put outside it. If it has several
// frames, it plays them in a loop.
pub data Panel { left: Size = 0, top: Size = 0, extent: Extent, frames: Frames }

pub const frames_per_second = 10

// It's in whole pixels, so a drawing looks the same wherever it's put.
pub data Offset { x: Int, y: Int }

// Where something is in each frame, or none while it's hidden. The frames play once, and stay on
// the last.
pub type Track = List<Offset?> where it.size > 0

// A drawing that's kept only once, however many frames show it.
pub data Cutout { drawing: Drawing, track: Track }

// A picture without a backdrop is transparent, in a format that allows that. Its cutouts lie over
// its panels, and later ones cover earlier ones.
pub data Picture {
  title: Text,
  extent: Extent,
  backdrop: Color? = none,
  panels: List<Panel> = [],
  cutouts: List<Cutout> = [],
}

// Returns what these cutouts show in one frame.
pub fn assemble(cutouts: [Cutout], frame: Size) -> Drawing {
  var shown = Drawing {}
  for cutout in cutouts {
    some(offset) = cutout.track[frame] else continue
    shown.place(cutout.drawing, Placement { at: point(F64(offset.x), F64(offset.y)) })
  }

  shown
}

expect color(0x1a2b3c) == Color { red: 0x1a, green: 0x2b, blue: 0x3c }
