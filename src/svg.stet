// Writes a picture as SVG. Only the title holds outside text, so only it needs escaping.
import markup
import ./drawing { Color, Cutout, Drawing, Extent, Mark, Panel, Picture, frames_per_second }
import ./geometry { Point, whole }
import ./naming

// Paths are written in whole tenths of a pixel, which keeps the files small.
const units_per_pixel = 10

fn to_units(pixels: F64) -> Int { whole(pixels * F64(units_per_pixel) + 0.5) }

// Each point is rounded before it's made relative to the last, so that errors don't add up.
fn path_data(points: [Point]) -> Text {
  var text = "m", last_x = 0, last_y = 0
  for index, at in points {
    (x, y) = (to_units(at.x), to_units(at.y))
    if index > 0 and x >= last_x { text.push(' ') }
    text.add_int(x - last_x)
    if y >= last_y { text.push(' ') }
    text.add_int(y - last_y)
    last_x = x
    last_y = y
  }

  text
}

fn paint(color: Color) -> Text {
  "#{Int(color.red).hex(2)}{Int(color.green).hex(2)}{Int(color.blue).hex(2)}"
}

fn path(mark: Mark) -> Text {
  (shape, ink) = (path_data(mark.points), paint(mark.color))
  opacity = mark.color.opacity.round_to(2)
  match mark.style {
    :fill if opacity == 1.0 => "<path fill='{ink}' d='{shape}'/>"
    :fill => "<path fill='{ink}' fill-opacity='{opacity}' d='{shape}'/>"
    :line(width) if opacity == 1.0 =>
      "<path stroke='{ink}' stroke-width='{to_units(width)}' d='{shape}'/>"
    :line(width) => "<path stroke='{ink}' stroke-opacity='{opacity}' stroke-width='{to_units(width)}' d='{shape}'/>"
  }
}

fn paths(drawing: Drawing) -> Text { drawing.marks.map(mark => path(mark)).join("") }

// A viewer that doesn't animate shows the first frame.
fn timed_frame(frames: [Drawing], index: Size) -> Text {
  turns = List.filled_by(frames.size, turn => if turn == index { "inline" } else { "none" })
  seconds = F64(frames.size) / F64(frames_per_second)
  """
    <g display='{turns[0]}'><animate attributeName='display' values='{turns.join(";")}' dur='{seconds}s' repeatCount='indefinite'/>{paths(frames[index])}</g>
    """
}

fn panel_element(panel: Panel) -> Text {
  contents = match panel.frames {
    [still] => paths(still)
    else => List.filled_by(panel.frames.size, index => timed_frame(panel.frames, index)).join("")
  }

  (width, height) = (panel.extent.width, panel.extent.height)
  view = "0 0 {width * units_per_pixel} {height * units_per_pixel}"
  "<svg x='{panel.left}' y='{panel.top}' width='{width}' height='{height}' viewBox='{view}'>{contents}</svg>\n"
}

// Returns when a frame starts, as a share of the whole. It's a millionth early, so that rounding
// can't show the frame before to someone who seeks to that very moment.
fn key_time(frame: Size, frames: Size) -> Text {
  if frame == 0 { "0" } else { "0.{(frame * 1_000_000 / frames - 1).zero_pad(6)}" }
}

// Plays a value for each frame, once. Only the changes are written, and nothing if there are none.
fn animation(element: Str, values: [Text]) -> Text {
  var changes: List<Size> = [0]
  for frame in 1..values.size {
    if values[frame] != values[frame - 1] { changes.push(frame) }
  }

  if changes.size == 1 { return "" }
  turns = changes.map(frame => values[frame]).join(";")
  times = changes.map(frame => key_time(frame, values.size)).join(";")
  seconds = F64(values.size) / F64(frames_per_second)
  "<{element} calcMode='discrete' values='{turns}' keyTimes='{times}' dur='{seconds}s' fill='freeze'/>"
}

fn cutout_element(cutout: Cutout) -> Text {
  // While it's hidden, it stays where it was last seen, or where it will first be.
  var at = cutout.track.filter_map(offset => offset).first() else return ""
  var displays = List<Text>(), shifts = List<Text>()
  for offset in cutout.track {
    at = offset else at
    displays.push(if offset is none { "none" } else { "inline" })
    shifts.push("{at.x * units_per_pixel} {at.y * units_per_pixel}")
  }

  timing = animation("animate attributeName='display'", displays)
    + animation("animateTransform attributeName='transform' type='translate'", shifts)
  "<g display='{displays[0]}' transform='translate({shifts[0]})'>{timing}{paths(cutout.drawing)}</g>"
}

// These are cut off by a clip, because an inner <svg> has its own clock, which would run on when
// someone paused the picture or sought to a frame.
fn cutouts_element(cutouts: [Cutout], extent: Extent) -> Text {
  if cutouts.is_empty() { return "" }
  (width, height) = (extent.width * units_per_pixel, extent.height * units_per_pixel)
  (id, scale) = ("edge-{width}-{height}", 1.0 / F64(units_per_pixel))
  clip = "<clipPath id='{id}'><rect width='{width}' height='{height}'/></clipPath>"
  contents = cutouts.map(cutout => cutout_element(cutout)).join("")
  "{clip}<g transform='scale({scale})' clip-path='url(#{id})'>{contents}</g>\n"
}

// A title holds names, whose invisible marks mustn't change the file. XML has no way to write most
// control characters, or the two non-characters here.
fn title_element(title: Str) -> Html {
  var text = ""
  for char in naming.without_marks(title).chars {
    is_forbidden = char < ' ' or char is '\u{fffe}' | '\u{ffff}'
    text.push_char(if is_forbidden { '\u{fffd}' } else { char })
  }

  "<title>{text}</title>"
}

pub fn encode(picture: Picture) -> Text uses nothing {
  (width, height) = (picture.extent.width, picture.extent.height)
  backdrop: Text = match picture.backdrop {
    some(color) => "<rect width='{width}' height='{height}' fill='{paint(color)}'/>\n"
    none => ""
  }

  panels = picture.panels.map(panel => panel_element(panel)).join("")
  """
    <svg xmlns='http://www.w3.org/2000/svg' width='{width}' height='{height}' viewBox='0 0 {width} {height}' fill='none' stroke-linecap='round' stroke-linejoin='round'>
    {title_element(picture.title).text()}
    {backdrop}{panels}{cutouts_element(picture.cutouts, picture.extent)}</svg>

    """
}
