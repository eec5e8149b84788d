// Writes a picture as SVG. Only the title holds outside text, so only it needs escaping.
import markup
import ./drawing { Color, Drawing, Mark, Panel, Picture, frames_per_second }
import ./geometry { Point, whole }
import ./invisible

// Paths are written in whole tenths of a pixel, which keeps the files small.
const units_per_pixel = 10

fn to_units(pixels: F64) -> Int { whole(pixels * F64(units_per_pixel) + 0.5) }

// Each point is rounded before it's made relative to the last, so that errors don't add up.
fn path_data(points: [Point]) -> Text {
  var text = "m", last_x = 0, last_y = 0
  for index, at in points {
    (x, y) = (to_units(at.x), to_units(at.y))
    if index > 0 and x >= last_x { text.push(' ') }
    text.add_int(x - last_x)
    if y >= last_y { text.push(' ') }
    text.add_int(y - last_y)
    last_x = x
    last_y = y
  }

  text
}

fn paint(color: Color) -> Text {
  "#{Int(color.red).hex(2)}{Int(color.green).hex(2)}{Int(color.blue).hex(2)}"
}

fn path(mark: Mark) -> Text {
  (shape, ink) = (path_data(mark.points), paint(mark.color))
  opacity = mark.color.opacity.round_to(2)
  match mark.style {
    :fill if opacity == 1.0 => "<path fill='{ink}' d='{shape}'/>"
    :fill => "<path fill='{ink}' fill-opacity='{opacity}' d='{shape}'/>"
    :line(width) if opacity == 1.0 =>
      "<path stroke='{ink}' stroke-width='{to_units(width)}' d='{shape}'/>"
    :line(width) => "<path stroke='{ink}' stroke-opacity='{opacity}' stroke-width='{to_units(width)}' d='{shape}'/>"
  }
}

fn paths(drawing: Drawing) -> Text { drawing.marks.map(mark => path(mark)).join("") }

// A viewer that doesn't animate shows the first frame.
fn timed_frame(frames: [Drawing], index: Size) -> Text {
  turns = List.filled_by(frames.size, turn => if turn == index { "inline" } else { "none" })
  seconds = F64(frames.size) / F64(frames_per_second)
  """
    <g display='{turns[0]}'><animate attributeName='display' values='{turns.join(";")}' dur='{seconds}s' repeatCount='indefinite'/>{paths(frames[index])}</g>
    """
}

fn panel_element(panel: Panel) -> Text {
  contents = match panel.frames {
    [still] => paths(still)
    else => List.filled_by(panel.frames.size, index => timed_frame(panel.frames, index)).join("")
  }

  (width, height) = (panel.extent.width, panel.extent.height)
  view = "0 0 {width * units_per_pixel} {height * units_per_pixel}"
  "<svg x='{panel.left}' y='{panel.top}' width='{width}' height='{height}' viewBox='{view}'>{contents}</svg>\n"
}

// A title holds names, whose invisible marks mustn't change the file. XML has no way to write most
// control characters, or the two non-characters here.
fn title_element(title: Str) -> Html {
  var text = ""
  for char in invisible.strip(title).chars {
    is_forbidden = char < ' ' or char is '\u{fffe}' | '\u{ffff}'
    text.push_char(if is_forbidden { '\u{fffd}' } else { char })
  }

  "<title>{text}</title>"
}

pub fn encode(picture: Picture) -> Text uses nothing {
  (width, height) = (picture.extent.width, picture.extent.height)
  backdrop: Text = match picture.backdrop {
    some(color) => "<rect width='{width}' height='{height}' fill='{paint(color)}'/>\n"
    none => ""
  }

  panels = picture.panels.map(panel => panel_element(panel)).join("")
  """
    <svg xmlns='http://www.w3.org/2000/svg' width='{width}' height='{height}' viewBox='0 0 {width} {height}' fill='none' stroke-linecap='round' stroke-linejoin='round'>
    {title_element(picture.title).text()}
    {backdrop}{panels}</svg>

    """
}
