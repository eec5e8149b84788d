// A river's sleepy head, and its small signs of patience. The head is drawn round the origin.
import math { pi, tau }
import ./drawing { Color, Drawing, color }
import ./dyes { Palette, cream, indigo }
import ./geometry {
  Placement, Point, almond, arc, bow, circle, heading, mix, oval, point, polygon, ramp, swell,
}
import ./motifs { dot }

// What a river wears on its head.
pub type Crown = knot | reeds | bird | boat

// How it passes the time.
pub type Habit = snoring | humming | bubbling

pub data Expression {
  lids: F64 = 0.5,  // 0 is shut, and 1 is as open as they get
  gaze: F64 = 0.4,  // -1 looks upstream, and 1 downstream
  yawn: F64 = 0.0,
  smile: F64 = 0.4,
  tilt: F64 = 0.0,  // clockwise, so a nod is positive
}

pub const head_radius = 32.0

const skin = color(0xd9f0fa)
const eyelid = color(0xa9d4f0)
const blush = color(0xff8f8a)

fn patch(edit head: Drawing, shape: [Point], dye: Color, width: F64 = 2.0) {
  head.fill(shape, dye)
  head.outline(shape, indigo, width)
}

// Draws a crown that stands on the origin.
fn Crown.draw(self, palette: Palette) -> Drawing {
  var crown = Drawing {}
  match self {
    :knot => {
      for (tip, dye) in [
        (point(-25.0, -11.0), palette.bright),
        (point(23.0, -15.0), palette.bright),
        (point(-4.0, -27.0), palette.bold),
      ] {
        patch(edit crown, almond(point(0.0, 2.0), tip, 7.5), dye)
        dot(edit crown, tip * 0.58, 2.0, indigo)
      }

      patch(edit crown, circle(point(0.0, -1.0), 5.5, 12), palette.ground)
    }
    :reeds => {
      for x in [-20.0, 20.0] {
        patch(edit crown, almond(point(0.0, 4.0), point(x, -13.0), 3.5), palette.bright, 1.6)
      }

      for tip in [point(-8.0, -24.0), point(5.0, -29.0)] {
        crown.line([point(0.0, 4.0), tip * 1.15], indigo, 1.8)
        crown.line([tip * 0.65, tip * 0.92], indigo, 8.5)
        crown.line([tip * 0.65, tip * 0.92], palette.bold, 5.0)
      }
    }
    :bird => {
      patch(edit crown, polygon([(13.0, -21.0), (22.0, -17.0), (13.0, -14.0)]), palette.bright, 1.6)
      back = bow(point(1.0, -15.0), point(-8.0, -12.0), point(-19.0, -19.0))
      belly = bow(point(-19.0, -19.0), point(-15.0, 2.0), point(2.0, 0.0))
        + bow(point(2.0, 0.0), point(14.0, -2.0), point(14.0, -16.0))
      patch(edit crown, back + belly + arc(point(7.5, -18.0), 6.7, 0.0, -pi), cream)
      patch(edit crown, almond(point(-10.0, -9.0), point(6.0, -7.0), 3.5), palette.bold, 1.5)
      crown.line(arc(point(8.5, -19.0), 2.0, 0.3, pi - 0.3, 4), indigo, 1.3)
    }
    :boat => {
      patch(edit crown, polygon([(-11.0, -8.0), (0.0, -27.0), (11.0, -8.0)]), palette.bright)
      crown.line(polygon([(0.0, -26.0), (0.0, -8.0)]), indigo, 1.3)
      hull = polygon([(-22.0, -14.0), (0.0, -9.0), (22.0, -14.0), (12.0, 2.0), (-12.0, 2.0)])
      patch(edit crown, hull, cream)
    }
  }

  crown
}

fn add_eye(edit head: Drawing, center: Point, expression: Expression) {
  (left, right) = (center - point(6.0, 0.0), center + point(6.0, 0.0))
  lower = bow(left, center + point(0.0, 8.5), right)

  // The lid comes down over the pupil until it meets the lower rim.
  rim = bow(left, center + point(0.0, mix(8.5, -8.0, expression.lids)), right)
  if expression.lids > 0.1 {
    head.fill(arc(center, 6.0, 0.0, pi) + rim, cream)
    dot(edit head, center + point(2.2 * expression.gaze, 1.8), 3.0, indigo)
    head.line(arc(center, 6.0, 0.0, pi), indigo, 0.9)
  }

  head.fill(arc(center, 6.0, 0.0, -pi) + rim, eyelid)
  head.line(rim, indigo, 2.0)
  if expression.lids <= 0.1 {
    for at in [2, 4, 6] {
      head.line(
        [lower[at], lower[at] + (lower[at] - center).normalize_or_zero() * 2.6],
        indigo,
        1.1,
      )
    }
  }
}

fn add_mouth(edit head: Drawing, center: Point, expression: Expression) {
  if expression.yawn > 0.15 {
    head.fill(oval(center, 2.5 + 2.5 * expression.yawn, 6.0 * expression.yawn), indigo)
    head.fill(
      oval(
        center + point(0.0, 3.0 * expression.yawn),
        2.8 * expression.yawn,
        1.8 * expression.yawn,
      ),
      blush,
    )
    return
  }

  corner = point(3.0 + 3.0 * expression.smile, 0.0)
  head.line(
    bow(center - corner, center + point(0.0, 7.0 * expression.smile), center + corner),
    indigo,
    1.8,
  )
}

pub fn head(palette: Palette, crown: Crown, expression: Expression) -> Drawing {
  var head = Drawing {}
  head.place(crown.draw(palette), Placement { at: point(-7.0, -30.0), angle: -0.22 })

  // A wrap of the river's own cloth frames the face.
  patch(edit head, circle(point(0.0, 0.0), head_radius, 36), palette.ground, 2.8)
  for index in 0..9 {
    at = heading(0.33 * tau + 0.064 * tau * F64(index)) * 26.0
    dot(edit head, at, 3.3, indigo)
    dot(edit head, at, 2.2, if index % 2 == 0 { cream } else { palette.bold })
  }

  patch(edit head, oval(point(4.5, 5.0), 25.0, 24.0, 32), skin)
  for side in [-1.0, 1.0] {
    head.fill(oval(point(5.5 + 15.0 * side, 12.5), 4.6, 3.3, 12), blush.faded(0.8))
    add_eye(edit head, point(5.5 + 10.5 * side, 0.5), expression)
    brow = point(5.5 + 11.0 * side, -9.0 - 2.0 * max(expression.lids, expression.yawn))
    head.line([brow + point(3.0 * side, 1.0), brow - point(3.0 * side, 1.0)], indigo, 1.3)
  }

  add_mouth(edit head, point(6.0, 16.0), expression)
  head
}

fn Habit.sign(self, palette: Palette) -> Drawing {
  var sign = Drawing {}
  match self {
    :snoring => {
      letter = polygon([(-5.0, -5.5), (5.0, -5.5), (-5.0, 5.5), (5.0, 5.5)])
      sign.line(letter, indigo, 5.0)
      sign.line(letter, palette.ground, 2.0)
    }
    :humming => {
      sign.line(polygon([(2.0, 5.0), (2.0, -9.0), (7.5, -4.5)]), indigo, 2.2)
      patch(edit sign, oval(point(-2.2, 5.0), 4.2, 3.4, 12), palette.ground, 1.8)
    }
    :bubbling => {
      patch(edit sign, circle(point(0.0, 0.0), 7.5, 16), skin, 1.6)
      sign.line(arc(point(0.0, 0.0), 4.2, pi, 1.5 * pi, 4), palette.ground, 1.8)
    }
  }

  sign
}

// Three signs drift up and away from the head, one after another, as `doze` goes from 0 to 1.
pub fn Habit.signs(self, palette: Palette, doze: F64) -> Drawing {
  var signs = Drawing {}
  for start in [0.0, 0.2, 0.4] {
    age = ramp(start, start + 0.6, doze)
    size = swell(0.0, 1.0, age).sqrt()
    at = point(28.0 + 4.0 * (tau * age).sin(), -26.0 - 82.0 * age)
    if size > 0.2 {
      signs.place(@sign(palette), Placement { at, scale: 1.15 * size, angle: 0.4 * age - 0.2 })
    }
  }

  signs
}

const plain = Palette { ground: indigo, bold: indigo, bright: indigo }

test "shut eyes show no white" {
  whites = [0.0, 0.5].map(lids => {
    var eye = Drawing {}
    add_eye(edit eye, point(0.0, 0.0), Expression { lids })
    eye.marks.count(mark => mark.color == cream)
  })

  expect whites == [0, 1]
}

test "signs of patience come and go within one doze" {
  habit = each(Habit.all)
  three_signs = 3 * habit.sign(plain).marks.size
  expect [0.0, 0.5, 1.0].map(doze => habit.signs(plain, doze).marks.size) == [0, three_signs, 0]
}
