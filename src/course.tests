import math { pi }

test "a hairpin is two straight reaches and half a circle" {
  line =
    Course { bends: [bend(0.0, 60.0, 0.0), bend(10.0, 0.0, 10.0), bend(20.0, 60.0, 0.0)] }.line()
  expect line.length().is_near(100.0 + 10.0 * pi, 1e-9)
  expect line.distance_to_bend(1).is_near(50.0 + 5.0 * pi, 1e-9)
  expect (line.spot(25.0).at - point(0.0, 35.0)).length() < 1e-9
}

type Span = Int where 5 <= it <= 120

// A bend's width, depth and radius.
type Shapes = List<(Span, Span, Span)> where 2 <= it.size <= 8

test "a line runs through every apex without a gap or a corner" (shapes: Shapes) {
  var bends: List<Bend> = [bend(0.0, 0.0, 0.0)]
  for index, (width, depth, radius) in shapes {
    apex = bends[index].apex + point(F64(width), F64(depth) * turning(index))
    bends.push(Bend { apex, radius: if index == shapes.size - 1 { 0.0 } else { F64(radius) } })
  }

  line = Course { bends }.line()
  expect (line.spot(0.0).at - bends[0].apex).length() < 1e-6
  expect (line.spot(line.length()).at - bends[shapes.size].apex).length() < 1e-6
  for index in 1..shapes.size {
    expect (line.spot(line.distance_to_bend(index)).at - bends[index].apex).length() < 1e-6
  }

  for index in 1..line.reaches.size {
    (reach, next) = (line.reaches[index - 1], line.reaches[index])
    end = reach.spot(reach.length)
    expect reach.length >= 0.0
    expect (end.at - next.start.at).length() < 1e-6 and end.angle.is_near(next.start.angle, 1e-6)
  }
}
