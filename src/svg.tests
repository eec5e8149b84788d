import ./drawing { Offset, Track, color }
import ./geometry { polygon }

fn picture_of(title: Str, take frames: List<Drawing>) -> Picture {
  extent = Extent { width: 4, height: 3 }
  Picture { title, extent, panels: [Panel { extent, frames }] }
}

expect path_data(polygon([(1.0, 2.0), (1.5, 1.0), (0.0, 1.0)])) == "m10 20 5-10-15 0"

test "rounding errors don't add up along a path" {
  expect path_data(polygon([(0.0, 0.0), (0.04, 0.0), (0.08, 0.0), (0.12, 0.0)]))
    == "m0 0 0 0 1 0 0 0"
}

test "fills and lines are written in order, inside their panel" {
  var still = Drawing {}
  still.fill(polygon([(0.0, 0.0), (2.0, 0.0), (0.0, 2.0)]), color(0xff0001))
  still.line(polygon([(1.0, 1.0), (3.0, 1.0)]), color(0x000080).faded(0.5), 1.5)
  expect encode(picture_of("A", [still])).lines()[2]
    == "<svg x='0' y='0' width='4' height='3' viewBox='0 0 40 30'>"
      + "<path fill='#ff0001' d='m0 0 20 0-20 20'/>"
      + "<path stroke='#000080' stroke-opacity='0.5' stroke-width='15' d='m10 10 20 0'/></svg>"
}

test "a backdrop lies under the whole picture, and without one it's transparent" {
  bare = picture_of("A", [Drawing {}])
  lines = encode(bare).lines().map(line => { "{line}" })
  expect lines.all(line => not line.contains("<rect"))
  expect encode(Picture { ..bare, backdrop: color(0x010203) }).lines().join("\n")
    == (lines[..2] + ["<rect width='4' height='3' fill='#010203'/>"] + lines[2..]).join("\n")
}

test "frames take turns, and the first one shows in a viewer that doesn't animate" {
  text = encode(picture_of("A", [Drawing {}, Drawing {}]))
  expect text.contains("'inline'><animate attributeName='display' values='inline;none' dur='0.2s'")
  expect text.contains("'none'><animate attributeName='display' values='none;inline' dur='0.2s'")
}

// In any other order, the pattern would run backward or jump.
test "each frame shows in its own turn" {
  frames = List.filled_by(3, index => {
    var frame = Drawing {}
    frame.fill(polygon([(F64(index), 0.0)]), color(0x000000))
    frame
  })

  text = encode(picture_of("A", frames))
  for (turns, x) in [("inline;none;none", 0), ("none;inline;none", 10), ("none;none;inline", 20)] {
    timing = "values='{turns}' dur='0.3s' repeatCount='indefinite'/>"
    expect text.contains("{timing}<path fill='#000000' d='m{x} 0'/></g>")
  }
}

test "a title can't break the file" {
  expect encode(picture_of("<a> & \u{1}", [Drawing {}])).lines()[1]
    == "<title>&lt;a&gt; &amp; \u{fffd}</title>"
}

fn cutout_on(track: Track) -> Cutout {
  var speck = Drawing {}
  speck.fill(polygon([(1.0, 2.0)]), color(0x000000))
  Cutout { drawing: speck, track }
}

test "a cutout is written once, plays once and stays on its last frame" {
  (here, there) = (Offset { x: -1, y: 0 }, Offset { x: 2, y: 3 })
  expect cutout_element(cutout_on([none, here, here, none, there]))
    == "<g display='none' transform='translate(-10 0)'>"
      + "<animate attributeName='display' calcMode='discrete' values='none;inline;none;inline' "
      + "keyTimes='0;0.199999;0.599999;0.799999' dur='0.5s' fill='freeze'/>"
      + "<animateTransform attributeName='transform' type='translate' calcMode='discrete' "
      + "values='-10 0;20 30' keyTimes='0;0.799999' dur='0.5s' fill='freeze'/>"
      + "<path fill='#000000' d='m10 20'/></g>"
}

expect key_time(1, 1089) == "0.000917"

test "a cutout that never changes is a still, and is cut off at the picture's edge" {
  cutouts: List<Cutout> = [cutout_on([none]), cutout_on([Offset { x: 2, y: 3 }])]
  expect encode(Picture { title: "", extent: Extent { width: 4, height: 3 }, cutouts }).lines()[2]
    == "<clipPath id='edge-40-30'><rect width='40' height='30'/></clipPath>"
      + "<g transform='scale(0.1)' clip-path='url(#edge-40-30)'>"
      + "<g display='inline' transform='translate(20 30)'><path fill='#000000' d='m10 20'/></g></g>"
}
