// Lays out a river's frames as an animation sheet.
import ./acts { Act }
import ./drawing { Extent, Panel, Picture }
import ./figure { cell }
import ./river { River }
import ./sprite

const columns = 8

// Each act fills whole rows, so the next starts a row of its own.
claim every act: Act { act.frames > 0 and act.frames % columns == 0 }

pub fn sheet(name: Str, seed: Int) -> Picture uses nothing {
  river = River.named(name, seed)
  var panels = List<Panel>()
  for index, frame in take Act.all.flat_map(act => sprite.frames(river, act)) {
    (left, top) = (index % columns * cell.width, index / columns * cell.height)
    panels.push(Panel { left, top, extent: cell, frames: [frame] })
  }

  extent = Extent { width: columns * cell.width, height: panels.size / columns * cell.height }
  Picture { title: name, extent, panels }
}

test "a sheet has each act's frames in reading order, and is the same every time" {
  picture = sheet("Ama", 0)
  expect picture == sheet("Ama", 0)
  expect picture.extent == Extent { width: 3072, height: 3168 }
  expect (picture.panels[9].left, picture.panels[9].top) == (384, 288)
  expect picture.panels[9].frames[0] == sprite.frames(River.named("Ama", 0), :wait)[9]
}
