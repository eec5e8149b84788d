// Moving pictures that are put together from the sprites.
import ./acts { Act }
import ./drawing { Extent, Panel, Picture }
import ./dyes { cotton }
import ./figure { cell }
import ./river { River }
import ./sea
import ./sprite

const story_acts: [Act; 5] = [:wait, :shuffle, :nod, :shuffle, :enter]

// Plays one act in a loop, or the whole story if there's none.
pub fn play(name: Str, seed: Int, act: Act?) -> Picture uses nothing {
  river = River.named(name, seed)
  frames = match act {
    some(only) => sprite.frames(river, only)
    none => story_acts.flat_map(next => sprite.frames(river, next))
  }

  Picture { title: name, extent: cell, panels: [Panel { extent: cell, frames }] }
}

const most_per_lane = 4
const shore_width = 216

// The first name is nearest the sea. A long queue forms several lanes, which fill from the top.
pub fn queue(names: [Text], seed: Int) -> Picture uses nothing {
  require names.size > 0

  per_lane = names.size.ceil_div(names.size.ceil_div(most_per_lane))
  (land_width, height) = (per_lane * cell.width, names.size.ceil_div(per_lane) * cell.height)
  var panels = List<Panel>()
  for place, name in names {
    // Neighbors are at different points in their waiting.
    waiting = sprite.frames(River.named(name, seed), :wait)
    start = (20 + 11 * place) % waiting.size
    panels.push(Panel {
      left: land_width - (place % per_lane + 1) * cell.width,
      top: place / per_lane * cell.height,
      extent: cell,
      frames: waiting[start..] + waiting[..start],
    })
  }

  shore = Extent { width: shore_width, height }
  water = sea.shore(sea.family(names, seed), shore, 1.0, _ => true)
  panels.push(Panel { left: land_width, extent: shore, frames: [water] })
  extent = Extent { width: land_width + shore_width, height }
  Picture { title: names.join(", "), extent, backdrop: cotton, panels }
}

test "play shows the frames of the sheet" {
  expect play("Ama", 2, :nod).panels[0].frames == sprite.frames(River.named("Ama", 2), :nod)
  expect play("Ama", 2, none).panels[0].frames.size == 104
}

test "a queue fills its lanes evenly, from the sea backward" {
  picture = queue(["a", "b", "c", "d", "e"], 0)
  expect picture.extent == Extent { width: 1368, height: 576 }
  expect picture.panels.map(panel => (panel.left, panel.top))
    == [(768, 0), (384, 0), (0, 0), (768, 288), (384, 288), (1152, 0)]
}

test "a river is the same whoever else is in the queue" {
  alone = queue(["Ama"], 5).panels[0].frames
  in_company = queue(["Kofi", "Ama", "Esi"], 5).panels[1].frames
  expect in_company == alone[11..] + alone[..11]
}
