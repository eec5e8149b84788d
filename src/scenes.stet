// Moving pictures that are put together from the sprites.
import ./acts { Act }
import ./drawing { Extent, Panel, Picture }
import ./dyes { cotton }
import ./figure { cell }
import ./river { River, family }
import ./shore
import ./sprite

const story_acts: [Act; 5] = [:wait, :shuffle, :nod, :shuffle, :enter]

// Plays one act in a loop, or the whole story if there's none.
pub fn play(name: Str, seed: Int, act: Act?) -> Picture uses nothing {
  river = River.named(name, seed)
  frames = match act {
    some(only) => sprite.frames(river, only)
    none => story_acts.flat_map(next => sprite.frames(river, next))
  }

  Picture { title: name, extent: cell, panels: [Panel { extent: cell, frames }] }
}

const most_per_lane = 4
const shore_width = 216

fn lanes_for(rivers: Size) -> Size { rivers.ceil_div(most_per_lane) }

// The strip of sea that runs past the end of every lane.
fn sea_panel(names: [Text], seed: Int, left: Size) -> Panel {
  require names.size > 0

  extent = Extent { width: shore_width, height: lanes_for(names.size) * cell.height }
  Panel { left, extent, frames: [shore.draw(family(names, seed), extent, 1.0, _ => true)] }
}

// The first name is nearest the sea. A long queue forms several lanes, which fill from the top.
pub fn queue(names: [Text], seed: Int) -> Picture uses nothing {
  require names.size > 0

  lanes = lanes_for(names.size)
  per_lane = names.size.ceil_div(lanes)
  (land_width, height) = (per_lane * cell.width, lanes * cell.height)
  var panels = List<Panel>()
  for place, name in names {
    // Neighbors are at different points in their waiting.
    waiting = sprite.frames(River.named(name, seed), :wait)
    start = (20 + 11 * place) % waiting.size
    panels.push(Panel {
      left: land_width - (place % per_lane + 1) * cell.width,
      top: place / per_lane * cell.height,
      extent: cell,
      frames: waiting[start..] + waiting[..start],
    })
  }

  panels.push(sea_panel(names, seed, land_width))
  extent = Extent { width: land_width + shore_width, height }
  Picture { title: names.join(", "), extent, backdrop: cotton, panels }
}
