import ./samples { names_of }
import ./sea_search { missing_from }

test "play shows the frames of the sheet" {
  expect play("Ama", 2, :nod).panels[0].frames == sprite.frames(River.named("Ama", 2), :nod)
  expect play("Ama", 2, none).panels[0].frames.size == 104
}

test "a story waits, shuffles, nods another ahead, shuffles up and enters the sea" {
  river = River.named("Ama", 2)
  expect play("Ama", 2, none).panels[0].frames
    == [Act.wait, :shuffle, :nod, :shuffle, :enter].flat_map(act => sprite.frames(river, act))
}

test "a queue fills its lanes evenly, from the sea backward" {
  picture = queue(["a", "b", "c", "d", "e"], 0)
  expect picture.extent == Extent { width: 1368, height: 576 }
  expect picture.panels.map(panel => (panel.left, panel.top))
    == [(768, 0), (384, 0), (0, 0), (768, 288), (384, 288), (1152, 0)]
}

fn overlap(one: Panel, other: Panel) -> Bool {
  one.left < other.left + other.extent.width
    and other.left < one.left + one.extent.width
    and one.top < other.top + other.extent.height
    and other.top < one.top + one.extent.height
}

test "nobody in a queue is hidden behind another, behind the sea or off the picture" {
  count = each(1..15)
  picture = queue(names_of(count), 0)
  expect picture.panels.size == count + 1
  for index, panel in picture.panels {
    expect panel.left + panel.extent.width <= picture.extent.width
    expect panel.top + panel.extent.height <= picture.extent.height
    expect not picture.panels[..index].any(earlier => overlap(earlier, panel))
  }
}

test "a river is the same whoever else is in the queue" {
  alone = queue(["Ama"], 5).panels[0].frames
  in_company = queue(["Kofi", "Ama", "Esi"], 5).panels[1].frames
  expect in_company == alone[11..] + alone[..11]
}

test "a queue's sea shows everyone who is waiting" {
  // That's more names than the shore's few rows could seat in a tile's pattern.
  names = "Ama Kofi Esi Yaw Abena Kwame Akua Kojo Efua Kwesi Adwoa Yaa Afia".words()
    .map(name => { "{name}" })

  picture = queue(names, 0)
  water = picture.panels[names.size]
  expect missing_from(water.frames[0], water.extent, names, 0) == []
  expect water.left + water.extent.width == picture.extent.width
  expect water.top == 0 and water.extent.height == picture.extent.height
}

test "a queue's sea shows everyone, however long the queue is" {
  count = each(List.filled_by(24, index => index + 1) + [37, 100])
  names = names_of(count)
  water = sea_panel(names, 5, 0)
  expect missing_from(water.frames[0], water.extent, names, 5) == []
}

test "a queue's sea is drawn from the queue's own seed" {
  water = queue(["Ama", "Kofi"], 5).panels[2]
  expect missing_from(water.frames[0], water.extent, ["Ama", "Kofi"], 5) == []
}

test "a river that has gone in leaves its motif in the sea" {
  (name, seed) = (each("Ama", "Kofi", "Esi", "Yaw"), 3)
  story = play(name, seed, none).panels[0]
  expect missing_from(story.frames[0], cell, [name], seed) == [name]
  expect missing_from(story.frames[story.frames.size - 1], cell, [name], seed) == []
}
