import ./drawing { Drawing, assemble }
import ./samples { names_of }
import ./sea_search { copies_in, counts_in, has_holes }
import ./timetable { Timetable }

fn rivers_of(names: [Text]) -> List<River> { names.map(name => River.named(name, 0)) }

fn sea_in(timetable: Timetable, frame: Size) -> Drawing {
  layers = waves(timetable.steps, rivers_of(timetable.names), 0, [frame])
  assemble(layers.shallow + layers.deep, 0)
}

test "in the last frame, nobody has more than twice as many whole waves as anyone else" {
  timetable = Timetable(names_of(each(1..=12)), [])
  counts = counts_in(sea_in(timetable, timetable.last_frame()), extent, timetable.names, 0)
  expect counts.sum() == 36
  expect counts.all(one => counts.all(other => one <= 2 * other))
}

test "a motif spreads while its river goes in, and at no other time" {
  timetable = Timetable(["Ama", "Kofi", "Esi"], ["Esi"])
  (name, enters_at) = each(("Ama", 32), ("Esi", 128), ("Kofi", 160))
  counts = List.filled_by(193, frame => {
    copies_in(sea_in(timetable, frame).marks, River.named(name, 0)).size
  })

  expect counts[..enters_at + 1].all(count => count == 0)
  expect counts[enters_at + 31..].all(count => count == 12)
  expect counts.is_sorted() and Set.of(counts).size > 4
}

test "the deep waves cover whatever has gone far enough in" {
  timetable = Timetable(["Ama"], [])
  deep = assemble(waves(timetable.steps, rivers_of(["Ama"]), 0, [each(0, 64)]).deep, 0)
  expect not has_holes(deep, extent, covers_from)
}
