// The names and rivers that several modules are tested on.
import ./figure { Depth, Figure, Girth, Lean }
import ./river { River }

pub fn names_of(count: Size) -> List<Text> { List.filled_by(count, index => "Guest {index}") }

pub fn every_figure() -> List<Figure> {
  Girth.all.flat_map(girth => {
    Depth.all.flat_map(depth => Lean.all.map(lean => Figure { girth, depth, lean }))
  })
}

pub fn river_with(figure: Figure) -> River { River { ..River.named("Ama", 0), figure } }
