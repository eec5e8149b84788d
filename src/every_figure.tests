// Shared by the tests that try every figure.
import ./figure { Depth, Figure, Girth, Lean }

pub fn every_figure() -> List<Figure> {
  Girth.all.flat_map(girth => {
    Depth.all.flat_map(depth => Lean.all.map(lean => Figure { girth, depth, lean }))
  })
}
