import ./river { family }
import ./samples { names_of }
import ./sea_search { has_holes }

test "no ground shows through a shore, past its first row of waves" {
  (extent, edge) = (Extent { width: each(216, 384), height: 288 }, each(1, 100, 175))
  water = draw(family(names_of(3), 0), extent, F64(edge), _ => true)
  expect has_holes(water, extent, edge)
  expect not has_holes(water, extent, edge + shore_wave_width / 2)
}
