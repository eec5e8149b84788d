// Finds the rivers and lakes in a finished drawing, by their banks.
import ./drawing { Mark }

// Nothing but a ribbon's banks has this many points. They start at its tail, and turn at its head.
pub const fewest_bank_points = 150

// Returns the index of each mark that fills a ribbon with its ground, in the order they're drawn.
pub fn find_ribbons(marks: [Mark]) -> List<Size> {
  var found = List<Size>()
  for index, mark in marks {
    if mark.style is :fill and mark.points.size >= fewest_bank_points { found.push(index) }
  }

  found
}
