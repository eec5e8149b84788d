// How large a sea tile may be, in pixels.

// A tile is this many pixels square, unless it's given a size.
pub const usual_side = 512

pub const shortest_side = 256
pub const longest_side = 4096

pub type Side = Int where shortest_side <= it <= longest_side
pub data TileSize { width: Side = usual_side, height: Side = usual_side }

// Reads a size such as 1024x512.
pub fn parse_size(text: Str) -> TileSize? {
  (width, some(height)) = text.cut('x') else return none
  TileSize {
    width: try Side.of(try width.parse_digits(10)),
    height: try Side.of(try height.parse_digits(10)),
  }
}

test "a size is read in digits, up to each limit" {
  for side in 0..5000 {
    allowed: Int? = if 256 <= side <= 4096 { side } else { none }
    expect parse_size("{side}x300").map(size => Int(size.width)) == allowed
    expect parse_size("300x{side}").map(size => Int(size.height)) == allowed
  }

  expect parse_size("0300x{"0".repeat(30)}400") == TileSize { width: 300, height: 400 }
}
