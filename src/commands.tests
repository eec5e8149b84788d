// Shared by the tests that run the real main on a simulated machine.
import server/scenarios { read_file_bytes }
import ./format { Format }
import ./main

pub fn with_tool(scene: fn()) { scenarios.run(main.main, autostart: false, scene) }

// Tells a picture's format as a viewer would, by its first bytes.
pub fn format_of_file(path: Str) -> Format? {
  bytes = try read_file_bytes(path)
  if bytes.starts_with("<svg ") { return :svg }
  if bytes.starts_with("P6\n") { return :ppm }
  none
}

pub fn expect_whole_ppm(path: Str, width: Size, height: Size) {
  bytes = read_file_bytes(path) else []
  header = "P6\n{width} {height}\n255\n"
  expect bytes.starts_with(header) and bytes.size == header.size + width * height * 3
}
