// The formats that a picture can be written in.
import ./drawing { Picture }
import ./ppm
import ./svg

pub type Format = svg | ppm

pub fn encode(picture: Picture, format: Format) -> List<u8> {
  match format {
    :svg => svg.encode(picture).into_bytes()
    :ppm => ppm.encode(picture)
  }
}
