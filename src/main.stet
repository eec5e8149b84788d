// The command line: its options, which picture each command makes, and where that goes.
import cli
import io
import ./acts { Act }
import ./drawing { Picture }
import ./folder { save_all }
import ./format { Format, encode }
import ./naming { Name, Names }
import ./procession_command { Procession }
import ./scenes
import ./sea
import ./sheet
import ./tile_size { TileSize, longest_side, parse_size, shortest_side }

// Turns names into patient, cloth-patterned rivers.
data Options {
  seed: Int = 0,    // another seed gives every name another river
  format: Format?,  // how to write pictures, svg by default
  // save here instead of printing; a file's ending chooses the format
  out: cli.File?,
  command: Command,
} where command is not :all(_) or out is not none, "all needs a folder, as in --out family"

type Command =
  | all(names: Names)  // save each sheet, the sea and the queue in the folder --out
  | sheet(name: Name)  // draw a river's animation sheet
  | sea(names: Names, Sea)  // draw the sea tile that these names share
  | queue(names: Names)  // draw them all waiting by the sea, which moves in SVG
  | play(name: Name, Play)  // animate one river, in SVG
  | procession(names: Names, Procession)  // show them going into the sea one by one, in SVG

data Sea {
  size: cli.AnyText?,  // width and height in pixels, 256 to 4096, 512x512 by default
}

Sea is cli.Cli { size as "--size WxH" }

data Play {
  act: Act?,  // loop this act, instead of the whole story
}

Play is cli.Cli { act as "--act" }

Options is cli.Cli {
  seed as "-s --seed N", format as "-f --format", out as "-o --out PATH", command as "COMMAND"
}

// Fails if --out names a format that pictures don't come in, or that --format contradicts.
fn choose_format(options: Options) -> Format {
  asked = options.format else :svg
  if options.command is :all(_) { return asked }  // Its --out is a folder.

  file = (options.out else return asked).text().lower_ascii()
  if [".png", ".jpg", ".jpeg", ".gif"].any(ending => file.ends_with(ending)) {
    fail cli.invalid(
      "rivers",
      "pictures are svg or ppm, so --out can't end in .png, .jpg, .jpeg or .gif",
    )
  }

  named = Format.all.first_where(format => file.ends_with(".{format.name}")) else return asked
  if options.format is not none and asked != named {
    fail cli.invalid("rivers", "--format is {asked.name}, but --out ends in .{named.name}")
  }

  named
}

// --size is read here, so that any wrong value is told the limits, even one that starts with a
// dash.
fn choose_size(asked: cli.AnyText?) -> TileSize {
  text = (asked else return TileSize {}).text()
  parse_size(text) else fail cli.invalid(
    "rivers",
    "--size has to be WxH, as in 1024x512, with each from {shortest_side} to {longest_side}",
  )
}

fn write(picture: Picture, format: Format, out: Path?) {
  io.save_or_print(out, add => add(encode(picture, format)))
}

// Whether someone who reads this lowercase file name would be surprised to find `format` in it.
spec fn misleads(file: Str, format: Format) -> Bool {
  file.ends_with(if format is :ppm { ".svg" } else { ".ppm" })
    or file.ends_with(".png")
    or file.ends_with(".jpg")
    or file.ends_with(".jpeg")
    or file.ends_with(".gif")
}

fn run(options: Options) {
  // A single picture is never encoded in a format that its file's ending contradicts.
  claim before encode(_, format) {
    if options.command is not :all(_) and options.out is some(file) {
      not misleads(file.text().lower_ascii(), format)
    }
  }

  // A sea is only encoded at the size that --size gives, or at 512 by 512 without one.
  claim before encode(picture, _) {
    if options.command is :sea(_, asked) {
      match asked.size {
        some(text) => parse_size(text.text()) is some(size)
          and picture.extent.width == size.width
          and picture.extent.height == size.height
        none => picture.extent.width == 512 and picture.extent.height == 512
      }
    }
  }

  (seed, out, format) = (options.seed, options.out?.path(), choose_format(options))
  match options.command {
    :all(names) => save_all(out else panic("Options requires a folder"), names, seed, format)
    :sheet(name) => write(sheet.sheet(name, seed), format, out)
    :sea(names, asked) => write(sea.tile(names, seed, choose_size(asked.size)), format, out)
    :queue(names) => write(scenes.queue(names, seed), format, out)
    :play(name, asked) => write(scenes.play(name, seed, asked.act), format, out)
    :procession(names, asked) if asked.timetable =>
      asked.print_timetable(names, options.format, out)
    :procession(names, asked) => write(asked.picture(names, seed, format), format, out)
  }
}

fn main() -> u8 {
  options = cli.read<Options>("rivers") catch e { return cli.report(e) }
  run(options) catch e {
    return match e {
      cli.Error(refusal) => cli.report(refusal)
      io.Error(failure) => io.report(1, "rivers: {failure}")
    }
  }

  0
}
