// The command line: its options, which picture each command makes, and where that goes.
import cli
import io
import system
import ./acts { Act }
import ./folder { save_all }
import ./format { Format, encode }
import ./naming { Name, Names }
import ./procession
import ./scenes
import ./sea
import ./seating { Side, TileSize, longest_side, shortest_side }
import ./sheet
import ./timetable { Timetable, most_guests }

// Turns names into patient, cloth-patterned rivers.
data Options {
  seed: Int = 0,    // another seed gives every name another river
  format: Format?,  // how to write pictures, svg by default
  // save here instead of printing; a file's ending chooses the format
  out: cli.File?,
  command: Command,
} where command is not :all(_) or out is not none, "all needs a folder, as in --out family"

type Command =
  | all(names: Names)  // save each sheet, the sea and the queue in the folder --out
  | sheet(name: Name)  // draw a river's animation sheet
  | sea(names: Names, Sea)  // draw the sea tile that these names share
  | queue(names: Names)  // draw them all waiting by the sea, which moves in SVG
  | play(name: Name, Play)  // animate one river, in SVG
  | procession(names: Names, Procession)  // show them going into the sea one by one, in SVG

data Sea {
  size: cli.AnyText?,  // width and height in pixels, 256 to 4096, 512x512 by default
}

Sea is cli.Cli { size as "--size WxH" }

data Play {
  act: Act?,  // loop this act, instead of the whole story
}

Play is cli.Cli { act as "--act" }

data Procession {
  ahead: List<Name>,  // nod this name ahead once it's in second place
  frame: Text?,       // draw just this frame, counting from 0
  timetable: Bool,    // print each step's first frame, instead of a picture
}

Procession is cli.Cli { ahead as "--ahead NAME", frame as "--frame N" }

Options is cli.Cli {
  seed as "-s --seed N", format as "-f --format", out as "-o --out PATH", command as "COMMAND"
}

// Fails if --out names a format that pictures don't come in, or that --format contradicts.
fn choose_format(options: Options) -> Format {
  asked = options.format else :svg
  if options.command is :all(_) { return asked }  // Its --out is a folder.

  file = (options.out else return asked).text().lower_ascii()
  if [".png", ".jpg", ".jpeg", ".gif"].any(ending => file.ends_with(ending)) {
    fail cli.invalid(
      "rivers",
      "pictures are svg or ppm, so --out can't end in .png, .jpg, .jpeg or .gif",
    )
  }

  named = Format.all.first_where(format => file.ends_with(".{format.name}")) else return asked
  if options.format is not none and asked != named {
    fail cli.invalid("rivers", "--format is {asked.name}, but --out ends in .{named.name}")
  }

  named
}

fn parse_size(text: Str) -> TileSize? {
  (width, some(height)) = text.cut('x') else return none
  TileSize {
    width: try Side.of(try width.parse_digits(10)),
    height: try Side.of(try height.parse_digits(10)),
  }
}

// --size is read here, so that any wrong value is told the limits, even one that starts with a
// dash.
fn choose_size(asked: cli.AnyText?) -> TileSize {
  text = (asked else return TileSize {}).text()
  parse_size(text) else fail cli.invalid(
    "rivers",
    "--size has to be WxH, as in 1024x512, with each from {shortest_side} to {longest_side}",
  )
}

fn plan_procession(names: Names, ahead: [Name]) -> Timetable {
  Timetable(names, ahead) catch refusal {
    fail cli.invalid("rivers", match refusal {
      :too_many => "a procession has at most {most_guests} different names"
      :not_in_queue(name) => "--ahead {name} isn't in the queue"
      :already_first(name) => "--ahead {name} is already first in the queue"
    })
  }
}

// --frame is read here, so that even a number too large for an Int is told the last frame.
fn choose_frame(asked: Text?, last: Size, format: Format) -> Size? {
  // A PPM is only the first frame, so the rest aren't drawn.
  text = asked else return if format is :ppm { 0 } else { none }
  if text.to_int() is some(frame) and 0 <= frame <= last { return frame }
  fail cli.invalid("rivers", "--frame has to be a number from 0 to {last}")
}

// Whether someone who reads this lowercase file name would be surprised to find `format` in it.
spec fn misleads(file: Str, format: Format) -> Bool {
  file.ends_with(if format is :ppm { ".svg" } else { ".ppm" })
    or file.ends_with(".png")
    or file.ends_with(".jpg")
    or file.ends_with(".jpeg")
    or file.ends_with(".gif")
}

fn run(options: Options) {
  // A single picture is never encoded in a format that its file's ending contradicts.
  claim before encode(_, format) {
    if options.command is not :all(_) and options.out is some(file) {
      not misleads(file.text().lower_ascii(), format)
    }
  }

  // A sea is only encoded at the size that --size gives, or at 512 by 512 without one.
  claim before encode(picture, _) {
    if options.command is :sea(_, asked) {
      match asked.size {
        some(text) => parse_size(text.text()) is some(size)
          and picture.extent.width == size.width
          and picture.extent.height == size.height
        none => picture.extent.width == 512 and picture.extent.height == 512
      }
    }
  }

  (seed, out, format) = (options.seed, options.out?.path(), choose_format(options))
  picture = match options.command {
    :all(names) => {
      save_all(out else panic("Options requires a folder"), names, seed, format)
      return
    }
    :sheet(name) => sheet.sheet(name, seed)
    :sea(names, asked) => sea.tile(names, seed, choose_size(asked.size))
    :queue(names) => scenes.queue(names, seed)
    :play(name, play) => scenes.play(name, seed, play.act)
    :procession(names, asked) => {
      plan = plan_procession(names, asked.ahead)
      if asked.timetable {
        if asked.frame is not none or options.format is not none or out is not none {
          fail cli.invalid("rivers", "--timetable can't go with --frame, --format or --out")
        }

        // A name that isn't UTF-8 is printed as it was given too.
        io.write_stdout(system.raw_name_bytes(plan.text()))
        return
      }

      procession.picture(plan, seed, choose_frame(asked.frame, plan.last_frame(), format))
    }
  }

  io.save_or_print(out, add => add(encode(picture, format)))
}

fn main() -> u8 {
  options = cli.read<Options>("rivers") catch e { return cli.report(e) }
  run(options) catch e {
    return match e {
      cli.Error(refusal) => cli.report(refusal)
      io.Error(failure) => io.report(1, "rivers: {failure}")
    }
  }

  0
}
