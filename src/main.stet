// The command line. Only this module uses ports.
import cli
import io
import system
import unicode
import ./acts { Act }
import ./drawing { Picture }
import ./naming { Name, Names }
import ./ppm
import ./procession
import ./scenes
import ./sea
import ./seating { Side, TileSize, longest_side, shortest_side }
import ./sheet
import ./svg
import ./timetable { Timetable, most_guests }

// At four bytes each, this many still fit in a file's name.
const most_chars_in_file_name = 50

// Turns names into patient, cloth-patterned rivers.
data Options {
  seed: Int = 0,    // another seed gives every name another river
  format: Format?,  // how to write pictures, svg by default
  // save here instead of printing; a file's ending chooses the format
  out: cli.File?,
  command: Command,
} where command is not :all(_) or out is not none, "all needs a folder, as in --out family"

type Command =
  | all(names: Names)  // save each sheet, the sea and the queue in the folder --out
  | sheet(name: Name)  // draw a river's animation sheet
  | sea(names: Names, Sea)  // draw the sea tile that these names share
  | queue(names: Names)  // draw them all waiting by the sea, which moves in SVG
  | play(name: Name, Play)  // animate one river, in SVG
  | procession(names: Names, Procession)  // show them going into the sea one by one, in SVG

data Sea {
  size: cli.AnyText?,  // width and height in pixels, 256 to 4096, 512x512 by default
}

Sea is cli.Cli { size as "--size WxH" }

data Play {
  act: Act?,  // loop this act, instead of the whole story
}

Play is cli.Cli { act as "--act" }

data Procession {
  ahead: List<Name>,  // nod this name ahead once it's in second place
  frame: Text?,       // draw just this frame, counting from 0
  timetable: Bool,    // print each step's first frame, instead of a picture
}

Procession is cli.Cli { ahead as "--ahead NAME", frame as "--frame N" }

type Format = svg | ppm

Options is cli.Cli {
  seed as "-s --seed N", format as "-f --format", out as "-o --out PATH", command as "COMMAND"
}

// Fails if --out names a format that pictures don't come in, or that --format contradicts.
fn choose_format(options: Options) -> Format {
  asked = options.format else :svg
  if options.command is :all(_) { return asked }  // Its --out is a folder.

  file = (options.out else return asked).text().lower_ascii()
  if [".png", ".jpg", ".jpeg", ".gif"].any(ending => file.ends_with(ending)) {
    fail cli.invalid(
      "rivers",
      "pictures are svg or ppm, so --out can't end in .png, .jpg, .jpeg or .gif",
    )
  }

  named = Format.all.first_where(format => file.ends_with(".{format.name}")) else return asked
  if options.format is not none and asked != named {
    fail cli.invalid("rivers", "--format is {asked.name}, but --out ends in .{named.name}")
  }

  named
}

fn encode(picture: Picture, format: Format) -> List<u8> {
  match format {
    :svg => svg.encode(picture).into_bytes()
    :ppm => ppm.encode(picture)
  }
}

fn is_combining_mark(char: Char) -> Bool {
  unicode.category(char) is :nonspacing_mark | :spacing_mark | :enclosing_mark
}

// Names can hold anything, so a file gets its river's place in the queue and the name's letters and
// digits, with the accents and vowel signs that sit on them.
fn sheet_file_stem(place: Size, name: Str) -> Text {
  var stem = "{place + 1}-", is_kept = false
  for char in naming.key(name).char_list().first_items(most_chars_in_file_name) {
    // A mark goes the same way as the character before it.
    if not is_combining_mark(char) { is_kept = unicode.is_letter(char) or unicode.is_digit(char) }
    stem.push_char(if is_kept { char } else { '_' })
  }

  stem
}

fn looks_like_sheet(file: Str, format: Format) -> Bool {
  (place, some(rest)) = file.cut('-') else return false
  not place.is_empty()
    and place.bytes.all(byte => byte.is_digit())
    and rest.ends_with(".{format.name}")
}

// Returns the files in a listing that could pass for the sheets that were just saved.
fn leftovers(listed: [Text], sheets: [Text], format: Format) -> List<Text> {
  (present, saved) = (Set.of(listed), Set.of(sheets))

  // Some disks list a file in another case, or with its accents apart, than it was saved with.
  respelled =
    Set.of(sheets.filter(file => not present.has(file)).map(file => unicode.name_key(file)))
  listed.filter(file => {
    looks_like_sheet(file, format)
      and not saved.has(file)
      and not respelled.has(unicode.name_key(file))
  })
}

fn report_leftovers(folder: Path, sheets: [Text], format: Format) {
  claim succeeds

  listed = io.list_names(folder) catch e {
    Log.line("rivers: can't list the folder to look for leftovers: {e}")
    return
  }

  for file in leftovers(listed, sheets, format) {
    path: Path = "{folder}/{file}"
    Log.line("rivers: {quoted_line(path.display())} isn't from this run")
  }
}

fn save_all(folder: Path, names: Names, seed: Int, format: Format) {
  // It only succeeds once it has saved a sheet for each name, the sea and the queue.
  claim if succeeds {
    io.save.calls.size == names.size + 2 and not io.save failed _
  }

  // It has no way to remove or rename a file, or to change one but by those saves.
  claim never uses files except [io.make_folders, io.save, io.list_names]

  io.make_folders(folder)
  var sheets = List<Text>()
  for place, name in names {
    file = "{sheet_file_stem(place, name)}.{format.name}"
    io.save("{folder}/{file}", encode(sheet.sheet(name, seed), format))
    sheets.push(file)
  }

  io.save("{folder}/sea.{format.name}", encode(sea.tile(names, seed), format))
  io.save("{folder}/queue.{format.name}", encode(scenes.queue(names, seed), format))
  report_leftovers(folder, sheets, format)
}

fn parse_size(text: Str) -> TileSize? {
  (width, some(height)) = text.cut('x') else return none
  TileSize {
    width: try Side.of(try width.parse_digits(10)),
    height: try Side.of(try height.parse_digits(10)),
  }
}

// --size is read here, so that any wrong value is told the limits, even one that starts with a
// dash.
fn choose_size(asked: cli.AnyText?) -> TileSize {
  text = (asked else return TileSize {}).text()
  parse_size(text) else fail cli.invalid(
    "rivers",
    "--size has to be WxH, as in 1024x512, with each from {shortest_side} to {longest_side}",
  )
}

fn plan_procession(names: Names, ahead: [Name]) -> Timetable {
  Timetable(names, ahead) catch refusal {
    fail cli.invalid("rivers", match refusal {
      :too_many => "a procession has at most {most_guests} different names"
      :not_in_queue(name) => "--ahead {name} isn't in the queue"
      :already_first(name) => "--ahead {name} is already first in the queue"
    })
  }
}

// --frame is read here, so that even a number too large for an Int is told the last frame.
fn choose_frame(asked: Text?, last: Size, format: Format) -> Size? {
  // A PPM is only the first frame, so the rest aren't drawn.
  text = asked else return if format is :ppm { 0 } else { none }
  if text.to_int() is some(frame) and 0 <= frame <= last { return frame }
  fail cli.invalid("rivers", "--frame has to be a number from 0 to {last}")
}

// Whether someone who reads this lowercase file name would be surprised to find `format` in it.
spec fn misleads(file: Str, format: Format) -> Bool {
  file.ends_with(if format is :ppm { ".svg" } else { ".ppm" })
    or file.ends_with(".png")
    or file.ends_with(".jpg")
    or file.ends_with(".jpeg")
    or file.ends_with(".gif")
}

fn run(options: Options) {
  // A single picture is never encoded in a format that its file's ending contradicts.
  claim before encode(_, format) {
    if options.command is not :all(_) and options.out is some(file) {
      not misleads(file.text().lower_ascii(), format)
    }
  }

  // A sea is only encoded at the size that --size gives, or at 512 by 512 without one.
  claim before encode(picture, _) {
    if options.command is :sea(_, asked) {
      match asked.size {
        some(text) => parse_size(text.text()) is some(size)
          and picture.extent.width == size.width
          and picture.extent.height == size.height
        none => picture.extent.width == 512 and picture.extent.height == 512
      }
    }
  }

  (seed, out, format) = (options.seed, options.out?.path(), choose_format(options))
  picture = match options.command {
    :all(names) => {
      save_all(out else panic("Options requires a folder"), names, seed, format)
      return
    }
    :sheet(name) => sheet.sheet(name, seed)
    :sea(names, asked) => sea.tile(names, seed, choose_size(asked.size))
    :queue(names) => scenes.queue(names, seed)
    :play(name, play) => scenes.play(name, seed, play.act)
    :procession(names, asked) => {
      plan = plan_procession(names, asked.ahead)
      if asked.timetable {
        if asked.frame is not none or options.format is not none or out is not none {
          fail cli.invalid("rivers", "--timetable can't go with --frame, --format or --out")
        }

        // A name that isn't UTF-8 is printed as it was given too.
        io.write_stdout(system.raw_name_bytes(plan.text()))
        return
      }

      procession.picture(plan, seed, choose_frame(asked.frame, plan.last_frame(), format))
    }
  }

  io.save_or_print(out, add => add(encode(picture, format)))
}

fn main() -> u8 {
  options = cli.read<Options>("rivers") catch e { return cli.report(e) }
  run(options) catch e {
    return match e {
      cli.Error(refusal) => cli.report(refusal)
      io.Error(failure) => io.report(1, "rivers: {failure}")
    }
  }

  0
}
