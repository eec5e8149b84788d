// The command line. Only this module uses ports.
import cli
import io
import unicode
import ./acts { Act }
import ./drawing { Picture }
import ./ppm
import ./scenes
import ./sea
import ./sheet
import ./svg

// Turns names into patient, cloth-patterned rivers.
data Options {
  seed: Int = 0,  // another seed gives every name another river
  format: Format = :svg,
  out: cli.File?,  // save here instead of printing
  command: Command,
}

type Command =
  | sheet(name: Name)       // draw a river's animation sheet
  | sea(names: Names)       // draw the sea tile that these names share
  | queue(names: Names)     // draw them all waiting by the sea, which moves in SVG
  | play(name: Name, Play)  // animate one river, in SVG

data Play {
  act: Act?,  // loop this act, instead of the whole story
}

Play is cli.Cli { act as "--act" }

type Format = svg | ppm
type Name = Text where not unicode.trim(it).is_empty(), "can't be blank"
type Names = List<Name> where it.size > 0

Options is cli.Cli {
  seed as "-s --seed N", format as "-f --format", out as "-o --out PATH", command as "COMMAND"
}

fn encode(picture: Picture, format: Format) -> List<u8> {
  match format {
    :svg => svg.encode(picture).into_bytes()
    :ppm => ppm.encode(picture)
  }
}

fn run(options: Options) {
  picture = match options.command {
    :sheet(name) => sheet.sheet(name, options.seed)
    :sea(names) => sea.tile(names, options.seed)
    :queue(names) => scenes.queue(names, options.seed)
    :play(name, play) => scenes.play(name, options.seed, play.act)
  }

  io.save_or_print(options.out?.path(), add => add(encode(picture, options.format)))
}

fn main() -> u8 {
  options = cli.read<Options>("rivers") catch e { return cli.report(e) }
  run(options) catch e { return io.report(1, "rivers: {e}") }

  0
}
