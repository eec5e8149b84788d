// The `procession` command: its options, what it refuses, and its choice of picture or timetable.
import cli
import io
import system
import ./drawing { Picture }
import ./format { Format }
import ./naming { Name, Names }
import ./procession
import ./timetable { Timetable, most_guests }

pub data Procession {
  ahead: List<Name>,  // nod this name ahead once it's in second place
  frame: Text?,       // draw just this frame, counting from 0
  timetable: Bool,    // print each step's first frame, instead of a picture
}

Procession is cli.Cli { ahead as "--ahead NAME", frame as "--frame N" }

fn plan_procession(names: Names, ahead: [Name]) -> Timetable {
  Timetable(names, ahead) catch refusal {
    fail cli.invalid("rivers", match refusal {
      :too_many => "a procession has at most {most_guests} different names"
      :not_in_queue(name) => "--ahead {name} isn't in the queue"
      :already_first(name) => "--ahead {name} is already first in the queue"
    })
  }
}

// --frame is read here, so that even a number too large for an Int is told the last frame.
fn choose_frame(asked: Text?, last: Size, format: Format) -> Size? {
  // A PPM is only the first frame, so the rest aren't drawn.
  text = asked else return if format is :ppm { 0 } else { none }
  if text.to_int() is some(frame) and 0 <= frame <= last { return frame }
  fail cli.invalid("rivers", "--frame has to be a number from 0 to {last}")
}

pub fn Procession.picture(self, names: Names, seed: Int, format: Format) -> Picture {
  plan = plan_procession(names, @ahead)
  procession.picture(plan, seed, choose_frame(@frame, plan.last_frame(), format))
}

// It's given --format and --out only to refuse them.
pub fn Procession.print_timetable(self, names: Names, format: Format?, out: Path?) {
  plan = plan_procession(names, @ahead)
  if @frame is not none or format is not none or out is not none {
    fail cli.invalid("rivers", "--timetable can't go with --frame, --format or --out")
  }

  // A name that isn't UTF-8 is printed as it was given too.
  io.write_stdout(system.raw_name_bytes(plan.text()))
}
