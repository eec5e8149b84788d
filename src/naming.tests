// The claims take the library's key and the list of invisible marks on trust, so the first of these
// test both. The rest check that each command keeps to them.
import server/scenarios { CommandResult, read_file_bytes, run_command, write_file }
import ./commands { with_tool }
import ./pasting { look_alikes, pasted_marks, retypings, typed_plainly, with_every_mark }
import ./sheet

// No character from here on has a case or is a space.
const first_untried_char = 0x20000

// Its capital is I, whose small letter is i. So IŞIK and Işık are two names.
const dotless_i = 'ı'

fn tried_chars() -> List<Char> {
  List.filled_by(first_untried_char, code => u32(code)).filter_map(code => Char.of(code))
}

test "case, accents and spaces at its ends don't make another name, in any script" {
  split = tried_chars().filter(char => {
    name = "a{char}b"
    retypings(name).any(retyped => key(retyped) != key(name))
  })

  expect split == [dotless_i]
}

test "pasted marks are ignored, look-alikes are plain, and every other character keeps its key" {
  var changed = List<Char>()
  for code in 0..=0x10ffff {
    char = Char.of(u32(code)) else continue
    name = "a{char}b"
    expect (key(name) == "ab") == pasted_marks.has(char)
    if key(name) != unicode.name_key(name) { changed.push(char) }
  }

  expect changed == (pasted_marks + look_alikes.map(pair => pair.0)).sorted()
  for (pasted, plain) in look_alikes { expect key("a{pasted}b") == "a{plain}b" }
}

// These affect their neighbors: spaces are trimmed, accents are reordered and combined, and so are
// the parts of a Korean syllable.
const touchy_chars: List<Char> =
  " \u{a0}eEßΣ\u{301}\u{323}\u{345}\u{1100}\u{1161}\u{200d}".char_list()

type Keystroke = any_char(Char) | touchy(u8) | mark(u8) | look_alike(u8)

test "wherever marks and look-alikes stand, a name has its plain spelling's library key" (
  keystrokes: List<Keystroke>,
) {
  var plain = "", pasted = ""
  for keystroke in keystrokes {
    char = match keystroke {
      :any_char(drawn) => drawn
      :touchy(index) => touchy_chars[index % touchy_chars.size]
      :mark(index) => pasted_marks[index % pasted_marks.size]
      :look_alike(index) => look_alikes[index % look_alikes.size].0
    }

    pasted.push_char(char)
    if not pasted_marks.has(char) { plain.push_char(typed_plainly(char)) }
  }

  expect key(plain) == unicode.name_key(plain)
  expect key(pasted) == key(plain)
}

test "names that are nearly alike have their own rivers" {
  (one, other) = each(
    ("René", "Rene"),
    ("Ẹ́bùn", "Ẹ̀bùn"),
    ("Anne-Marie", "Anne Marie"),
    ("Anne-Marie", "Anne\u{2011}Marie"),
    ("N'Dri", "N\u{2bc}Dri"),
    ("Nana Akua", "Nana \u{a0}Akua"),
    ("Ɛsi", "Esi"),
    ("IŞIK", "Işık"),
    ("Ama", "Amma"),
    ("{"Nana ".repeat(99)}Ama", "{"Nana ".repeat(99)}Esi"),
  )

  expect River.named(one, 0) != River.named(other, 0)
}

test "a name has one river, whichever apostrophe or space was typed" {
  (plain, pasted) = each(("N'Dri", "N\u{2019}Dri"), ("Nana Akua", "Nana\u{a0}Akua"))
  picture = sheet.sheet(pasted, 0)
  is_same = picture.panels == sheet.sheet(plain, 0).panels
  expect is_same and picture.title == pasted
}

test "a name of nothing but spaces is refused, whatever kind they are" with scenarios {
  with_tool(() => {
    expect run_command("sea Ama '{each("", "\t", "\u{a0}", "\u{3000} ")}'")
      == CommandResult { exit_code: 2, stderr: "rivers: NAMES: can't be blank (see --help)\n" }
  })
}

test "a name of nothing but invisible characters and spaces is refused" with scenarios {
  with_tool(() => {
    expect run_command("sea Kofi '{each("\u{200e}", "\u{202a} \u{202c}")}' --out sea.svg")
      == CommandResult { exit_code: 2, stderr: "rivers: NAMES: can't be blank (see --help)\n" }
    expect read_file_bytes("sea.svg") is none
  })
}

// Pictures are compared byte for byte, so this covers their titles too.
test "no command prints anything different for a name with invisible marks" with scenarios {
  with_tool(() => {
    command = each(
      "sheet",
      "sea Zoë",
      "queue Kofi",
      "play --act shuffle",
      "procession Kofi --frame 70",
      "procession Kofi Zoë --timetable --ahead",
    )
    name = each(" Zoe\u{308} ", " ")
    expect run_command("{command} '{with_every_mark(name)}'") == run_command("{command} '{name}'")
  })
}

test "all saves the same files for a name with invisible marks" with scenarios {
  with_tool(() => {
    expect run_command("all ' Zoe\u{308}' -o plain") == CommandResult {}
    expect run_command("all '{with_every_mark(" Zoe\u{308}")}' -o pasted") == CommandResult {}
    for file in ["1-zoë.svg", "sea.svg", "queue.svg"] {
      plain = read_file_bytes("plain/{file}")
      expect plain is not none and read_file_bytes("pasted/{file}") == plain
    }
  })
}

test "a pasted name's sheet has the plain name's file" with scenarios {
  with_tool(() => {
    write_file("family/1-ama.svg/keep.txt", "in the way\n")
    expect run_command("all '\u{feff} A\u{ad}ma\u{200e}' --out family")
      == CommandResult { exit_code: 1, stderr: "rivers: \"family/1-ama.svg\": it's a folder\n" }
  })
}

test "a look-alike in a name changes nothing in any picture but its title" with scenarios {
  with_tool(() => {
    command = each("sheet", "sea Nab", "queue Nab", "play --act shuffle", "procession --frame 64")
    pasted = "N{look_alikes.map(pair => { "{pair.0}" }).join("a")}b"
    plain = "N{look_alikes.map(pair => { "{pair.1}" }).join("a")}b"
    in_title = plain.replace("'", "&#39;")
    expected = run_command("{command} \"{plain}\"").stdout.replace(in_title, pasted)
    is_same = run_command("{command} \"{pasted}\"").stdout == expected
    expect expected.starts_with("<svg ") and is_same
  })
}

test "a procession knows a name by any apostrophe or space, and keeps its spelling" with scenarios {
  with_tool(() => {
    (words, stdout) = each(
      (
        "Ama \"N'Dri\" N\u{2019}Dri --ahead n\u{2018}dri",
        "0 everyone waits\n32 Ama nods N'Dri ahead\n64 N'Dri enters\n96 Ama enters\n128 the end\n",
      ),
      (
        "Ama 'Nana\u{a0}Akua' O\u{2019}Neil 'nana akua' --ahead 'Nana\u{202f}Akua'",
        "0 everyone waits\n32 Ama nods Nana\u{a0}Akua ahead\n64 Nana\u{a0}Akua enters\n"
          + "96 the queue moves up\n128 Ama enters\n160 the queue moves up\n"
          + "192 O\u{2019}Neil enters\n224 the end\n",
      ),
      (
        "\"N'Dri\" N\u{2bc}Dri 'Nana Akua' 'Nana \u{a0}Akua' 'Nana  Akua'",
        "0 everyone waits\n32 N'Dri enters\n64 the queue moves up\n96 N\u{2bc}Dri enters\n"
          + "128 the queue moves up\n160 Nana Akua enters\n192 the queue moves up\n"
          + "224 Nana \u{a0}Akua enters\n256 the end\n",
      ),
    )

    expect run_command("procession {words} --timetable") == CommandResult { stdout }
  })
}

test "the first name can't be nodded ahead by another apostrophe" with scenarios {
  with_tool(() => {
    message = "--ahead \"N\u{2019}Dri\" is already first in the queue"
    expect run_command("procession \"N'Dri\" Ama --ahead N\u{2019}Dri --timetable")
      == CommandResult { exit_code: 2, stderr: "rivers: {message} (see --help)\n" }
  })
}
