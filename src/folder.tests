import file_details
import server/scenarios {
  CommandResult, main_host, read_file, read_file_bytes, run_command, write_file,
}
import ./commands { format_of_file, with_tool }

test "all saves every picture in its folder, whatever the names are" with scenarios {
  with_tool(() => {
    expect run_command("all sea ../sea -o family/tree -s 2") == CommandResult {}
    expect read_file_bytes("family/tree/1-sea.svg") == encode(sheet.sheet("sea", 2), :svg)
    expect read_file_bytes("family/tree/2-___sea.svg") == encode(sheet.sheet("../sea", 2), :svg)
    expect read_file_bytes("family/tree/sea.svg") == encode(sea.tile(["sea", "../sea"], 2), :svg)
    expect read_file_bytes("family/tree/queue.svg")
      == encode(scenes.queue(["sea", "../sea"], 2), :svg)
  })
}

test "all exits with 1 if any one of its pictures can't be saved" with scenarios {
  with_tool(() => {
    blocked = "family/{each("1-ama", "sea", "queue")}.svg"
    write_file("{blocked}/keep", "")
    expect run_command("all Ama -o family")
      == CommandResult { exit_code: 1, stderr: "rivers: \"{blocked}\": it's a folder\n" }
  })
}

expect sheet_file_stem(0, " Zoë O'Neil") == "1-zoë_o_neil"
expect sheet_file_stem(9, "𠮷".repeat(999)).size == 203
expect sheet_file_stem(0, "Adébáyọ̀") == "1-adébáyọ̀"

// Looks back past any marks, to see whether they sit on a letter or a digit.
fn is_spelling(chars: [Char], at: Size) -> Bool {
  labels = chars[..at + 1].map(char => { "{unicode.category(char).label}" })
  base = labels.last_where(label => not label.starts_with("M")) else return false
  base.starts_with("L") or base == "Nd"
}

fn expected_stem(name: Str) -> Text {
  chars = naming.key(name).char_list()
  kept =
    List.filled_by(min(chars.size, 50), at => if is_spelling(chars, at) { chars[at] } else { '_' })
  "1-{Text.from_chars(kept)}"
}

test "a file's name keeps letters, digits and the marks on them, in any script" {
  for code in 0..0x20000 {
    char = Char.of(u32(code)) else continue
    name = "{char}क{char}{char}-{char}"
    expect sheet_file_stem(0, name) == expected_stem(name)
  }
}

// Letters, a digit, each kind of mark, and things that a mark mustn't be kept after.
const stem_chars: List<Char> = "qप7\u{300}\u{93f}\u{20dd}_/. \u{200d}\u{200e}".char_list()

test "a mark is only kept after something that was kept" (picks: List<u8>) {
  name = Text.from_chars(picks.map(pick => stem_chars[pick % stem_chars.size]))
  expect sheet_file_stem(0, name) == expected_stem(name)
}

expect sheet_file_stem(0, "\u{300}\u{300}q_\u{300}7\u{20dd}\u{300}") == "1-__q__7\u{20dd}\u{300}"

// Combining marks count toward the 50 characters, and ignored ones don't.
expect sheet_file_stem(0, "q{"\u{200e}\u{300}".repeat(99)}") == "1-q{"\u{300}".repeat(49)}"

test "a sheet's file keeps its name's vowel signs" with scenarios {
  with_tool(() => {
    write_file("family/2-प्रिया.svg/keep.txt", "in the way\n")
    result = run_command("all Adébáyọ̀ प्रिया --out family")
    expect result
      == CommandResult { exit_code: 1, stderr: "rivers: \"family/2-प्रिया.svg\": it's a folder\n" }
    expect format_of_file("family/1-adébáyọ̀.svg") == :svg
  })
}

fn leftover_lines(files: [Text]) -> Text {
  files.map(file => { "rivers: \"family/{file}\" isn't from this run\n" }).join("")
}

test "all names the sheets that an earlier run left, and keeps them" with scenarios {
  with_tool(() => {
    for file in ["1-ama.svg", "2-kofi.svg", "sea.svg", "queue.svg", "notes.txt"] {
      write_file("family/{file}", "from before\n")
    }

    expect run_command("all Kofi Ama --seed 7 --out family")
      == CommandResult { stderr: leftover_lines(["1-ama.svg", "2-kofi.svg"]) }
    for file in ["1-ama.svg", "2-kofi.svg", "notes.txt"] {
      expect read_file("family/{file}") == "from before\n"
    }
  })
}

test "a sheet in the other format is no leftover, and is kept too" with scenarios {
  with_tool(() => {
    files = ["family/2-kofi.ppm", "family/3-esi.svg"]
    for file in files { write_file(file, "from before\n") }
    expect run_command("all Ama --format ppm --out family")
      == CommandResult { stderr: leftover_lines(["2-kofi.ppm"]) }
    expect files.all(file => read_file(file) == "from before\n")
  })
}

test "after any two runs of all, each sheet is the second's or is named" with scenarios {
  with_tool(() => {
    expect run_command("all Ama Zoë -o family") == CommandResult {}
    second = each("Ama Zoë -s 7", "Zoë Ama", "Ama", "Ama Esi")
    expect run_command("all {second} -o fresh") == CommandResult {}
    result = run_command("all {second} -o family")
    stale = io.list_names("family").filter(file => {
      read_file_bytes("family/{file}") != read_file_bytes("fresh/{file}")
    })

    expect result == CommandResult { stderr: leftover_lines(stale) }
  })
}

// How a file's name may start, and whether a leftover's does.
const file_starts: List<(Text, Bool)> = [
  ("1-", true),
  ("1-Ama", true),
  ("01-ama", true),
  ("2-ama", true),
  ("0--", true),
  ("3-a-b.txt", true),
  ("{"9".repeat(200)}-प्रिया", true),
  ("", false),
  ("1", false),
  ("-ama", false),
  ("-1-ama", false),
  ("+1-ama", false),
  (" 1-ama", false),
  (".1-ama", false),
  ("1a-ama", false),
  ("1_ama", false),
  ("1\u{2013}ama", false),
  ("\u{661}-ama", false),
  ("old/1-ama", false),
]

test "a leftover has digits, a dash and this run's ending, and is never changed" with scenarios {
  with_tool(() => {
    format = each(Format.all)
    var planted = List<Text>(), leftovers = List<Text>()
    for (start, is_numbered) in file_starts {
      for ending in [".svg", ".ppm", ".SVG", ".svg.bak", "_svg", "_ppm"] {
        planted.push(start + ending)
        if is_numbered and ending == ".{format.name}" { leftovers.push(start + ending) }
      }
    }

    for file in planted { write_file("family/{file}", "kept") }
    expect run_command("all Ama -f {format.name} -o family")
      == CommandResult { stderr: leftover_lines(leftovers.sorted()) }
    expect planted.all(file => read_file("family/{file}") == "kept")
  })
}

test "a folder or a link is a leftover too, and each takes one line" with scenarios {
  with_tool(() => {
    write_file("family/2-folder.svg/3-inside.svg", "kept")
    file_details.make_symlink("1-ama.svg", "family/4-link.svg")
    file_details.make_symlink("gone", "family/5-broken.svg")
    write_file("family/6-a\nb.svg", "kept")
    leftovers: List<Text> = ["2-folder.svg", "4-link.svg", "5-broken.svg", "6-a\\x0ab.svg"]
    expect run_command("all Ama -o family") == CommandResult { stderr: leftover_lines(leftovers) }
  })
}

test "a sheet that was just saved isn't a leftover, however the disk spells it" with scenarios {
  with_tool(() => {
    main_host().edit_disk(disk => { disk.ignores_case = true })
    write_file("family/1-ZOE\u{308}.svg", "replaced")
    write_file("family/2-zoë.svg", "kept")
    expect run_command("all Zoë -o family")
      == CommandResult { stderr: leftover_lines(["2-zoë.svg"]) }
    expect format_of_file("family/1-ZOE\u{308}.svg") == :svg
  })
}

test "all says so if it can't list its folder, and still succeeds" with scenarios {
  with_tool(() => {
    write_file("family/2-kofi.svg", "kept")
    file_details.chmod("family", 0o300)
    stderr = "rivers: can't list the folder to look for leftovers: \"family\": access is denied\n"
    expect run_command("all Ama -o family") == CommandResult { stderr }
    expect format_of_file("family/queue.svg") == :svg
  })
}

test "all names no leftover unless everything was saved" with scenarios {
  with_tool(() => {
    write_file("family/2-kofi.svg", "kept")
    write_file("family/queue.svg/keep", "")
    expect run_command("all Ama -o family")
      == CommandResult { exit_code: 1, stderr: "rivers: \"family/queue.svg\": it's a folder\n" }
  })
}
