// These tests run the real main on a simulated machine.
import file_details
import server/scenarios {
  CommandResult, main_host, read_file, read_file_bytes, run_command, write_file,
}
import ./commands { with_tool }
import ./naming

test "a picture is printed as SVG, or saved in the format that's asked for" with scenarios {
  with_tool(() => {
    expect run_command("sea Ama Kofi")
      == CommandResult { stdout: svg.encode(sea.tile(["Ama", "Kofi"], 0)) }
    expect run_command("sea Ama --seed -7 -f ppm -o sea.ppm") == CommandResult {}
    expect read_file_bytes("sea.ppm") == ppm.encode(sea.tile(["Ama"], -7))
  })
}

test "a file that ends in .ppm holds PPM" with scenarios {
  with_tool(() => {
    expect run_command("sea Ama Kofi --out sea.ppm") == CommandResult {}
    expect read_file_bytes("sea.ppm") == ppm.encode(sea.tile(["Ama", "Kofi"], 0))
  })
}

test "an ending that the picture wouldn't match is refused, and nothing is saved" with scenarios {
  with_tool(() => {
    only_two = "pictures are svg or ppm, so --out can't end in .png, .jpg, .jpeg or .gif"
    (command, file, message) = each(
      ("sea Ama --format svg", "sea.PPM", "--format is svg, but --out ends in .ppm"),
      ("queue Ama --format ppm", "queue.svg", "--format is ppm, but --out ends in .svg"),
      ("sheet Ama", "ama.png", only_two),
      ("play Ama --format ppm", "story.gif", only_two),
    )

    expect run_command("{command} --out {file}")
      == CommandResult { exit_code: 2, stderr: "rivers: {message} (see --help)\n" }
    expect read_file_bytes(file) is none
  })
}

// Tells a picture's format as a viewer would, by its first bytes.
fn format_of_file(path: Str) -> Format? {
  bytes = try read_file_bytes(path)
  if bytes.starts_with("<svg ") { return :svg }
  if bytes.starts_with("P6\n") { return :ppm }
  none
}

fn format_option(asked: Format?) -> Text { asked.map(format => "-f {format.name}") else "" }

test "a saved picture is in the format that its ending names, or it isn't saved" with scenarios {
  with_tool(() => {
    (file, named) = each(
      ("a.svg", Format.svg),
      ("a.ppm.SVG", :svg),
      ("a.png.sVg", :svg),
      ("a.ppm", :ppm),
      ("a.svg.PpM", :ppm),
      (".ppm", :ppm),
    )

    asked: Format? = each(none, :svg, :ppm)
    write_file(file, "kept")
    result = run_command("sea Ama {format_option(asked)} -o {file}")
    if asked is none or asked == named {
      expect result == CommandResult {} and format_of_file(file) == named
    } else {
      expect result.exit_code == 2 and read_file(file) == "kept"
      expect result.stderr.contains("svg") and result.stderr.contains("ppm")
    }
  })
}

test "no command saves a picture under another format's ending" with scenarios {
  with_tool(() => {
    command = each("sheet", "sea", "queue", "play", "procession")
    file = each("a.png", "a.jpg", "a.jpeg", "a.gif", "a.svg.PNG", "a.ppm.JpEg")
    write_file(file, "kept")
    result = run_command("{command} Ama {format_option(each(none, :svg, :ppm))} -o {file}")
    expect result.exit_code == 2 and result.stderr.contains("pictures are svg or ppm")
    expect read_file(file) == "kept"
  })
}

test "any other ending leaves the format to --format" with scenarios {
  with_tool(() => {
    file = each("ppm", "a_svg", "apng", "a.ppm.txt", "a.svgz", "a.ppm/b", "a.png/b")
    asked: Format? = each(none, :ppm)
    write_file(file, "replaced")
    expect run_command("sea Ama {format_option(asked)} -o {file}") == CommandResult {}
    expect format_of_file(file) == (asked else :svg)
  })
}

test "the ending of all's folder means nothing, and its files match their own" with scenarios {
  with_tool(() => {
    (folder, asked): (Str, Format?) = each(("family.png", none), ("a.ppm", none), ("a.svg", :ppm))
    expect run_command("all Ama {format_option(asked)} --out {folder}") == CommandResult {}
    format = asked else :svg
    for stem in ["1-ama", "sea", "queue"] {
      expect format_of_file("{folder}/{stem}.{format.name}") == format
    }
  })
}

test "the help says that the ending chooses the format" with scenarios {
  with_tool(() => {
    expect run_command(each("--help", "sea --help")).stdout.contains("chooses the format")
  })
}

test "a wrong command line exits with 2" with scenarios {
  with_tool(() => {
    result =
      run_command(each("", "all Ama", "sea", "sea ' '", "sea Ama -f png", "sea Ama --seed x"))
    expect result.exit_code == 2 and result.stdout == ""
  })
}

test "a picture that can't be saved exits with 1" with scenarios {
  with_tool(() => {
    (command, file) = each(("sea Ama -o", "no/sea.svg"), ("sheet Ama --out", "missing/ama.svg"))
    expect run_command("{command} {file}")
      == CommandResult { exit_code: 1, stderr: "rivers: \"{file}\": no such file or folder\n" }
  })
}

test "each command draws its own picture, from the seed that's given" with scenarios {
  with_tool(() => {
    expect run_command("sheet Ama -s 4").stdout == svg.encode(sheet.sheet("Ama", 4))
    expect run_command("queue Ama -s 4").stdout == svg.encode(scenes.queue(["Ama"], 4))
    expect run_command("play Ama --act nod -s 4").stdout == svg.encode(scenes.play("Ama", 4, :nod))
  })
}

test "one act is saved as an SVG that loops through its frames" with scenarios {
  with_tool(() => {
    expect run_command("play Ama --act nod --seed -3 --out nod.svg") == CommandResult {}
    saved = read_file("nod.svg") else ""
    expect saved == svg.encode(scenes.play("Ama", -3, :nod))
    expect saved.count("dur='2.4s' repeatCount='indefinite'") == 24
  })
}

fn expect_whole_ppm(path: Str, width: Size, height: Size) {
  bytes = read_file_bytes(path) else []
  header = "P6\n{width} {height}\n255\n"
  expect bytes.starts_with(header) and bytes.size == header.size + width * height * 3
}

test "a queue of five is saved in two lanes" with scenarios {
  with_tool(() => {
    expect run_command("queue Ama Kofi Esi Yaw Abena --out queue.ppm") == CommandResult {}
    expect_whole_ppm("queue.ppm", 1368, 576)
  })
}

expect sheet_file_stem(0, " Zoë O'Neil") == "1-zoë_o_neil"
expect sheet_file_stem(9, "𠮷".repeat(999)).size == 203
expect sheet_file_stem(0, "Adébáyọ̀") == "1-adébáyọ̀"

// Looks back past any marks, to see whether they sit on a letter or a digit.
fn is_spelling(chars: [Char], at: Size) -> Bool {
  labels = chars[..at + 1].map(char => { "{unicode.category(char).label}" })
  base = labels.last_where(label => not label.starts_with("M")) else return false
  base.starts_with("L") or base == "Nd"
}

fn expected_stem(name: Str) -> Text {
  chars = naming.key(name).char_list()
  kept =
    List.filled_by(min(chars.size, 50), at => if is_spelling(chars, at) { chars[at] } else { '_' })
  "1-{Text.from_chars(kept)}"
}

test "a file's name keeps letters, digits and the marks on them, in any script" {
  for code in 0..0x20000 {
    char = Char.of(u32(code)) else continue
    name = "{char}क{char}{char}-{char}"
    expect sheet_file_stem(0, name) == expected_stem(name)
  }
}

// Letters, a digit, each kind of mark, and things that a mark mustn't be kept after.
const stem_chars: List<Char> = "qप7\u{300}\u{93f}\u{20dd}_/. \u{200d}\u{200e}".char_list()

test "a mark is only kept after something that was kept" (picks: List<u8>) {
  name = Text.from_chars(picks.map(pick => stem_chars[pick % stem_chars.size]))
  expect sheet_file_stem(0, name) == expected_stem(name)
}

expect sheet_file_stem(0, "\u{300}\u{300}q_\u{300}7\u{20dd}\u{300}") == "1-__q__7\u{20dd}\u{300}"

// Combining marks count toward the 50 characters, and ignored ones don't.
expect sheet_file_stem(0, "q{"\u{200e}\u{300}".repeat(99)}") == "1-q{"\u{300}".repeat(49)}"

test "a sheet's file keeps its name's vowel signs" with scenarios {
  with_tool(() => {
    write_file("family/2-प्रिया.svg/keep.txt", "in the way\n")
    result = run_command("all Adébáyọ̀ प्रिया --out family")
    expect result
      == CommandResult { exit_code: 1, stderr: "rivers: \"family/2-प्रिया.svg\": it's a folder\n" }
    expect format_of_file("family/1-adébáyọ̀.svg") == :svg
  })
}

test "all saves every picture in its folder, whatever the names are" with scenarios {
  with_tool(() => {
    expect run_command("all sea ../sea -o family/tree -s 2") == CommandResult {}
    expect read_file_bytes("family/tree/1-sea.svg") == encode(sheet.sheet("sea", 2), :svg)
    expect read_file_bytes("family/tree/2-___sea.svg") == encode(sheet.sheet("../sea", 2), :svg)
    expect read_file_bytes("family/tree/sea.svg") == encode(sea.tile(["sea", "../sea"], 2), :svg)
    expect read_file_bytes("family/tree/queue.svg")
      == encode(scenes.queue(["sea", "../sea"], 2), :svg)
  })
}

test "all exits with 1 if any one of its pictures can't be saved" with scenarios {
  with_tool(() => {
    blocked = "family/{each("1-ama", "sea", "queue")}.svg"
    write_file("{blocked}/keep", "")
    expect run_command("all Ama -o family")
      == CommandResult { exit_code: 1, stderr: "rivers: \"{blocked}\": it's a folder\n" }
  })
}

fn leftover_lines(files: [Text]) -> Text {
  files.map(file => { "rivers: \"family/{file}\" isn't from this run\n" }).join("")
}

test "all names the sheets that an earlier run left, and keeps them" with scenarios {
  with_tool(() => {
    for file in ["1-ama.svg", "2-kofi.svg", "sea.svg", "queue.svg", "notes.txt"] {
      write_file("family/{file}", "from before\n")
    }

    expect run_command("all Kofi Ama --seed 7 --out family")
      == CommandResult { stderr: leftover_lines(["1-ama.svg", "2-kofi.svg"]) }
    for file in ["1-ama.svg", "2-kofi.svg", "notes.txt"] {
      expect read_file("family/{file}") == "from before\n"
    }
  })
}

test "a sheet in the other format is no leftover, and is kept too" with scenarios {
  with_tool(() => {
    files = ["family/2-kofi.ppm", "family/3-esi.svg"]
    for file in files { write_file(file, "from before\n") }
    expect run_command("all Ama --format ppm --out family")
      == CommandResult { stderr: leftover_lines(["2-kofi.ppm"]) }
    expect files.all(file => read_file(file) == "from before\n")
  })
}

test "after any two runs of all, each sheet is the second's or is named" with scenarios {
  with_tool(() => {
    expect run_command("all Ama Zoë -o family") == CommandResult {}
    second = each("Ama Zoë -s 7", "Zoë Ama", "Ama", "Ama Esi")
    expect run_command("all {second} -o fresh") == CommandResult {}
    result = run_command("all {second} -o family")
    stale = io.list_names("family").filter(file => {
      read_file_bytes("family/{file}") != read_file_bytes("fresh/{file}")
    })

    expect result == CommandResult { stderr: leftover_lines(stale) }
  })
}

// How a file's name may start, and whether a leftover's does.
const file_starts: List<(Text, Bool)> = [
  ("1-", true),
  ("1-Ama", true),
  ("01-ama", true),
  ("2-ama", true),
  ("0--", true),
  ("3-a-b.txt", true),
  ("{"9".repeat(200)}-प्रिया", true),
  ("", false),
  ("1", false),
  ("-ama", false),
  ("-1-ama", false),
  ("+1-ama", false),
  (" 1-ama", false),
  (".1-ama", false),
  ("1a-ama", false),
  ("1_ama", false),
  ("1\u{2013}ama", false),
  ("\u{661}-ama", false),
  ("old/1-ama", false),
]

test "a leftover has digits, a dash and this run's ending, and is never changed" with scenarios {
  with_tool(() => {
    format = each(Format.all)
    var planted = List<Text>(), leftovers = List<Text>()
    for (start, is_numbered) in file_starts {
      for ending in [".svg", ".ppm", ".SVG", ".svg.bak", "_svg", "_ppm"] {
        planted.push(start + ending)
        if is_numbered and ending == ".{format.name}" { leftovers.push(start + ending) }
      }
    }

    for file in planted { write_file("family/{file}", "kept") }
    expect run_command("all Ama -f {format.name} -o family")
      == CommandResult { stderr: leftover_lines(leftovers.sorted()) }
    expect planted.all(file => read_file("family/{file}") == "kept")
  })
}

test "a folder or a link is a leftover too, and each takes one line" with scenarios {
  with_tool(() => {
    write_file("family/2-folder.svg/3-inside.svg", "kept")
    file_details.make_symlink("1-ama.svg", "family/4-link.svg")
    file_details.make_symlink("gone", "family/5-broken.svg")
    write_file("family/6-a\nb.svg", "kept")
    leftovers: List<Text> = ["2-folder.svg", "4-link.svg", "5-broken.svg", "6-a\\x0ab.svg"]
    expect run_command("all Ama -o family") == CommandResult { stderr: leftover_lines(leftovers) }
  })
}

test "a sheet that was just saved isn't a leftover, however the disk spells it" with scenarios {
  with_tool(() => {
    main_host().edit_disk(disk => { disk.ignores_case = true })
    write_file("family/1-ZOE\u{308}.svg", "replaced")
    write_file("family/2-zoë.svg", "kept")
    expect run_command("all Zoë -o family")
      == CommandResult { stderr: leftover_lines(["2-zoë.svg"]) }
    expect format_of_file("family/1-ZOE\u{308}.svg") == :svg
  })
}

test "all says so if it can't list its folder, and still succeeds" with scenarios {
  with_tool(() => {
    write_file("family/2-kofi.svg", "kept")
    file_details.chmod("family", 0o300)
    stderr = "rivers: can't list the folder to look for leftovers: \"family\": access is denied\n"
    expect run_command("all Ama -o family") == CommandResult { stderr }
    expect format_of_file("family/queue.svg") == :svg
  })
}

test "all names no leftover unless everything was saved" with scenarios {
  with_tool(() => {
    write_file("family/2-kofi.svg", "kept")
    write_file("family/queue.svg/keep", "")
    expect run_command("all Ama -o family")
      == CommandResult { exit_code: 1, stderr: "rivers: \"family/queue.svg\": it's a folder\n" }
  })
}

test "a procession's timetable is printed instead of its picture" with scenarios {
  with_tool(() => {
    (words, stdout) = each(
      ("Ama", "0 everyone waits\n32 Ama enters\n64 the end\n"),
      (
        "Ama Kofi Esi --ahead Esi --seed 4",
        "0 everyone waits\n32 Ama enters\n64 the queue moves up\n96 Kofi nods Esi ahead\n"
          + "128 Esi enters\n160 Kofi enters\n192 the end\n",
      ),
      (
        "'\u{feff} Nana Akua ' Zoë 'NANA AKUA' Ko\u{ad}fi zoe\u{308} --ahead ' ZOE\u{308}' --ahead zoë",
        "0 everyone waits\n32 Nana Akua nods Zoë ahead\n64 Zoë enters\n96 the queue moves up\n"
          + "128 Nana Akua enters\n160 the queue moves up\n192 Kofi enters\n224 the end\n",
      ),
      (
        "'Nana\nAkua' 'Kofi\u{2028}Mensah\n' --ahead 'kofi\u{2028}mensah'",
        "0 everyone waits\n32 Nana Akua nods Kofi Mensah ahead\n64 Kofi Mensah enters\n"
          + "96 Nana Akua enters\n128 the end\n",
      ),
      (
        "IŞIK Işık Straße STRASSE --ahead strasse",
        "0 everyone waits\n32 IŞIK enters\n64 the queue moves up\n96 Işık nods Straße ahead\n"
          + "128 Straße enters\n160 Işık enters\n192 the end\n",
      ),
    )

    expect run_command("procession {words} --timetable") == CommandResult { stdout }
  })
}

test "a procession moves, unless it's one frame or a PPM" with scenarios {
  with_tool(() => {
    plan = Timetable(["Ama", "Kofi"], ["Kofi"]) catch _ { panic("it's refused") }
    command = "procession Ama Kofi --ahead Kofi -s 4"
    expect run_command(command).stdout == svg.encode(procession.picture(plan, 4, none))
    still = run_command("{command} --frame 50").stdout
    expect still == svg.encode(procession.picture(plan, 4, 50)) and not still.contains("<animate")
    expect run_command("{command} -f ppm -o first") == CommandResult {}
    expect read_file_bytes("first") == ppm.encode(procession.picture(plan, 4, 0))
  })
}

test "a procession's last frame can be saved" with scenarios {
  with_tool(() => {
    expect run_command("procession Ama Kofi Esi --ahead Esi --frame 192 --out card.ppm")
      == CommandResult {}
    plan = Timetable(["Ama", "Kofi", "Esi"], ["Esi"]) catch _ { panic("it's refused") }
    expect read_file_bytes("card.ppm") == ppm.encode(procession.picture(plan, 0, 192))
  })
}

test "a procession that's refused says why, and writes nothing" with scenarios {
  with_tool(() => {
    thirteen = "Ama Kofi Esi Yaw Abena Kwame Efua Kojo Akua Kwesi Adwoa Yaa Afia"
    no_frame = "--frame has to be a number from 0 to 192"
    alone = "--timetable can't go with --frame, --format or --out"
    (words, message): (Text, Text) = each(
      ("Ama Kofi Esi --frame 193 --out card.svg", no_frame),
      ("Ama Kofi Esi --frame -1 --out card.svg", no_frame),
      ("Ama Kofi Esi --frame 99999999999999999999", no_frame),
      ("Ama Kofi Ama --ahead Ama", "--ahead Ama is already first in the queue"),
      ("Ama Kofi --ahead Zoë --out card.svg", "--ahead \"Zoë\" isn't in the queue"),
      ("Ama Kofi --ahead Esi --out card.svg", "--ahead Esi isn't in the queue"),
      ("{thirteen} --timetable", "a procession has at most 12 different names"),
      ("{thirteen} --out card.svg", "a procession has at most 12 different names"),
      ("Ama --timetable --frame 0", alone),
      ("Ama Kofi --timetable --frame 0", alone),
      ("Ama --timetable --format svg", alone),
      ("Ama --timetable --out card.svg", alone),
    )

    expect run_command("procession {words}")
      == CommandResult { exit_code: 2, stderr: "rivers: {message} (see --help)\n" }
    expect read_file_bytes("card.svg") is none
  })
}

test "no other command takes a procession's options" with scenarios {
  with_tool(() => {
    command = each("all -o family", "sheet", "sea", "queue", "play")
    result = run_command("{command} Ama {each("--ahead Ama", "--frame 0", "--timetable")}")
    expect result.exit_code == 2 and result.stdout == ""
  })
}

test "a sea is saved at the size that's asked for, in either format" with scenarios {
  with_tool(() => {
    expect run_command("sea Ama Kofi Esi --size 1024x512 --out banner.ppm") == CommandResult {}
    expect_whole_ppm("banner.ppm", 1024, 512)

    expect run_command("sea Ama Kofi --size 0300x0400 --format ppm --out cloth") == CommandResult {}
    expect_whole_ppm("cloth", 300, 400)

    expect run_command("sea Ama Kofi --seed 7 --size 512x4096 --out strip.svg") == CommandResult {}
    strip = read_file("strip.svg") else ""
    expect strip.lines()[0].contains(" width='512' height='4096' viewBox='0 0 512 4096' ")
    expect strip == svg.encode(sea.tile(["Ama", "Kofi"], 7, TileSize { width: 512, height: 4096 }))
  })
}

test "asking for the usual size changes nothing" with scenarios {
  with_tool(() => {
    expect run_command("sea Ama Kofi --size 512x512") == run_command("sea Ama Kofi")
  })
}

test "a size is read in digits, up to each limit" {
  for side in 0..5000 {
    allowed: Int? = if 256 <= side <= 4096 { side } else { none }
    expect parse_size("{side}x300").map(size => Int(size.width)) == allowed
    expect parse_size("300x{side}").map(size => Int(size.height)) == allowed
  }

  expect parse_size("0300x{"0".repeat(30)}400") == TileSize { width: 300, height: 400 }
}

test "any other size is refused with both limits, and nothing is written" with scenarios {
  with_tool(() => {
    size = each(
      "255x512",
      "512x4097",
      "1024",
      "",
      "x",
      "512x",
      "x512",
      "512X512",
      "512×512",
      "512x512x512",
      "+512x512",
      "512x+512",
      "-512x512",
      "-x512",
      " 512x512",
      "512x512\n",
      "512.0x512",
      "1_024x512",
      "0x200",
      "５１２x512",
      "18446744073709552128x512",
    )

    message = "--size has to be WxH, as in 1024x512, with each from 256 to 4096"
    expect run_command("sea Ama --size '{size}' {each("", "--out sea.svg")}")
      == CommandResult { exit_code: 2, stderr: "rivers: {message} (see --help)\n" }
    expect read_file_bytes("sea.svg") is none
  })
}

test "no other command takes a size" with scenarios {
  with_tool(() => {
    command = each("all Kofi", "sheet", "queue", "play", "procession")
    result = run_command("{command} Ama --size 1024x512 --out family")
    expect result.exit_code == 2 and result.stdout == "" and result.stderr.contains("--size")
    expect read_file_bytes("family") is none and read_file_bytes("family/sea.svg") is none
  })
}
