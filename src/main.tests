// These tests run commands, for what main.stet decides: the picture, then its format, then its
// size. The commands' other tests are in naming.tests, folder.tests and procession_command.tests.
import server/scenarios { CommandResult, read_file, read_file_bytes, run_command, write_file }
import ./commands { expect_whole_ppm, format_of_file, with_tool }
import ./ppm
import ./svg

test "a picture is printed as SVG, or saved in the format that's asked for" with scenarios {
  with_tool(() => {
    expect run_command("sea Ama Kofi")
      == CommandResult { stdout: svg.encode(sea.tile(["Ama", "Kofi"], 0)) }
    expect run_command("sea Ama --seed -7 -f ppm -o sea.ppm") == CommandResult {}
    expect read_file_bytes("sea.ppm") == ppm.encode(sea.tile(["Ama"], -7))
  })
}

test "each command draws its own picture, from the seed that's given" with scenarios {
  with_tool(() => {
    expect run_command("sheet Ama -s 4").stdout == svg.encode(sheet.sheet("Ama", 4))
    expect run_command("queue Ama -s 4").stdout == svg.encode(scenes.queue(["Ama"], 4))
    expect run_command("play Ama --act nod -s 4").stdout == svg.encode(scenes.play("Ama", 4, :nod))
  })
}

test "one act is saved as an SVG that loops through its frames" with scenarios {
  with_tool(() => {
    expect run_command("play Ama --act nod --seed -3 --out nod.svg") == CommandResult {}
    saved = read_file("nod.svg") else ""
    expect saved == svg.encode(scenes.play("Ama", -3, :nod))
    expect saved.count("dur='2.4s' repeatCount='indefinite'") == 24
  })
}

test "a queue of five is saved in two lanes" with scenarios {
  with_tool(() => {
    expect run_command("queue Ama Kofi Esi Yaw Abena --out queue.ppm") == CommandResult {}
    expect_whole_ppm("queue.ppm", 1368, 576)
  })
}

test "a wrong command line exits with 2" with scenarios {
  with_tool(() => {
    result =
      run_command(each("", "all Ama", "sea", "sea ' '", "sea Ama -f png", "sea Ama --seed x"))
    expect result.exit_code == 2 and result.stdout == ""
  })
}

test "a picture that can't be saved exits with 1" with scenarios {
  with_tool(() => {
    (command, file) = each(("sea Ama -o", "no/sea.svg"), ("sheet Ama --out", "missing/ama.svg"))
    expect run_command("{command} {file}")
      == CommandResult { exit_code: 1, stderr: "rivers: \"{file}\": no such file or folder\n" }
  })
}

test "a file that ends in .ppm holds PPM" with scenarios {
  with_tool(() => {
    expect run_command("sea Ama Kofi --out sea.ppm") == CommandResult {}
    expect read_file_bytes("sea.ppm") == ppm.encode(sea.tile(["Ama", "Kofi"], 0))
  })
}

test "an ending that the picture wouldn't match is refused, and nothing is saved" with scenarios {
  with_tool(() => {
    only_two = "pictures are svg or ppm, so --out can't end in .png, .jpg, .jpeg or .gif"
    (command, file, message) = each(
      ("sea Ama --format svg", "sea.PPM", "--format is svg, but --out ends in .ppm"),
      ("queue Ama --format ppm", "queue.svg", "--format is ppm, but --out ends in .svg"),
      ("sheet Ama", "ama.png", only_two),
      ("play Ama --format ppm", "story.gif", only_two),
    )

    expect run_command("{command} --out {file}")
      == CommandResult { exit_code: 2, stderr: "rivers: {message} (see --help)\n" }
    expect read_file_bytes(file) is none
  })
}

fn format_option(asked: Format?) -> Text { asked.map(format => "-f {format.name}") else "" }

test "a saved picture is in the format that its ending names, or it isn't saved" with scenarios {
  with_tool(() => {
    (file, named) = each(
      ("a.svg", Format.svg),
      ("a.ppm.SVG", :svg),
      ("a.png.sVg", :svg),
      ("a.ppm", :ppm),
      ("a.svg.PpM", :ppm),
      (".ppm", :ppm),
    )

    asked: Format? = each(none, :svg, :ppm)
    write_file(file, "kept")
    result = run_command("sea Ama {format_option(asked)} -o {file}")
    if asked is none or asked == named {
      expect result == CommandResult {} and format_of_file(file) == named
    } else {
      expect result.exit_code == 2 and read_file(file) == "kept"
      expect result.stderr.contains("svg") and result.stderr.contains("ppm")
    }
  })
}

test "no command saves a picture under another format's ending" with scenarios {
  with_tool(() => {
    command = each("sheet", "sea", "queue", "play", "procession")
    file = each("a.png", "a.jpg", "a.jpeg", "a.gif", "a.svg.PNG", "a.ppm.JpEg")
    write_file(file, "kept")
    result = run_command("{command} Ama {format_option(each(none, :svg, :ppm))} -o {file}")
    expect result.exit_code == 2 and result.stderr.contains("pictures are svg or ppm")
    expect read_file(file) == "kept"
  })
}

test "any other ending leaves the format to --format" with scenarios {
  with_tool(() => {
    file = each("ppm", "a_svg", "apng", "a.ppm.txt", "a.svgz", "a.ppm/b", "a.png/b")
    asked: Format? = each(none, :ppm)
    write_file(file, "replaced")
    expect run_command("sea Ama {format_option(asked)} -o {file}") == CommandResult {}
    expect format_of_file(file) == (asked else :svg)
  })
}

test "the ending of all's folder means nothing, and its files match their own" with scenarios {
  with_tool(() => {
    (folder, asked): (Str, Format?) = each(("family.png", none), ("a.ppm", none), ("a.svg", :ppm))
    expect run_command("all Ama {format_option(asked)} --out {folder}") == CommandResult {}
    format = asked else :svg
    for stem in ["1-ama", "sea", "queue"] {
      expect format_of_file("{folder}/{stem}.{format.name}") == format
    }
  })
}

test "the help says that the ending chooses the format" with scenarios {
  with_tool(() => {
    expect run_command(each("--help", "sea --help")).stdout.contains("chooses the format")
  })
}

test "a sea is saved at the size that's asked for, in either format" with scenarios {
  with_tool(() => {
    expect run_command("sea Ama Kofi Esi --size 1024x512 --out banner.ppm") == CommandResult {}
    expect_whole_ppm("banner.ppm", 1024, 512)

    expect run_command("sea Ama Kofi --size 0300x0400 --format ppm --out cloth") == CommandResult {}
    expect_whole_ppm("cloth", 300, 400)

    expect run_command("sea Ama Kofi --seed 7 --size 512x4096 --out strip.svg") == CommandResult {}
    strip = read_file("strip.svg") else ""
    expect strip.lines()[0].contains(" width='512' height='4096' viewBox='0 0 512 4096' ")
    expect strip == svg.encode(sea.tile(["Ama", "Kofi"], 7, TileSize { width: 512, height: 4096 }))
  })
}

test "asking for the usual size changes nothing" with scenarios {
  with_tool(() => {
    expect run_command("sea Ama Kofi --size 512x512") == run_command("sea Ama Kofi")
  })
}

test "any other size is refused with both limits, and nothing is written" with scenarios {
  with_tool(() => {
    size = each(
      "255x512",
      "512x4097",
      "1024",
      "",
      "x",
      "512x",
      "x512",
      "512X512",
      "512×512",
      "512x512x512",
      "+512x512",
      "512x+512",
      "-512x512",
      "-x512",
      " 512x512",
      "512x512\n",
      "512.0x512",
      "1_024x512",
      "0x200",
      "５１２x512",
      "18446744073709552128x512",
    )

    message = "--size has to be WxH, as in 1024x512, with each from 256 to 4096"
    expect run_command("sea Ama --size '{size}' {each("", "--out sea.svg")}")
      == CommandResult { exit_code: 2, stderr: "rivers: {message} (see --help)\n" }
    expect read_file_bytes("sea.svg") is none
  })
}

test "no other command takes a size" with scenarios {
  with_tool(() => {
    command = each("all Kofi", "sheet", "queue", "play", "procession")
    result = run_command("{command} Ama --size 1024x512 --out family")
    expect result.exit_code == 2 and result.stdout == "" and result.stderr.contains("--size")
    expect read_file_bytes("family") is none and read_file_bytes("family/sea.svg") is none
  })
}
