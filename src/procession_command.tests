import server/scenarios { CommandResult, read_file_bytes, run_command }
import ./commands { with_tool }
import ./ppm
import ./svg

test "a procession moves, unless it's one frame or a PPM" with scenarios {
  with_tool(() => {
    plan = Timetable(["Ama", "Kofi"], ["Kofi"]) catch _ { panic("it's refused") }
    command = "procession Ama Kofi --ahead Kofi -s 4"
    expect run_command(command).stdout == svg.encode(procession.picture(plan, 4, none))
    still = run_command("{command} --frame 50").stdout
    expect still == svg.encode(procession.picture(plan, 4, 50)) and not still.contains("<animate")
    expect run_command("{command} -f ppm -o first") == CommandResult {}
    expect read_file_bytes("first") == ppm.encode(procession.picture(plan, 4, 0))
  })
}

test "a procession's last frame can be saved" with scenarios {
  with_tool(() => {
    expect run_command("procession Ama Kofi Esi --ahead Esi --frame 192 --out card.ppm")
      == CommandResult {}
    plan = Timetable(["Ama", "Kofi", "Esi"], ["Esi"]) catch _ { panic("it's refused") }
    expect read_file_bytes("card.ppm") == ppm.encode(procession.picture(plan, 0, 192))
  })
}

test "a procession's timetable is printed instead of its picture" with scenarios {
  with_tool(() => {
    (words, stdout) = each(
      ("Ama", "0 everyone waits\n32 Ama enters\n64 the end\n"),
      (
        "Ama Kofi Esi --ahead Esi --seed 4",
        "0 everyone waits\n32 Ama enters\n64 the queue moves up\n96 Kofi nods Esi ahead\n"
          + "128 Esi enters\n160 Kofi enters\n192 the end\n",
      ),
      (
        "'\u{feff} Nana Akua ' Zoë 'NANA AKUA' Ko\u{ad}fi zoe\u{308} --ahead ' ZOE\u{308}' --ahead zoë",
        "0 everyone waits\n32 Nana Akua nods Zoë ahead\n64 Zoë enters\n96 the queue moves up\n"
          + "128 Nana Akua enters\n160 the queue moves up\n192 Kofi enters\n224 the end\n",
      ),
      (
        "'Nana\nAkua' 'Kofi\u{2028}Mensah\n' --ahead 'kofi\u{2028}mensah'",
        "0 everyone waits\n32 Nana Akua nods Kofi Mensah ahead\n64 Kofi Mensah enters\n"
          + "96 Nana Akua enters\n128 the end\n",
      ),
      (
        "IŞIK Işık Straße STRASSE --ahead strasse",
        "0 everyone waits\n32 IŞIK enters\n64 the queue moves up\n96 Işık nods Straße ahead\n"
          + "128 Straße enters\n160 Işık enters\n192 the end\n",
      ),
    )

    expect run_command("procession {words} --timetable") == CommandResult { stdout }
  })
}

test "a procession that's refused says why, and writes nothing" with scenarios {
  with_tool(() => {
    thirteen = "Ama Kofi Esi Yaw Abena Kwame Efua Kojo Akua Kwesi Adwoa Yaa Afia"
    no_frame = "--frame has to be a number from 0 to 192"
    alone = "--timetable can't go with --frame, --format or --out"
    (words, message): (Text, Text) = each(
      ("Ama Kofi Esi --frame 193 --out card.svg", no_frame),
      ("Ama Kofi Esi --frame -1 --out card.svg", no_frame),
      ("Ama Kofi Esi --frame 99999999999999999999", no_frame),
      ("Ama Kofi Ama --ahead Ama", "--ahead Ama is already first in the queue"),
      ("Ama Kofi --ahead Zoë --out card.svg", "--ahead \"Zoë\" isn't in the queue"),
      ("Ama Kofi --ahead Esi --out card.svg", "--ahead Esi isn't in the queue"),
      ("{thirteen} --timetable", "a procession has at most 12 different names"),
      ("{thirteen} --out card.svg", "a procession has at most 12 different names"),
      ("Ama --timetable --frame 0", alone),
      ("Ama Kofi --timetable --frame 0", alone),
      ("Ama --timetable --format svg", alone),
      ("Ama --timetable --out card.svg", alone),
    )

    expect run_command("procession {words}")
      == CommandResult { exit_code: 2, stderr: "rivers: {message} (see --help)\n" }
    expect read_file_bytes("card.svg") is none
  })
}

test "no other command takes a procession's options" with scenarios {
  with_tool(() => {
    command = each("all -o family", "sheet", "sea", "queue", "play")
    result = run_command("{command} Ama {each("--ahead Ama", "--frame 0", "--timetable")}")
    expect result.exit_code == 2 and result.stdout == ""
  })
}
