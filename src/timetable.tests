import ./pasting { with_every_mark }
import ./samples { names_of }

fn lines(names: [Text], ahead: [Text]) -> List<Text> {
  Timetable(names, ahead).text().lines().map(line => { "{line}" })
}

expect Timetable(["Ama"], []).text() == "0 everyone waits\n32 Ama enters\n64 the end\n"

test "the front river keeps its place while it nods several ahead" {
  expect lines(["Ama", "Kofi", "Esi", "Yaw", "Abena"], ["Esi", "Kofi", "Abena"]) == [
    "0 everyone waits",
    "32 Ama nods Kofi ahead",
    "64 Kofi enters",
    "96 the queue moves up",
    "128 Ama nods Esi ahead",
    "160 Esi enters",
    "192 the queue moves up",
    "224 Ama enters",
    "256 the queue moves up",
    "288 Yaw nods Abena ahead",
    "320 Abena enters",
    "352 Yaw enters",
    "384 the end",
  ]
}

// First everyone waits. Then, until nobody is left, the front river nods the second ahead if it was
// named, that one or else the front river enters, and anyone behind the gap moves up. This plays
// that out on a row of places that may be empty.
fn modeled_lines(names: [Text], ahead: [Text]) -> List<Text> {
  var places: List<Text?> = names.map(name => some(name)) + [none]
  var captions: List<Text> = ["everyone waits"]
  while places[0] is some(first) {
    front = "{first}"
    if places[1] is some(second) and ahead.has(second) {
      captions += ["{front} nods {second} ahead", "{second} enters"]
      places[1] = none
    } else {
      captions.push("{front} enters")
      places[0] = none
    }

    gap = places.find(none) else panic("someone has just left")
    if places[gap..].any(place => place is not none) { captions.push("the queue moves up") }
    places.remove(gap)
  }

  captions.push("the end")
  List.filled_by(captions.size, step => "{32 * step} {captions[step]}")
}

test "every possible procession waits, nods ahead, enters and moves up in order" {
  names = names_of(each(1..=12))
  for choice in 0..1 << (names.size - 1) {
    var ahead = List<Text>()
    for bit, name in names[1..] {
      if (choice >> bit) % 2 == 1 { ahead.push(name) }
    }

    expect lines(names, ahead) == modeled_lines(names, ahead)
  }
}

test "a name counts once, and is spelled as it's first given" {
  names: List<Text> = [with_every_mark("\u{a0}Nana Akua "), "Zoë", "NANA AKUA", "A\u{200d}b", "zoë"]
  expect Timetable(names, []).names == ["Nana Akua", "Zoë", "A\u{200d}b"]
  expect Timetable(names, [" ZOE\u{308}", with_every_mark("zoë")]) == Timetable(names, ["Zoë"])
}

const line_breaks: List<Char> = "\u{a}\u{b}\u{c}\u{d}\u{85}\u{2028}\u{2029}".char_list()

test "a line break inside a name is printed as one space, and stays in the name" {
  mark = each(line_breaks)
  timetable = Timetable(["{mark}A{mark}b{mark}", "C\r\n{mark}d"], ["c\r\n{mark}d"])
  expect timetable.names == ["A{mark}b", "C\r\n{mark}d"]
  expect timetable.text()
    == "0 everyone waits\n32 A b nods C   d ahead\n64 C   d enters\n96 A b enters\n128 the end\n"
}

test "every other character is printed as it is" {
  for code in 0..=0x10ffff {
    char = Char.of(u32(code)) else continue
    if not line_breaks.has(char) { expect on_one_line("{char}") == "{char}" }
  }
}

test "the limit is on different names" {
  expect Timetable(names_of(12) + names_of(12), []).names == names_of(12)
  expect Timetable(names_of(13), []) fails :too_many
}

expect Timetable(["Ama", "Kofi"], ["Kofi", "Esi"]) fails :not_in_queue("Esi")
expect Timetable(["Ama", "Kofi", "Ama"], [" AMA"]) fails :already_first("AMA")
