// People keep their rivers, so these tests record what a name gives. If one fails, a river that
// someone already has would change: undo the edit, rather than recording a new fingerprint.
import codec
import sha256
import ./drawing { Extent, Panel, Picture }
import ./face { Crown, Habit }
import ./geometry { Placement, point }
import ./motifs { Motif }
import ./procession
import ./river { River }
import ./scenes
import ./sea
import ./sheet
import ./svg
import ./timetable { Timetable }
import ./cloth
import ./figure

// The first 16 digits that sha256sum prints.
fn fingerprint(text: Str) -> Text { codec.hex(sha256.sha256(text)[..8]) }

fn choices(river: River) -> Text {
  (palette, build) = (river.palette, river.figure)
  dyes = [palette.ground, palette.bold, palette.bright].map(dye => (dye.red, dye.green, dye.blue))
  "{dyes} {river.motif} {river.petals} {river.trim} {river.crackle_seed} "
    + "{build.girth} {build.depth} {build.lean} {river.crown} {river.habit}\n"
}

// This many names reach every trio of dyes in every order, and every case of the other choices.
fn crowd_fingerprint(stem: Text, seed: Int) -> Text {
  rivers = List.filled_by(1000, index => River.named("{stem} {index}", seed))
  fingerprint(rivers.map(river => choices(river) + choices(river.stranger())).join(""))
}

test crowd_fingerprint {
  "guest", 0                           => "fc8011f5079fe5da"
  "guest", -7                          => "a72a97fac4684f2a"
  "Zoë Straße 川", 9223372036854775807 => "13fd27c14eb423bc"
}

const known_sheets: List<(Text, Text)> = [
  ("Ama", "da0e42681bb24c3d"),
  ("Akua", "9860e5b96317af8e"),
  ("Anya", "7d79944b668a4f83"),
  ("Femi", "daa55bd5628035f5"),
  ("Ife", "f5b650b22c738c10"),
  ("Kai", "6fcc2da6f4f67eea"),
  ("Luis", "3723053bae000613"),
  ("Nia", "1098be84ae067209"),
  ("Noor", "4e531da57aaa4935"),
  ("Otto", "920c7959091dd628"),
  ("Pia", "6851b75d1574b9e0"),
]

test "a known river's sheet is the same, byte for byte" {
  (name, known) = each(known_sheets)
  expect fingerprint(svg.encode(sheet.sheet(name, 0))) == known
}

test "the known sheets show every trim, crown, habit, girth, depth and lean" {
  rivers = known_sheets.map(((name, _)) => River.named(name, 0))
  expect cloth.Trim.all.all(trim => rivers.any(river => river.trim == trim))
  expect Crown.all.all(crown => rivers.any(river => river.crown == crown))
  expect Habit.all.all(habit => rivers.any(river => river.habit == habit))
  expect figure.Girth.all.all(girth => rivers.any(river => river.figure.girth == girth))
  expect figure.Depth.all.all(depth => rivers.any(river => river.figure.depth == depth))
  expect figure.Lean.all.all(lean => rivers.any(river => river.figure.lean == lean))
}

// Draws the motif with each number of petals.
fn motif_fingerprint(motif: Motif) -> Text {
  frames = List.filled_by(4, extra => {
    river = River { ..River.named("Ama", 0), motif, petals: 5 + extra }
    var frame = drawing.Drawing {}
    frame.place(river.emblem(), Placement { at: point(50.0, 50.0), scale: 47.0 })
    frame
  })

  extent = Extent { width: 100, height: 100 }
  fingerprint(svg.encode(Picture { title: "", extent, panels: [Panel { extent, frames }] }))
}

test motif_fingerprint {
  :well    => "058a680ad81f3509"
  :sun     => "104beaf1a71bd410"
  :flower  => "9229f276ba0839eb"
  :fish    => "b115f8b683ba9ff3"
  :cowrie  => "c617a7d9611ecf45"
  :leaf    => "1e5507b4070fa699"
  :eye     => "25e1af4fee8a28a2"
  :snail   => "fb0fae967dc2707a"
  :fan     => "314e5edc692d287e"
  :swallow => "7a8ddefc87430cac"
  :lozenge => "f895426dc978b9d7"
  :wheel   => "09457ba0459ca745"
}

fn guests(count: Size) -> List<Text> { List.filled_by(count, index => "guest{index}") }

fn tile_fingerprint(count: Size) -> Text { fingerprint(svg.encode(sea.tile(guests(count), count))) }

test tile_fingerprint {
  1   => "bff9219f8aebb8a8"
  2   => "7c67cb4d2be24f12"
  3   => "cfc8ab6b5ce7fa66"
  4   => "db2295af43d1da4f"
  5   => "539411c049530d83"
  6   => "bfaabf08d98f41e2"
  7   => "77f89d6b90ef832a"
  16  => "8c239a9f27f4b3ec"
  17  => "7d1d978f4f9a23ab"
  40  => "7f03750662d4e5bc"
  101 => "f5a6982a1d1663b5"
}

// They share their waves and their seating with the tile.
test "the seas of a known queue and a known procession are the same, byte for byte" {
  expect fingerprint(svg.encode(scenes.queue(guests(5), 0))) == "eb1fb0efec599bea"
  last_frame = procession.picture(Timetable(guests(5), []), 0, 320)
  expect fingerprint(svg.encode(last_frame)) == "81f3d8565783a4aa"
}
