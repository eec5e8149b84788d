// The folder that `all` fills: what its files are called, and which others there are leftovers.
import io
import unicode
import ./format { Format, encode }
import ./naming { Names }
import ./scenes
import ./sea
import ./sheet

// At four bytes each, this many still fit in a file's name.
const most_chars_in_file_name = 50

fn is_combining_mark(char: Char) -> Bool {
  unicode.category(char) is :nonspacing_mark | :spacing_mark | :enclosing_mark
}

// Names can hold anything, so a file gets its river's place in the queue and the name's letters and
// digits, with the accents and vowel signs that sit on them.
fn sheet_file_stem(place: Size, name: Str) -> Text {
  var stem = "{place + 1}-", is_kept = false
  for char in naming.key(name).char_list().first_items(most_chars_in_file_name) {
    // A mark goes the same way as the character before it.
    if not is_combining_mark(char) { is_kept = unicode.is_letter(char) or unicode.is_digit(char) }
    stem.push_char(if is_kept { char } else { '_' })
  }

  stem
}

fn looks_like_sheet(file: Str, format: Format) -> Bool {
  (place, some(rest)) = file.cut('-') else return false
  not place.is_empty()
    and place.bytes.all(byte => byte.is_digit())
    and rest.ends_with(".{format.name}")
}

// Returns the files in a listing that could pass for the sheets that were just saved.
fn leftovers(listed: [Text], sheets: [Text], format: Format) -> List<Text> {
  (present, saved) = (Set.of(listed), Set.of(sheets))

  // Some disks list a file in another case, or with its accents apart, than it was saved with.
  respelled =
    Set.of(sheets.filter(file => not present.has(file)).map(file => unicode.name_key(file)))
  listed.filter(file => {
    looks_like_sheet(file, format)
      and not saved.has(file)
      and not respelled.has(unicode.name_key(file))
  })
}

fn report_leftovers(folder: Path, sheets: [Text], format: Format) {
  claim succeeds

  listed = io.list_names(folder) catch e {
    Log.line("rivers: can't list the folder to look for leftovers: {e}")
    return
  }

  for file in leftovers(listed, sheets, format) {
    path: Path = "{folder}/{file}"
    Log.line("rivers: {quoted_line(path.display())} isn't from this run")
  }
}

pub fn save_all(folder: Path, names: Names, seed: Int, format: Format) {
  // It only succeeds once it has saved a sheet for each name, the sea and the queue.
  claim if succeeds {
    io.save.calls.size == names.size + 2 and not io.save failed _
  }

  // It has no way to remove or rename a file, or to change one but by those saves.
  claim never uses files except [io.make_folders, io.save, io.list_names]

  io.make_folders(folder)
  var sheets = List<Text>()
  for place, name in names {
    file = "{sheet_file_stem(place, name)}.{format.name}"
    io.save("{folder}/{file}", encode(sheet.sheet(name, seed), format))
    sheets.push(file)
  }

  io.save("{folder}/sea.{format.name}", encode(sea.tile(names, seed), format))
  io.save("{folder}/queue.{format.name}", encode(scenes.queue(names, seed), format))
  report_leftovers(folder, sheets, format)
}
