# Notes

## Open questions
None.

## Rules that must always hold
1. The same name and seed always give the same river, whoever else is in the queue.
2. The pattern always flows downstream, and follows every bend.
3. A river is one unbroken ribbon, apart from its lakes.
4. A waiting loop never jumps, even where it starts again.
5. Sea tiles of any one size join without a seam, both across and down.
6. Nobody who has gone in is missing from the sea.
7. A name without the invisible characters below or the look-alikes of rule 14 keeps exactly the
   river that it has always had. Adding invisible characters to a name never changes any picture.
8. A saved picture whose file name ends in `.svg` or `.ppm` is in that format.
9. In a procession, everyone goes in exactly once. In every frame, the sea shows everyone who has
   gone in, with a motif that's whole and uncovered, and nobody who hasn't begun to.
10. In a procession, no river jumps, moves backward, vanishes on land or hides another, even where
    one step meets the next. Rules 1 to 3 hold there too.
11. A sea tile has exactly the size that was asked for.
12. Without `--size`, or with `--size 512x512`, every picture is byte for byte what it was before
    there was a `--size`, for names without the look-alikes of rule 14.
13. Except at 512x512, a sea tile of two or more names never has one name on neighboring motif waves,
    even across a join. Neighbors are side by side in a row, or straight above and below in
    successive rows of motifs.
14. Wherever a name chooses a river or is compared, U+2018 and U+2019 count as the plain apostrophe,
    and U+00A0 and U+202F as the plain space. Timetables, titles and messages keep them as typed.

## Other rules
- A name is treated as if these weren't in it: U+00AD, U+061C, U+200B, U+200E, U+200F, U+202A to
  U+202E, U+2060, U+2066 to U+2069 and U+FEFF. Every other rule about names applies to what's left,
  and an SVG's title leaves them out too. All other characters count, including U+200C and U+200D.
- Names that differ only in case, in spaces at their ends or in how an accent was typed are one name.
  Turkish İ and ı are the exception, so IŞIK and Işık are two.
  A blank name is refused. The seed is 0 unless another is given.
- The rivers are silent, so there's no WAV.
- Two names may share a motif and its dyes, as Eve and Ian do. Another seed is the remedy.
  Rule 1 keeps them alike in a procession too, so there one's waves can be taken for the other's.
- A waiting loop's old lake soaks away while the next bend deepens. The loop needn't ease to a rest.
- The river that's nodded ahead in a sheet or a story is a stranger, whose motif is in no sea.
- The sea in a river's sheet carries only its own motif.
- The sea tile is 512 pixels square, however many names it has, unless `sea` is given `--size WxH`.
  W and H are from 256 to 4096, in ASCII digits, which may start with zeros, joined by a small x.
  Any other value is refused with both limits. No other command takes `--size`.
- A tile is filled from edge to edge by a whole number of waves each way, so they may be oval. They
  are the fewest that are no wider or taller than in the same names' 512 tile. With exactly two
  names, an odd number of columns, or of rows, goes up by one. If that would leave someone out,
  there are more, with their shorter side as long as it can be, and then their longer. So a small
  crowded tile may have a few more waves than a larger one.
- A motif is upright and never stretched, so it's sized by its wave's shorter side. A tile's crackle
  is as fine and as dense at any size. Names share its waves evenly, to within one, in an orderly
  repeat. Only its last column and its last row may step out of that repeat, to keep rule 13.
- The sea tile doesn't depend on the order of the names, and a repeated name counts once.
- A moving picture as PPM is its first frame.
- `play` repeats whatever it shows, so a story or the enter act cuts back to the start at its end.
- In a queue, the first name is nearest the sea, and a lane holds up to four rivers. The sea there
  already shows the cloth that they'll make, with everyone's motif whole. It's too narrow for the
  tile's arrangement, so each of its rows takes everyone in turn.
- The foam in the shallows keeps pace with the pattern, and the spring's ripples spread outward.
- A lake's pattern keeps flowing. The lake stays on the shore when its river goes into the sea.
- A procession plays once, on cotton, and stays on its last frame, which has no river or lake, and
  keeps the others' view. It has one lane, with the first name nearest the sea and up to four places
  in view. A repeated name counts once, at its first place, and more than 12 different names are
  refused. Its SVG takes at most 8 MB for each name.
- A procession's steps last 32 frames, and a river with nothing else to do waits. First everyone
  waits. Then, until nobody is left: the front river nods the second ahead, if `--ahead` named it;
  that one, or else the front river, enters; and anyone behind the gap moves up with their lake.
- The relative who's nodded ahead comes past at full size, beside the lane, and enters from there.
  It leaves its lake at its old place. A lake that's left soaks away while its river enters.
- A procession's sea starts plain. A river slips under its waves, and dyes its own share of them. In
  the last frame, nobody has more than twice as many whole waves as anyone else.
- A procession refuses an `--ahead` that isn't in the queue or is its first, and names it. It refuses
  a `--frame` that it doesn't have, and gives its last. It refuses `--timetable` with `--frame`,
  `--format` or `--out`. `--frame` draws exactly what the moving picture shows.
- A timetable spells a name as the queue first gives it, without end spaces or ignored characters.
  Each of U+000A to U+000D, U+0085, U+2028 and U+2029 inside it is printed as one space, so a step
  takes one line. That changes neither its river nor which names are the same.
- For a command that saves one picture, `--out` ending in `.svg` or `.ppm`, in any case, chooses that
  format, and a `--format` that names the other is refused. `.png`, `.jpg`, `.jpeg` and `.gif` are
  always refused. A refusal creates or changes no file. The ending of `all`'s folder means nothing.
  Only the ending given to `--out` counts, never a link's target.
- `all` names a sheet by its place and its name's first 50 characters, as in `1-ama.svg`, with `_`
  for anything but a letter, a digit or a combining mark that follows a character that was kept.
  Combining marks count toward the 50. It replaces files that have the same names, and leaves any
  others, such as an earlier family's sheets. If a save fails it stops, and keeps what it has saved.
- Once everything is saved, `all` names each leftover on a line of standard error, or says that it
  can't list the folder, and exits with 0. A leftover is any file, folder or link directly in the
  folder that this run didn't save, whose name starts with ASCII digits and a dash and has this
  run's ending, in small letters. It's never removed or changed. A sheet that was just saved is no
  leftover, even on a disk that lists it in another case or with its accents apart.
- A wrong command line exits with 2, and a picture that can't be written with 1. A closed pipe, as
  after `| head`, ends it quietly with 141.
