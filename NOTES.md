# Notes

## Open questions
None.

## Rules that must always hold
1. The same name and seed always give the same river, whoever else is in the queue and whichever of
   its spellings is typed (README.md, "Names"). Those spellings are one name wherever names are
   compared, and invisible marks change no picture at all.
2. People keep what they've made, so a river or a 512x512 tile never changes, by a byte, from one
   version to the next.
3. The pattern always flows downstream, and follows every bend.
4. A river is one unbroken ribbon, apart from its lakes.
5. A waiting loop never jumps, even where it starts again. In a procession, no river jumps, moves
   backward, vanishes on land or hides another, even where one step meets the next.
6. Nobody who has gone in is missing from the sea. In a procession everyone goes in exactly once,
   and every frame's sea shows those who have, each with a motif that's whole and uncovered, and
   nobody who hasn't begun to.
7. A sea tile has exactly the size that was asked for, and joins its copies without a seam, both
   across and down.
8. Except at 512x512, a tile of two or more names never has one name on neighboring motif waves,
   even across a join. Neighbors are side by side in a row, or straight above and below in
   successive rows of motifs.
9. A saved picture whose file name ends in `.svg` or `.ppm` is in that format.

## Other rules
These are the ones that neither SPEC.md nor README.md gives.

### Names
- The invisible marks are U+00AD, U+061C, U+200B, U+200E, U+200F, U+202A to U+202E, U+2060, U+2066
  to U+2069 and U+FEFF. Every other rule about names applies to what's left without them, and an
  SVG's title leaves them out too. All other characters count, including U+200C and U+200D.
- A repeated name counts once in a sea, and in a procession, where it has its first place.
- A timetable spells a name as the queue first gives it, without end spaces or invisible marks.
  Each of U+000A to U+000D, U+0085, U+2028 and U+2029 inside it is printed as one space, so a step
  takes one line. That changes neither its river nor which names are the same.

### Rivers and queues
- The foam in the shallows keeps pace with the pattern, and the spring's ripples spread outward.
- A lake's pattern keeps flowing. The lake stays on the shore when its river goes into the sea.
- The sea in a sheet or a story carries only that river's motif, and never the stranger's.
- `play` repeats whatever it shows, so a story or the enter act cuts back to the start at its end.
- In a queue, the first name is nearest the sea, and a lane holds up to four rivers. The sea there
  already shows everyone's motif whole, and each of its rows takes everyone in turn.

### The sea tile
- `--size` is two numbers in ASCII digits, which may start with zeros, joined by a small x. Any
  other value is refused with both limits. Only `sea` takes it.
- A tile has the fewest waves that are no wider or taller than in the same names' 512 tile. With
  exactly two names, an odd number of columns, or of rows, goes up by one. If that would leave
  someone out, there are more, with their shorter side as long as it can be, and then their longer.
  So a small crowded tile may have a few more waves than a larger one.
- A motif is upright, and is sized by its wave's shorter side. The crackle is as fine and as dense
  at any size.
- Names share the waves evenly, to within one, in an orderly repeat that doesn't depend on the order
  they were given in. Only the last column and the last row may step out of it, to keep rule 8.

### The procession
- It has one lane, on cotton. Its last frame keeps the others' view, and `--frame` draws exactly
  what the moving picture shows.
- First everyone waits. Then, until nobody is left: the front river nods the second ahead, if
  `--ahead` named it; that one, or else the front river, enters; and anyone behind the gap moves up
  with their lake. A river with nothing else to do waits.
- The relative who's nodded ahead comes past at full size, beside the lane, and enters from there.
  It leaves its lake at its old place. A lake that's left soaks away while its river enters.
- The sea starts plain. A river slips under its waves, and dyes its own share of them. In the last
  frame, nobody has more than twice as many whole waves as anyone else.
- More than 12 different names are refused. So is an `--ahead` that isn't in the queue or is its
  first, which the message names, and a `--frame` that it doesn't have, where it gives the last.

### Files and exit codes
- The ending of `--out` counts in any case. A refusal creates or changes no file. The ending of
  `all`'s folder means nothing.
- `all` names a sheet by its place and its name's first 50 characters, with `_` for anything but a
  letter, a digit or a combining mark that follows a character that was kept. Combining marks count
  toward the 50. If a save fails it stops, and keeps what it has saved.
- `all` names leftovers once everything is saved, one to a line, and never changes them. A leftover
  is any file, folder or link directly in the folder that this run didn't save, whose name starts
  with ASCII digits and a dash and has this run's ending, in small letters. A sheet that was just
  saved is no leftover, even on a disk that lists it in another case or with its accents apart.
- A wrong command line exits with 2, and a picture that can't be written with 1. A closed pipe, as
  after `| head`, ends it quietly with 141.
