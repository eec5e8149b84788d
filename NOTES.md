# Notes

## Open questions
- The brief names WAV for sound, but describes no sound. The rivers are silent.
- A waiting loop makes a new lake each time round, and still has to end as it began. So the last
  lake soaks into the ground while the next bend deepens. Should lakes pile up instead?
- A waiting loop starts again without a jump, but its bends turn back there without slowing much.
  Should they ease to a rest? That would change every sheet that people have.
- Should Turkish İ and ı match by case, and should invisible characters be ignored? Today IŞIK and
  Işık are two rivers. So are Ama and an Ama that was pasted with a byte-order or direction mark,
  and a name of only such marks isn't blank. Merging them would change some rivers that people have.
- About one pair of names in 1,500 gets the very same motif in the same dyes, as Eve and Ian do, so
  their sea looks like one person's. Telling them apart would make a river depend on its company.
  Is another `--seed` remedy enough?
- The river that's nodded ahead is a stranger, whose motif is in no sea. Should it be the next name?
- Should the tile grow for a crowd? Today it's always 512 pixels, and its motifs shrink.
- Should `--out sea.ppm` choose PPM? Today only `--format` does, so that file would hold SVG.
- Should `play` refuse PPM? Today it gives the first frame, which is the same for every act.

## Rules that must always hold
1. The same name and seed always give the same river, whoever else is in the queue.
2. The pattern always flows downstream, and follows every bend.
3. A river is one unbroken ribbon, apart from its lakes.
4. A waiting loop never jumps, even where it starts again.
5. Sea tiles join without a seam, both across and down.
6. Nobody who has gone in is missing from the sea.

## Other rules
- Names that differ only in case, in spaces at their ends or in how an accent was typed are one name.
  Turkish İ and ı are the exception, so IŞIK and Işık are two.
  A blank name is refused. The seed is 0 unless another is given.
- The sea in a river's sheet carries only its own motif.
- The sea tile doesn't depend on the order of the names, and a repeated name counts once.
- `play` repeats whatever it shows, so a story or the enter act cuts back to the start at its end.
- In a queue, the first name is nearest the sea, and a lane holds up to four rivers. The sea there
  already shows the cloth that they'll make, with everyone's motif whole. It's too narrow for the
  tile's arrangement, so each of its rows takes everyone in turn.
- The foam in the shallows keeps pace with the pattern, and the spring's ripples spread outward.
- A lake's pattern keeps flowing. The lake stays on the shore when its river goes into the sea.
- `all` names a sheet by its place and its name's first 50 characters, as in `1-ama.svg`, with `_`
  for anything but a letter or a digit. It replaces files that have the same names, and leaves any
  others, such as an earlier family's sheets. If a save fails it stops, and keeps what it has saved.
- A wrong command line exits with 2, and a picture that can't be written with 1. A closed pipe, as
  after `| head`, ends it quietly with 141.
