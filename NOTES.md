# Notes

## Open questions
- The brief names WAV for sound, but describes no sound. The rivers are silent.
- A waiting loop makes a new lake each time round, and still has to end as it began. So the last
  lake soaks into the ground while the next bend deepens. Should lakes pile up instead?

## Rules that must always hold
1. The same name and seed always give the same river, whoever else is in the queue.
2. The pattern always flows downstream, and follows every bend.
3. A river is one unbroken ribbon, apart from its lakes.
4. A waiting loop never jumps, even where it starts again.
5. Sea tiles join without a seam, both across and down.
6. Nobody who has gone in is missing from the sea.

## Other rules
- Names that differ only in case, in spaces at their ends or in how an accent was typed are one name.
  Turkish İ and ı are the exception, so IŞIK and Işık are two.
  A blank name is refused. The seed is 0 unless another is given.
- Two names can happen to get the same motif or the same dyes, since a river never depends on its
  company. For that reason too, the river that's nodded ahead is a stranger, and its sheet's sea
  carries only its own motif.
- The sea tile doesn't depend on the order of the names, and a repeated name counts once. The tile's
  size is fixed, so its waves get smaller for a crowd.
- In a queue, the first name is nearest the sea, and a lane holds up to four rivers. The sea there
  already shows the cloth that they'll make, with everyone's motif whole. It's too narrow for the
  tile's arrangement, so each of its rows takes everyone in turn.
- The foam in the shallows keeps pace with the pattern, and the spring's ripples spread outward.
- A lake's pattern keeps flowing. The lake stays on the shore when its river goes into the sea.
- `all` names a sheet by its place and its name's first 50 characters, as in `1-ama.svg`, with `_`
  for anything but a letter or a digit. It replaces files that have the same names.
- A wrong command line exits with 2, and a picture that can't be written with 1.
