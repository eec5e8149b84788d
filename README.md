# Rivers in a Queue

A sprite maker that turns names into patient rivers, dressed in wax-print cloth. Each folds into
meanders while it waits for the sea, and sets down an oxbow lake like luggage.

## Running it

Build it with `stet release -o out/rivers`. Then:

    out/rivers all Ama Kofi Esi --out family      # a sheet each, their sea tile and their queue
    out/rivers sheet Ama > ama.svg                # one animation sheet
    out/rivers sea Ama Kofi Esi --out sea.ppm     # a 512 x 512 tile with everyone's motif
    out/rivers sea Ama --size 1080x1920 > a.svg   # or one that fills a phone's screen
    out/rivers queue Ama Kofi Esi > queue.svg     # all of them, waiting by the sea
    out/rivers play Ama --seed 7 > story.svg      # one river's whole story
    out/rivers play Ama --act nod > nod.svg       # or one act of it
    out/rivers procession Ama Kofi Esi > in.svg   # all of them, going in one by one

Open a queue, a story or a procession in a browser to see it move. `--seed` gives every name
another river. Pictures are SVG, or PPM with `--format ppm`. Sprites have a transparent background
in SVG. A PPM has a plain cotton one (#f4e9d0).

If `--out` is a file that ends in `.svg` or `.ppm`, that chooses the format, and `--format` can't
name the other one. `.png`, `.jpg`, `.jpeg` and `.gif` are refused. Only the name that's given to
`--out` counts, so with `> sea.ppm`, or a link to such a file, say `--format ppm`.

`all` replaces its own files and removes nothing. If the folder has other numbered sheets in the
same format, such as `1-ama.svg` from a run in another order, it names each on standard error as not
from this run. It says so too if it can't list the folder. Neither is a failure.

Case, spaces at its ends and how an accent was typed make no difference to a name's river. Nor do the
invisible marks that pasting often adds, which NOTES.md lists. A curly apostrophe (U+2018 or U+2019)
counts as a plain one, and so does a no-break space (U+00A0 or U+202F), so N’Dri has N'Dri's river.
Titles, timetables and messages keep them as you typed them.

## The sheet

Cells are 384 x 288, eight to a row, in reading order. Play them at 10 frames a second. Every act
starts from the same frame, so any act can follow one that loops.

| Act | Rows | Frames | Loops | What happens |
|-|-|-|-|-|
| wait | 1-4 | 32 | yes | Its bends deepen as it dozes, until one pinches off and is set down |
| shuffle | 5-6 | 16 | yes | It takes a step on the spot, so slide the sprite forward as it plays |
| nod | 7-9 | 24 | yes | It makes room for a smaller river, and nods it ahead |
| enter | 10-11 | 16 | no | It stretches into the sea with its eyes closed, and its motif spreads |

A sheet is 4 to 6 MB as SVG. A queue takes about 1.5 MB of file and 7 MB of memory for each name.

## The sea

`sea --size WxH` draws the tile W pixels wide and H high, each from 256 to 4096. Without it the tile
is 512x512, which is also what `all` saves. Copies of a tile join without a seam at any size.

A larger tile has more waves, not larger ones. A whole number of them has to fit each way, so at
most sizes they're a little smaller than in the 512 tile, and a little oval. Motifs keep their
shape. A small tile with many names shrinks its waves until there's one for everyone.

With two or more names, nobody's motif is next to itself in a row or a column, even where tiles
join. For two names that takes an even number of waves each way. The 512x512 tile is exempt, since
people have kept it as it is.

<!-- src/sea.tests checks the two SVG figures below. If you change one, change it there too. -->
At the largest sizes, up to 20 names take about 2 seconds and 160 MB of memory, and the file is
50 MB as PPM or at most 20 MB as SVG. A crowd has smaller waves, so past 20 names each takes up to
0.8 MB of SVG, and adds about 2 MB of memory.

## The procession

`procession` shows up to 12 different names going into the sea, the first name first. It plays once,
at 10 frames a second, and stays on a last frame that has only the family's sea. Each step lasts 32
frames. Up to four places are in view, and the rest of the queue comes in from the left.

- `--ahead NAME` has the front river nod that one ahead, once it's in second place. It may be given
  several times, for anyone but the first.
- `--frame N` draws one frame as a still, counting from 0.
- `--timetable` prints each step's first frame instead of a picture, and can't go with `--frame`,
  `--format` or `--out`. A line break inside a name is printed as a space.

For example:

    $ out/rivers procession Ama Kofi Esi --ahead Esi --timetable
    0 everyone waits
    32 Ama enters
    64 the queue moves up
    96 Kofi nods Esi ahead
    128 Esi enters
    160 Kofi enters
    192 the end
    $ out/rivers procession Ama Kofi Esi --ahead Esi --frame 192 --out card.ppm

The picture is 432 pixels high, and from 1020 wide for one name to 2172 for four or more. The SVG
takes about 4.5 MB of file and 25 MB of memory for each name, and a browser may need a quarter of a
minute to open the largest.

## Limits

- The rivers are silent.
- Lakes don't pile up: the old one soaks away while the next bend deepens. The waiting loop starts
  again without a jump, but doesn't ease to a rest first.
- Turkish İ and ı aren't matched by case, so IŞIK and Işık are two names, with two rivers.
- No other look-alikes are joined. The letter ʼ (U+02BC) isn't an apostrophe, each kind of dash is
  its own character, and two spaces inside a name aren't one.
- About one pair of names in 1,500 shares a motif and its dyes, as Eve and Ian do, so their sea
  looks like one person's. Try another `--seed`.
- A tile's motifs shrink as names are added, and a larger tile doesn't enlarge them. Past 256 names
  they're under 16 pixels across, or past 64 names at 256x256.
- The river that's nodded ahead in a sheet or a story is a stranger, and none of the names given.
- A moving picture as PPM is only its first frame, which for `play` is the same in every act. Only a
  procession has `--frame`.

## What's proved, and what's tested

The proofs cover the program's plans: which river a name gets, how far its pattern moves, whose
motif goes on which wave, and who enters when. That each command makes those plans from the names
and seed that you give, and then draws them correctly, is only tested. So no proof says that a motif
can be seen, or that a seam can't.

Proved, unless the program stops with an error:
- **Names.** Spellings that count as one name give the same river for a seed. Adding an invisible
  mark anywhere never changes it, and nor does putting a curly apostrophe or a no-break space for a
  plain one. Which other spellings count as one, which characters are those marks, and that a river
  stays the same from one version to the next are only tested.
- **Flow.** The pattern moves downstream at both the head and the tail in every frame, and at the
  head it ends each loop as it began. Ending that way adds at most an even share of one repeat to
  each frame's movement. Measuring the river's length for this, and that the pattern is slow enough
  to follow, are only tested.
- **Sheets.** Every act has enough frames to fill whole rows, with none left over.
- **Who is in a sea.** The rivers chosen for a tile or a queue's sea include every name's, and no
  other. Each has a wave in a tile of any size, and in every row of motifs in a queue's sea. That a
  repeated name counts once, and that the waves are shared evenly, are only tested.
- **Joining tiles.** A wave that hangs over one edge is the same person's at the opposite edge.
  With two or more names, and at any size but 512x512, waves that are side by side or straight above
  and below are never the same person's, inside a tile or across a join. That the repeat is orderly
  is only tested.
- **Wave sizes.** No wave is wider or taller than in the same names' 512 tile. If both sides are 512
  or more, there are the fewest waves that allow that, or for two names the fewest even number each
  way. How many there are in a smaller tile, or in the 512 tile itself, is only tested.
- **Tile sizes.** `sea` makes its picture at the size that it reads from `--size`, or 512x512
  without one. Reading that option, and writing the size into the file, are only tested.
- **Processions.** Everyone enters in exactly one step, and has a wave beyond the sea's first row.
  Their waves are dyed during that step, after its first frame. The order of the steps, and which
  names count as repeats, are only tested.
- **File endings.** A command that saves one picture never picks PPM for an `--out` that ends in
  `.svg`, or SVG for `.ppm`, or either for `.png`, `.jpg`, `.jpeg` or `.gif`. That the file then
  holds the format that was picked, and that other endings are accepted, are only tested.
- **Saving everything.** `all` only succeeds after one save for each name and two more, none of
  which failed. It never removes or renames a file, and looking for leftovers never makes it fail.
  That each picture goes in its own file, in the right format, and that the leftovers are named and
  not saved over, are only tested.

The compiler checks that drawing and encoding use no clock, file or outside source of chance.
Indexes, sums and shapes that aren't finite are checked at run time, and a bad one stops the
program.

Tested, in every frame of all 18 body shapes that a name can give:
- The drawn pattern moves downstream, and never so far in a frame that it seems to go backward: on
  the river, on its lake and on the river that it nods ahead. The foam keeps pace with it, and the
  spring's ripples spread outward.
- The river is one ribbon that never folds or crosses itself, and its lake lies clear of it.
- The frame after a loop's last is its first, and the picture changes no more at that step than it
  does on average. No bend jumps except the one that's cut off. Nor does the lake, which only comes
  from that bend and only goes once it has soaked away.
- In a procession too, the pattern runs downstream on one ribbon that lies clear of its lake. A
  river that shuffles, nods, passes or enters never jumps or moves backward, and each step ends on
  the frame that the next starts from. Its eyes are shut before it's in the sea, and the lake that
  it leaves has soaked away by that step's end. No two rivers touch, whatever their shapes.

Tested for every procession, of 1 to 12 names with any of them nodded ahead:
- The timetable matches a plain model of the steps.

Tested on examples:
- Rivers that people have don't change. src/known_rivers.tests records the choices for 3,000 names,
  eleven whole sheets and every motif, and eleven 512 tiles, a queue and a procession's last frame.
- No command's output changes when invisible marks are added to a name. A sheet's file name keeps
  letters, digits and the accents and vowel signs on them.
- A curly apostrophe or a no-break space changes only a picture's title, and `--ahead` and repeats
  take it for the plain one.
- The print stays between the banks. Sheets, stories, queues and SVG keep the frames in order.
- Nobody in a queue is hidden by another, for up to 14 names.
- Sea tiles match at their edges pixel by pixel and have no holes, for up to 101 names.
- So do tiles of twelve other sizes and families, with wide, tall and crowded waves, and there
  everyone's motif is whole, upright, unstretched and uncovered. The numbers of columns and rows
  match a search of every grid, for 100 sizes and 15 families.
- In three drawn tiles, no motif is next to itself. Waves are shared evenly at every 16th width and
  height, for up to 12 names, and up to 1536x1536 for 60.
- A line break in a name is a space in a timetable, and no other character is changed there.
- Everyone's own motif is whole, upright and uncovered in a 512 tile of up to 256 names, in a
  queue's sea for up to 100, and in the sea that a river has just entered. In a fuller tile each
  still has a wave, but a motif is under 16 pixels across, and for thousands it's too small to make
  out.
- In every frame of processions of 1, 3 and 12 names, each river is in one place, goes only forward
  and leaves only under the waves, and the sea has everyone who has gone in and nobody who isn't yet
  in the water. That those motifs are uncovered is checked in some frames, and so is that a still
  is the moving picture's frame.
- In the last frame, for each number of names, all 36 dyed waves are whole, and nobody has more than
  twice as many as anyone else.
- A procession's SVG is under 8 MB a name, in the busiest cloth.
- A 4096x4095 sea's SVG is within the figures above, for up to 40 names with the busiest motif.

Pixels are checked as the PPM painter paints them. No test opens an SVG in a browser.
