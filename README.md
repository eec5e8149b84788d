# Rivers in a Queue

This is a command that makes sprites from names. Each name becomes a patient river, dressed in
wax-print cloth, which folds into meanders while it waits for the sea and sets down an oxbow lake
like luggage. A family's names also make one shared cloth, a sea tile with everyone's motif on it.

## Making a family's pictures

Build the program, and give it some names and a folder:

    stet release -o out/rivers
    out/rivers all Ama Kofi Esi --out family

That makes five files, which you can open in a browser:

| File in `family` | What it shows |
|-|-|
| `1-ama.svg`, `2-kofi.svg`, `3-esi.svg` | Each is one river's animation sheet. |
| `sea.svg` | This is the sea tile, 512 pixels square, which repeats without a seam. |
| `queue.svg` | The three rivers wait by the sea, in a picture that moves. |

The same name and seed always give the same river. The seed is 0 unless you give another with
`--seed`, which gives every name another river.

The other commands each make one picture, which they print, or save with `--out`:

    out/rivers sheet Ama > ama.svg                # one animation sheet
    out/rivers sea Ama Kofi Esi --out sea.ppm     # the sea tile, as PPM
    out/rivers sea Ama --size 1080x1920 > a.svg   # or one that fills a phone's screen
    out/rivers queue Ama Kofi Esi > queue.svg     # all of them, waiting by the sea
    out/rivers play Ama --seed 7 > story.svg      # one river's whole story, moving
    out/rivers play Ama --act nod > nod.svg       # or one act of it
    out/rivers procession Ama Kofi Esi > in.svg   # all of them, going in one by one

## The sheet

A sheet holds the frames of four acts. Its cells are 384 x 288 pixels, eight to a row, in reading
order. Play them at 10 frames a second. Every act starts from the same frame, so any act can follow
one that loops.

| Act | Rows | Frames | Loops | What happens |
|-|-|-|-|-|
| wait | 1-4 | 32 | yes | Its bends deepen as it dozes, until one pinches off and is set down |
| shuffle | 5-6 | 16 | yes | It takes a step on the spot, so slide the sprite forward as it plays |
| nod | 7-9 | 24 | yes | It makes room for a smaller river, and nods it ahead |
| enter | 10-11 | 16 | no | It stretches into the sea with its eyes closed, and its motif spreads |

A sheet is 4 to 6 MB as SVG. A queue takes about 1.5 MB of file and 7 MB of memory for each name.

## The sea

`sea --size WxH` draws the tile W pixels wide and H high, each from 256 to 4096. Without it the tile
is 512x512, which is also what `all` saves. Copies of a tile join without a seam at any size.

A larger tile has more waves, not larger ones. A whole number of them has to fit each way, so at
most sizes they're a little smaller than in the 512 tile, and a little oval. Motifs keep their
shape. A small tile with many names shrinks its waves until there's one for everyone.

With two or more names, nobody's motif is next to itself in a row or a column, even where tiles
join. For two names that takes an even number of waves each way. The 512x512 tile is exempt, since
people have kept it as it is.

<!-- src/sea.tests checks the two SVG figures below. If you change one, change it there too. -->
At the largest sizes, up to 20 names take about 2 seconds and 160 MB of memory, and the file is
50 MB as PPM or at most 20 MB as SVG. A crowd has smaller waves, so past 20 names each takes up to
0.8 MB of SVG, and adds about 2 MB of memory.

## The procession

`procession` shows up to 12 different names going into the sea, the first name first. It plays once,
at 10 frames a second, and stays on a last frame that has only the family's sea. Each step lasts 32
frames. Up to four places are in view, and the rest of the queue comes in from the left.

- `--ahead NAME` has the front river nod that one ahead, once it's in second place. It may be given
  several times, for anyone but the first.
- `--frame N` draws one frame as a still, counting from 0.
- `--timetable` prints each step's first frame instead of a picture, and can't go with `--frame`,
  `--format` or `--out`.

This prints a timetable, and then saves the last frame:

    $ out/rivers procession Ama Kofi Esi --ahead Esi --timetable
    0 everyone waits
    32 Ama enters
    64 the queue moves up
    96 Kofi nods Esi ahead
    128 Esi enters
    160 Kofi enters
    192 the end
    $ out/rivers procession Ama Kofi Esi --ahead Esi --frame 192 --out card.ppm

The picture is 432 pixels high, and from 1020 wide for one name to 2172 for four or more. For each
name, the SVG takes about 4.5 MB of file, never more than 8, and about 25 MB of memory. A browser
may need a quarter of a minute to open the largest.

## Formats and files

Pictures are SVG, or PPM with `--format ppm`. Sprites have a transparent background in SVG, and a
plain cotton one (#f4e9d0) in PPM.

If `--out` is a file that ends in `.svg` or `.ppm`, that chooses the format, and `--format` can't
name the other one. The endings `.png`, `.jpg`, `.jpeg` and `.gif` are refused. Only the name that's
given to `--out` counts, so with `> sea.ppm`, or a link to such a file, say `--format ppm`.

`all` replaces its own files and removes nothing. If the folder has other numbered sheets in the
same format, such as `1-ama.svg` from a run in another order, it names each on standard error as not
from this run. It says so too if it can't list the folder. Neither is a failure.

## Names

Case, spaces at its ends and how an accent was typed make no difference to a name's river. Nor do the
invisible marks that pasting often adds, which NOTES.md lists. A curly apostrophe (U+2018 or U+2019)
counts as a plain one, and so does a no-break space (U+00A0 or U+202F), so N’Dri has N'Dri's river.
Titles, timetables and messages keep those as you typed them. A blank name is refused.

## Limits

- The rivers are silent, so there's no WAV.
- Lakes don't pile up: the old one soaks away while the next bend deepens. The waiting loop starts
  again without a jump, but doesn't ease to a rest first.
- Turkish İ and ı aren't matched by case, so IŞIK and Işık are two names, with two rivers.
- No other look-alikes are joined. The letter ʼ (U+02BC) isn't an apostrophe, each kind of dash is
  its own character, and two spaces inside a name aren't one.
- About one pair of names in 1,500 shares a motif and its dyes, as Eve and Ian do, so their sea
  looks like one person's, in a procession too. Try another `--seed`.
- A tile's motifs shrink as names are added, and a larger tile doesn't enlarge them. Past 256 names
  they're under 16 pixels across, or past 64 names at 256x256. For thousands they're too small to
  make out.
- The river that's nodded ahead in a sheet or a story is a stranger, and none of the names given.
- A moving picture as PPM is only its first frame, which for `play` is the same in every act. Only a
  procession has `--frame`.

## What's proved, and what's only tested

The proofs cover the program's plans, and not its drawing. These hold for every input, unless the
program stops with an error:

- Spellings that count as one name give the same river for a seed. An invisible mark, a curly
  apostrophe for a plain one or a no-break space for a plain one never changes it.
- Given the river's length in each frame, its pattern is planned to move downstream at both ends,
  and to end each loop at the head as it began.
- Each act has enough frames to fill whole rows of a sheet.
- Every name, and no other, has a wave in the plan of a tile or of a queue's sea.
- A wave that hangs over a tile's edge is the same person's at the opposite edge. With two or more
  names, at any size but 512x512, neighbors in a row or a column are never the same person's.
- A tile has the size that was read from `--size`, and no planned wave is wider or taller than in
  the same names' 512 tile.
- In a procession's plan, everyone enters exactly once, and has a wave that's dyed in that step.
- A command that saves one picture never picks PPM for an `--out` that ends in `.svg`, SVG for
  `.ppm`, or either for an ending that's refused above.
- `all` only succeeds after one good save for each name and two more, and never removes or renames
  a file.

It's only tested that each command makes those plans from what you typed, draws them correctly and
writes the right files. Which spellings count as one name, which characters are invisible marks, the
order of a procession's steps and even shares of the waves are only tested too.

The tests follow all 18 body shapes through every frame, to see that the drawn pattern flows
downstream, the river stays one ribbon and no loop jumps. On examples, they check that tiles have no
seam, that everyone's motif can be seen, and that 3,000 known rivers and eleven known tiles haven't
changed. Pixels are checked as they're painted for PPM, and no test opens an SVG in a browser.

`stet prove --list-claims` lists every claim, and `stet test --scripts` runs the tests.
