# Reviews

## 2027-01-06, at 4358464: no bug found

Tried on the built program:
- **Sizes.** 21 odd values of `--size`, and 200 random sizes and families, which all came out at
  their size and filled. 120 pictures matched the build from before `--size` byte for byte, as did
  the seas among them with `--size 512x512`.
- **Seams.** Four PPM tiles laid side by side, and 14 SVG tiles of up to 4096x4096 in Chromium.
- **Sheets.** For 200 names, every act starts from the same pixels, and no cell cuts off its river
  in an act that loops.
- **Processions.** For 5 and 12 names with `--ahead`, every `--frame` has the moving SVG's shapes
  in the same places. Of 17 frames sought in Chromium, nine matched their stills exactly, and the
  rest differed slightly in under 0.1% of their pixels. Both stay on their last frame.
- **Names.** Several scripts and cases, XML, bytes that aren't UTF-8, 100,000 letters, and 126
  spaces, controls and format characters at a name's ends. Also the ends of `--seed` and `--frame`.
- **Files.** Odd endings, links, a missing folder, a full disk, and `all` with `../x`, a long name
  and a repeat.
- **Crowds.** 20,000 names at 256x257, 1,000 at 4096x4001 and a queue of 100, each within 6 seconds.

### For the owner to decide
README.md or NOTES.md names each of these, so none is counted as a bug.
1. **A larger tile can have fewer waves,** though the ticket says more. NOTES.md asks about this for
   17 names, but seven are enough: `sea 1 2 3 4 5 6 7` has nine waves with motifs at 340x256, and
   eight at 344x256. Nobody is left out.
2. **Nothing limits a large sea's cost.** 1,000 names at 4096x4001 take 1.8 GB of memory and make a
   320 MB SVG, with no warning. README.md's 6 MB for "a few names" holds for three, but six make
   16 MB.

These can still surprise a user, but the owner has settled them: `sea Eve Ian` is byte for byte
`sea Eve`; IŞIK and Işık are two names; and `--out sea.pdf`, `--out sea.webp` or a link named `.svg`
to a `.ppm` file gets SVG with no warning.

### What's called proved
Each item in README.md has claims behind it. Some could be read as saying more, so README.md now
says that these are only tested: that each command draws from the names and seed that it's given,
that a river stays the same between versions, how many waves the 512 tile has, that drawn tiles have
no seam, and that `all` gives each picture its own file.

## 2027-01-06, at 94b1731: no bug found

A second review of the same code, which looked where the first didn't. Tried on the built program:
- **Commands against each other.** For 30 families of 1 to 10 names with random seeds, every file
  from `all` matched `sheet`, `sea` or `queue` byte for byte. Every frame of their queues and
  stories was the right cell of that name's sheet, in order.
- **Playing in Chromium.** A story and queues of 5 and 30 names, for 12 seconds each: every river
  always showed exactly one frame, even as its loop restarted. Also a story, a queue and a
  procession scaled in `<img>`, and two tiles as CSS backgrounds at 125%, with no seam to be seen.
- **SVG against PPM.** A sheet in Chromium was within 31 of 255 of its PPM in 99.7% of its pixels.
- **Unicode.** All 15,370 characters of Unicode 14 that have another case or composition: only ı
  made two names, as README.md says. With every character but NUL in a name, the SVG stayed
  well-formed and the timetable exact. Also file names from 80 four-byte letters.
- **Saves that go wrong.** SIGINT, SIGTERM, SIGKILL or a file size limit during a save left the old
  file whole. Eight runs saving one file at once, and four of `all` to one folder, left whole files.
  `all` refuses a link among its files, and spares the target. Also 21 odd paths for its folder.
- **Command lines.** 40 with options repeated, misplaced or empty, or names that look like commands
  or options.
- **Sameness.** Three locales and a single core gave the same sheet. `stet build` and `stet release`
  gave the same bytes for each of the five pictures, in both formats.
- **README.md's figures.** Among 3,000 names, one pair in 1,546 shares a sea. A queue of 500 takes
  6 seconds, 3.3 GB of memory and 724 MB of SVG. Both are as it says.

### For the owner to decide
NOTES.md allows each of these, so neither is counted as a bug. The first review's two still stand.
1. **Names that look the same can get different rivers,** with no warning. N'Dri and N’Dri, with the
   curly apostrophe that phones type, are two names. So are Nana Akua with a plain space and with a
   no-break one (U+00A0), so `--ahead` can say that "Nana Akua" isn't in a queue that seems to hold
   her. Joining them would change rivers that people have, against rule 7.
2. **Running `all` again can leave two different sheets for one name.** `all Ama Kofi --out family`
   and then `all Kofi Ama --seed 7 --out family` leave both 1-ama.svg and 2-ama.svg. Only the second
   matches the folder's sea and queue, and nothing says so.
