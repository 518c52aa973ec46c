# Reviews

## 2027-01-07, of 87bd0a0

### Bugs
1. **A plate whose lines end in a bare carriage return silently loses all but one cap.**
   - Input: `printf -- '--at 50,50 --color red\r--at 150,50\r--at 100,200\r' > plate.txt`, and then `sporeprint --plate plate.txt`. That's how a file saved as "Macintosh" text ends its lines.
   - Right answer: a red cap and two rust brown ones, as with `\n` or `\r\n`, or else a refusal that names the line. README.md says that each line is one cap, and that a plate with a bad line is refused.
   - What it did: exited with 0 and no message, and saved one cap, which no line describes. It stands at the last line's place, 100,200, in the first line's red.
   - Two lines that are joined by accident go the same way. `--at 40,40 --size 30 --pores --at 100,100` saves one cap, with pores, at 100,100. And `--at 50,50\n# Next\r--at 150,50\n` saves only the first cap.
2. **A rough fan is sometimes refused for a `--stem` that wasn't given.**
   - Input: `sporeprint --outline fan --roughness 100 --seed 1226`.
   - Right answer: both pictures. Every option is in range, and README.md says that the default stem is placed "to suit the outline". The test "the usual stem is inside the cap" expects that too, for any seed.
   - What it did: printed `sporeprint: --stem is outside the cap`, saved nothing and exited with 2.
   - Of the seeds 1 to 5,000, it happens for 1226, 1527, 2302 and 4635. All four fail at roughness 95 too, and pass at 90.
   - With `--vary`, one such cap refuses the whole plate. A plate of just `--at 180,25`, with `--vary --outline fan --roughness 100 --size 20 --seed 19`, gets `line 1: --stem is outside the cap`. A plate of fifty such fans was refused in 2 of 60 batches.

### For the owner to decide
These are as README.md or NOTES.md says, but could cost a user something.
- **A pale cap almost vanishes beside a dark one,** with no warning, since the default paper is then cream. An ivory cap differs from that paper by at most 14 of 255 in any channel.
- **The smallest nudge can grow another specimen** with `--vary`. Moving a cap from `30,270` to `30.25,270` changes its seed, and the next run replaces the diagram that gave the old one.
- **The scale bar is drawn over a cap** in the bottom left corner, as with `--at 30,270 --size 50` on the default sheet.

### What was tried, and held
- 2,500 random caps, of which 1,888 were accepted, with every named outline, up to 100 spiky radii, and stems anywhere. A separate script measured the saved pictures. No lines crossed each other, the rim or the stem, no wide patch was bare, the stem's patch stayed blank, and a longer night only darkened the print.
- 800 random pairs of turned and notched caps with `--vary`, in batches up to the largest seed. Refusals for an overlap or for the sheet's edge agreed with plain geometry. Reversing the lines kept the print, and writing in the reported seeds kept both pictures, in another batch too.
- Numbers at and past their limits, odd colors, and plates with CRLF, byte order marks, control characters and unknown options.
- Saving through links, pipes and redirected output, to odd names and missing folders, and Ctrl-C while the spores fall.
- Large inputs. The largest, finest cap took 36 s for 72 hours in a full draft, and fifty caps of 3,600 radii took 2 s.
- Looking at the README's plate, and at both pictures of eight odd caps.

## 2027-01-07, second review, of fdbae43
The code hasn't changed since the review above, whose two bugs are still there.

### Bugs
1. **A cap with fine pores prints darker on a plate than it does alone.**
   - Input: `sporeprint --size 50 --pores --spacing 0.3`, and then the same with `--plate plate.txt`, whose one line is `--at 100,100`.
   - Right answer: the same tone in both. README.md says that a plate shows each cap "in the tone that it has alone", as the plate's ticket asked, and names no exception.
   - What it did: the mean color from 7.5 to 20 mm around the stem's center is 161,135,119 alone, and 140,108,91 on the plate. That's plain to see, and is the tone of the lone cap after 20 hours, not 10. With `--sheet 594,841` it's 131,98,80. Seeds 2, 3 and 4 differ as much.
   - With black spores on white paper, that cap hides 23% more paper on the default sheet than alone, and 14% more at `--spacing 0.5`. The default cap hides only 2% more, so caps on one plate also shift against each other.
   - The tones do agree where the pixels are the same size, as with `--pixels 350` for the lone cap. That's the only comparison that the test "a cap hides as much paper on a plate as alone" makes. If it's all that was meant, README.md should say so.
2. **Two runs at once can leave one's print beside the other's diagram.** It's minor, since they have to be saving to the same names.
   - Input: `sporeprint --seed 1 --pixels 200 & sporeprint --seed 2 --pixels 200; wait`, in one folder.
   - Right answer: both pictures from one run, or a failure. NOTES.md says that the diagram shows the underside that made the print, and that "only a kill or a disk fault" leaves one new picture and one old.
   - What it did: in 14 of 200 tries, print.ppm was of one seed and underside.svg of the other. Both runs exited with 0, and gave no message.

### For the owner to decide
- **A mistyped folder is found only after all the work.** `--pixels 6000 --draft 50 --print nodir/x.ppm` ran for 53 s, and then exited with 1 and saved nothing.
- **A plate's diagram has no size in millimeters.** Its width and height are in pixels, so at 96 to the inch, the default 210 by 297 mm sheet is 299 by 423 mm. The caps are at one scale and the scale bar is right, but their "true size" has to be set by hand.
- **A lone cap's wisps are cut off square,** as NOTES.md allows. With `--draft 100 --draft-toward 90 --hours 72`, they're still dark at the picture's edge.
- **A plate can cost more than README.md suggests.** A hundred 10 mm caps at 6000 pixels took 172 MB on a square meter, but 305 MB on the default sheet, and 684 MB and 16 s on one of 120 by 120 mm. A hundred needles of 400 mm, with the finest pores, cover little paper but were stopped after 150 s.

### What was tried, and held
These used the release build.
- 6,000 caps, alone or on a plate, with their options at or between the limits and up to 721 radii. 2,265 were accepted and the rest refused with 2. None panicked, took over 8 s, or drew a number that isn't finite.
- 400 turned caps whose options were split at random between the line and the command line. Each had exactly the lines of its own diagram.
- A 400 mm cap of 714,016 pores at the finest spacing. None of a sample of 8,000 touched a neighbor.
- README.md's plate with `--vary` in 30 batches, and its diagram in a browser. Four close grids of fifty caps were accepted in all of 40 batches each.
- Saving under a limit on file size, to named pipes and devices, to names that end in a slash or are too long, and through dangling or looping links. Each failure left both earlier pictures alone. A run that's killed while saving leaves a hidden file, which the next run removes.
- Plates from a pipe, in UTF-16, or with a word processor's quotes, dashes and spaces. The first is read, and the others are refused by line. Redirecting a picture onto the plate's file is refused.
