# Reviews

## 2027-01-07, of 87bd0a0

### Bugs
1. **A plate whose lines end in a bare carriage return silently loses all but one cap.**
   - Input: `printf -- '--at 50,50 --color red\r--at 150,50\r--at 100,200\r' > plate.txt`, and then `sporeprint --plate plate.txt`. That's how a file saved as "Macintosh" text ends its lines.
   - Right answer: a red cap and two rust brown ones, as with `\n` or `\r\n`, or else a refusal that names the line. README.md says that each line is one cap, and that a plate with a bad line is refused.
   - What it did: exited with 0 and no message, and saved one cap, which no line describes. It stands at the last line's place, 100,200, in the first line's red.
   - Two lines that are joined by accident go the same way. `--at 40,40 --size 30 --pores --at 100,100` saves one cap, with pores, at 100,100. And `--at 50,50\n# Next\r--at 150,50\n` saves only the first cap.
2. **A rough fan is sometimes refused for a `--stem` that wasn't given.**
   - Input: `sporeprint --outline fan --roughness 100 --seed 1226`.
   - Right answer: both pictures. Every option is in range, and README.md says that the default stem is placed "to suit the outline". The test "the usual stem is inside the cap" expects that too, for any seed.
   - What it did: printed `sporeprint: --stem is outside the cap`, saved nothing and exited with 2.
   - Of the seeds 1 to 5,000, it happens for 1226, 1527, 2302 and 4635. All four fail at roughness 95 too, and pass at 90.
   - With `--vary`, one such cap refuses the whole plate. A plate of just `--at 180,25`, with `--vary --outline fan --roughness 100 --size 20 --seed 19`, gets `line 1: --stem is outside the cap`. A plate of fifty such fans was refused in 2 of 60 batches.

### For the owner to decide
These are as README.md or NOTES.md says, but could cost a user something.
- **A pale cap almost vanishes beside a dark one,** with no warning, since the default paper is then cream. An ivory cap differs from that paper by at most 14 of 255 in any channel.
- **The smallest nudge can grow another specimen** with `--vary`. Moving a cap from `30,270` to `30.25,270` changes its seed, and the next run replaces the diagram that gave the old one.
- **The scale bar is drawn over a cap** in the bottom left corner, as with `--at 30,270 --size 50` on the default sheet.

### What was tried, and held
- 2,500 random caps, of which 1,888 were accepted, with every named outline, up to 100 spiky radii, and stems anywhere. A separate script measured the saved pictures. No lines crossed each other, the rim or the stem, no wide patch was bare, the stem's patch stayed blank, and a longer night only darkened the print.
- 800 random pairs of turned and notched caps with `--vary`, in batches up to the largest seed. Refusals for an overlap or for the sheet's edge agreed with plain geometry. Reversing the lines kept the print, and writing in the reported seeds kept both pictures, in another batch too.
- Numbers at and past their limits, odd colors, and plates with CRLF, byte order marks, control characters and unknown options.
- Saving through links, pipes and redirected output, to odd names and missing folders, and Ctrl-C while the spores fall.
- Large inputs. The largest, finest cap took 36 s for 72 hours in a full draft, and fifty caps of 3,600 radii took 2 s.
- Looking at the README's plate, and at both pictures of eight odd caps.
