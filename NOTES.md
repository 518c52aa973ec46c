# Notes

## Rules that must always hold
1. A new gill starts only where the gap exceeds the spacing that I chose.
2. Gills never cross.
3. No spores are released from the stem.
4. A longer night keeps every spore of a shorter one in the same place. On a plate, that holds whether one cap rests longer or all do.
5. The gills or pores fill the cap that I described, and stay inside it, however sudden its dips.
6. The diagram shows the underside that made the print. So when several runs save to the same two files, however they're spelled, the pair that's left is from one run.
7. Saved pictures don't change: the same description gives the same two pictures, byte for byte, in every run and in every later version.
8. With no roughness, the rim passes through every radius that I give, and stays between each neighboring pair.
9. A stem that I didn't place is always inside the cap.
10. A cap on a plate has exactly the underside that it has alone, moved and turned. At the same pixels to a millimeter it has the same tone too, except that a very small lone print is a little darker.
11. Adding, moving or removing a cap never changes another's spores, except those that its stem stops. The order of the lines never changes the print.
12. An accepted plate has one cap for each place that its file gives outside comments, and no two of them overlap.
13. No two caps on a plate get the same chosen seed, and writing a cap's reported seed on its line changes neither picture.

## Other rules

### The cap
- The spacing is a threshold, and not the usual gap. So a gap that has just been split is narrower than the spacing.
- A gill puts up with a gap that's 5% to 45% over the spacing, so that new gills don't all start together.
- No gill starts within a spacing of the rim, even if that leaves bare wedges on a very coarse cap, as with `--spacing 20`.
- Gills don't fork within three spacings of the stem's center, or into a gap that needs more than one new gill. Shorter gills start there, even with `--forking 100`.
- For pores, the spacing is the least distance between their centers, and `--forking` has no effect.
- A gill ends at a notch in the rim, however narrow, and shorter ones start beyond it if they have room. A pore beside one shrinks or closes.
- A named outline's curve may swing past its own radii, so typing those radii in gives a slightly different rim.
- The rim is drawn as 720 or more short straight pieces, with an end on each radius. So a sudden step among scores of radii turns too tightly to look rounded, and 720 or more radii are joined directly.
- The stem's center has to be inside the rim, but its side may stick out.
- If roughness leaves a fan's usual place for the stem outside the rim, the stem goes four fifths of the way down from the point that the radii start at to the rim, as on a smooth fan. A usual place that's only just inside is kept.

### The pictures
- The diagram isn't mirrored, as a cap that's turned over would be.
- Every stem's patch stays blank, even in a draft. A pixel that's only partly under a stem still gets the spores that land beside it.
- Hours are rounded to whole minutes, and the cap sheds at a steady rate. Zero hours leave bare paper.
- `--pixels` and the draft don't change the underside. A larger picture has more and finer spores, so "the same place" compares two nights whose other options are the same.
- A draft lengthens a single cap's sheet downwind, but not a plate's. Spores that blow past the edge are lost.

### Plates
- A line is split as a shell would split it, so a backslash escapes the next character. A comment may be indented, but can't follow a cap on its line, where `#` begins a color.
- A line ends with a line feed, a carriage return, or the two in that order. One that isn't UTF-8 is a bad line, unless it's a comment. A byte order mark at the start of the file is skipped.
- A line can't turn off a `--pores` that's on the command line.
- A refused plate gets a message for each line at fault, with the first thing that's wrong with it. A line that overlaps a refused one is at fault too, if that one's cap fits the sheet. Too many caps get just one message, which names the line of the 101st.
- A chosen specimen that doesn't fit is refused, and no other seed is tried. The refusal doesn't give its seed.
- A chosen seed is 16,008,001 × batch + 4,001 × down + right, where down and right are the cap's `--at` in quarters of a millimeter, rounded down. If that doesn't fit in a signed 64-bit number, it wraps around.
- A plate's pixels are square, and start at the sheet's top left corner. So rounding the shorter side moves the pictures' right or bottom edge by up to half a pixel. Whether a cap fits goes by `--sheet`, and not by that edge.
- Each cap's eddies and the length of its wisps come from its own seed and size, as they do alone.
- Colors mix by averaging their red, green and blue, as CSS writes them. A cap with `--hours 0` still counts toward the default paper.
- In the diagram, a cap's lines are as thin as in its own diagram with no draft. The scale bar is in the bottom left corner, on top of any cap that's there.

### Options and saving
- An option that's repeated has its last value, except for a line's `--at`.
- A refusal that exits with 2 comes before a missing folder. A full disk, or a file or folder that can't be written, is found only after the spores have fallen.
- One file named for both pictures is refused before anything is saved. But on a disk that ignores case, two spellings of a new name are refused only after the diagram is saved there.
- Existing pictures are replaced only once both new ones are written out, the diagram just before the print. Only a kill or a disk fault in that moment leaves one new and one old. A print that goes down a pipe is sent before the diagram is saved.
- Runs take turns by an `flock` on one of the pictures' folders, so one also waits for any other program that holds that lock, and says so after ten seconds. There are no turns if either picture goes to a pipe or a device, if its folder can't be read, or if the disk has no locks. On a network disk, they may only hold on one machine.
- A run that's killed while saving may leave a hidden file, which the next save of that picture removes.
