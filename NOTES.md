# Notes

## Open questions
- **Is it all right that a very small lone print is darker than the same cap on a plate, even at the same pixels to a millimeter?** Alone, a cap's spores are rounded up to a whole number each minute. At 50 pixels that makes about 4% for a round cap, and 11% for a thin one. Mending it would change saved pictures, so it stays, and README.md gives the figures.

## Rules that must always hold
1. A new gill starts only where the gap exceeds the spacing that I chose.
2. Gills never cross.
3. No spores are released from the stem.
4. A longer night keeps every spore of a shorter one in the same place.
5. The gills or pores fill the cap that I described, and stay inside it, however sudden its dips.
6. The diagram shows the underside that made the print, and the same description always gives the same pictures.
7. With no roughness, the rim passes through every radius that I give, and stays between each neighboring pair.
8. A named outline keeps giving the same two pictures, byte for byte.
9. A cap on a plate has exactly the underside that it has alone, moved and turned. Adding, moving or removing another cap never changes its spores, except those that the other's stem stops.
10. No two caps on a plate overlap, and the order of the lines never changes the print.
11. On a plate, a longer night for one cap or for all keeps every spore in the same place.
12. No two caps on a plate get the same chosen seed.
13. Writing a cap's reported seed on its line changes neither picture.
14. An accepted plate has one cap for each place that its file gives outside comments.
15. A stem that I didn't place is always inside the cap.
16. A cap on a plate has the tone that it has alone at the same pixels to a millimeter, apart from the open question above.
17. When runs save to the same two files, however they're spelled, the pair that's left is from one run.

## Other rules
- The spacing is the threshold that a gap has to exceed, and not the usual gap. So a gap that has just been split is narrower than the spacing.
- The diagram isn't mirrored, as a cap that's turned over would be, so that it can be laid over the print.
- Every stem's patch stays blank, even in a draft. A pixel that's only partly under a stem still gets the spores that land beside it.
- No gill starts within a spacing of the rim, even if that leaves bare wedges on a very coarse cap, as with `--spacing 20`.
- A named outline's curve may swing past its own radii, so typing those radii in gives a slightly different rim.
- The rim is drawn as 720 or more short straight pieces, with an end on each radius. So a sudden step among scores of radii turns too tightly to look rounded, and 720 or more radii are joined directly.
- A gap is measured along the ring around the stem. A gill puts up with one that's 5% to 45% over the spacing, so that new gills don't all start together.
- For pores, the spacing is the least distance between their centers, and `--forking` has no effect.
- Gills don't fork within three spacings of the stem's center, or into a gap that needs more than one new gill. Shorter gills start there, even with `--forking 100`.
- A gill ends at a notch in the rim, however narrow, and shorter ones start beyond it if they have room. A pore beside one shrinks or closes.
- The stem's center has to be inside the rim, but its side may stick out.
- If roughness leaves a fan's usual place for the stem outside the rim, the stem goes four fifths of the way down from the point that the radii start at to the rim, as on a smooth fan. A usual place that's only just inside is kept.
- Hours are rounded to whole minutes, and the cap sheds at a steady rate. Zero hours leave bare paper.
- `--pixels` and the draft don't change the underside. A larger picture has more and finer spores, so "the same place" compares two nights whose other options are the same.
- A draft lengthens a single cap's sheet downwind, but not a plate's. Spores that blow past the edge are lost.
- Existing pictures are replaced only once both new ones are written out, the diagram just before the print. Only a kill or a disk fault in that moment leaves one new and one old. A print that goes down a pipe is sent before the diagram is saved.
- Runs take turns by an `flock` on one of the pictures' folders, so one also waits for any other program that holds that lock, and says so after ten seconds. There are no turns if either picture goes to a pipe or a device, if its folder can't be read, or if the disk has no locks. On a network disk, they may only hold on one machine.
- A run that's killed while saving may leave a hidden file, which the next save of that picture removes.
- One file named for both pictures is refused before anything is saved. But on a disk that ignores case, two spellings of a new name are refused only after the diagram is saved there.
- It exits with 2 for a bad option, a `--stem` outside the cap, a cap on which nothing has room to grow, or one file named for both pictures. Those come before a missing folder. It exits with 1 if a picture can't be saved.
- A full disk, or a file or folder that can't be written, is found only after the spores have fallen.
- A plate's line is split as a shell would split it, so a backslash escapes the next character. A comment may be indented, but can't follow a cap on its line, where `#` begins a color. A line that isn't UTF-8 is a bad line, unless it's a comment.
- An option that's repeated has its last value, except for a line's `--at`.
- A line can't turn off a `--pores` that's on the command line.
- A refused plate gets a message for each line at fault, with the first thing that's wrong with it. Too many caps get just one, which names the line of the 101st.
- A plate's pixels are square, and start at the sheet's top left corner. So rounding the shorter side moves the pictures' right or bottom edge by up to half a pixel. Whether a cap fits goes by `--sheet`, and not by that edge.
- A plate's draft has one strength and one direction, but each cap's eddies and the length of its wisps come from its own seed and size, as they do alone.
- Colors mix by averaging their red, green and blue, as CSS writes them. A cap with `--hours 0` still counts toward the default paper.
- In a plate's diagram, a cap's lines are as thin as in its own diagram with no draft. The scale bar is in the bottom left corner, on top of any cap that's there.
- A chosen specimen that doesn't fit is refused, and no other seed is tried. The refusal doesn't give its seed.
