# Overnight Spore Prints

A mushroom cap that's left on paper overnight drops its spores in a dusty image of its underside. `sporeprint` makes such prints for illustrators. You describe an imaginary cap, and it grows the gills or pores and lets their spores fall.

It saves two pictures: the print, as print.ppm, and a diagram of the underside, as underside.svg. They have the same frame, so you can lay one over the other.

## Printing a cap
Build the program, and then print the default cap, which takes a second or two:

    stet release -o out/sporeprint
    out/sporeprint

Options change the cap, its colors and its night:

    out/sporeprint --outline fan --color lavender --draft 35 --draft-toward -30
    out/sporeprint --outline wavy --forking 100 --spacing 2.5 --color '#b5761a' --hours 12
    out/sporeprint --pores --color '#5a5020' --print bolete.ppm --diagram bolete.svg
    out/sporeprint --outline 40,46,38,30,34,44 --stem 8,-5 --color ivory --paper navy

The last example draws its own outline. The rim is a smooth curve through those radii, and between two equal ones it's an arc of a circle. Roughness then makes it uneven, and may take it past the radii. `--size` and `--stem` go by the finished cap.

In the diagram, gills that start at the stem are dark brown, shorter ones are tan and forks are red. Each kind is a named group in the SVG.

## Printing a plate
A plate shows several caps on one sheet, each at its true size. Save this as woodland.txt:

    # Woodland
    --at 62,68 --size 90 --color '#b5761a' --outline wavy --forking 100 --spacing 2
    --at 128,58 --size 20 --spacing 0.6 --color '#402030'
    --at 165,105 --size 45 --outline kidney --turn -50 --color "rgb(110, 60, 90)"

    # The small cap sits in the large one's notch.
    --at 70,170 --size 70 --outline 40,40,40,40,40,40,40,40,40,40,40,2 --turn 90 --seed 3
    --at 97,155 --size 10 --spacing 0.5 --color black

    --at 135,255 --outline fan --turn 30 --hours 6
    --at 45,250 --size 50 --pores --color '#5a5020' --seed 4

Then run:

    out/sporeprint --plate woodland.txt --draft 40 --draft-toward 80

Each line is one cap. Blank lines and those that begin with `#` are skipped, and quotes hold a word together.
- Every line needs `--at RIGHT,DOWN`, just once. It places the stem's center, in millimeters from the sheet's top left corner.
- `--turn DEGREES`, from -360 to 360, turns the cap clockwise about its stem's center.
- A line may also have `--outline`, `--size`, `--roughness`, `--stem`, `--stem-width`, `--spacing`, `--forking`, `--pores`, `--color`, `--hours` and `--seed`. On the command line, those set the defaults for every line.
- The other options belong to the whole sheet, and go only on the command line.

One draft blows across the sheet, however a cap is turned. Wisps may drift beneath another cap, but never under its stem, and colors that meet mix in proportion to their spores. The default paper is charcoal only if every cap's spores are pale.

A plate is refused if it has a bad line, a cap that would be refused alone, a rim or stem past the edge of the sheet, or two caps whose real shapes overlap. The program then names the lines at fault.

In the diagram, the cap on line 3 is a group named `line-3`. It holds `line-3-cap`, `line-3-stem`, and either `line-3-pores` or `line-3-full-gills`, `line-3-short-gills` and `line-3-fork-gills`.

### Different specimens
Two lines with the same options grow the same specimen. With `--vary`, each line that has no `--seed` gets one of its own. The command line's `--seed` then picks the batch, so try another for other specimens, or if one of them doesn't fit:

    out/sporeprint --plate woodland.txt --vary --seed 2

Each cap's group in the diagram then begins with its seed. Here the first has `<title>seed 33104522</title>`. To keep that specimen in any batch, write `--seed 33104522` on its line.

A chosen seed depends only on the batch and the cap's `--at`. So you can reorder the lines, add or remove caps, or change a cap's hours, and every seed stays. But **moving a cap may grow another specimen,** so write its seed on its line first if you like it.

## The options
| Option | What it sets | Range | Default |
|-|-|-|-|
| `--outline` | `round`, `oval`, `wavy`, `kidney` or `fan`, or your own radii at equal angles, clockwise from the top. Only their proportions matter | 3 or more radii, 0.1 to 1000 | round |
| `--size` | the cap's width or height, whichever is longer | 5 to 400 mm | 80 |
| `--roughness` | how uneven the rim is | 0 to 100 | 30 |
| `--stem` | how far right and up the stem is from the middle of the cap | inside the rim | to suit the outline |
| `--stem-width` | the stem's diameter | 0.5 to 400 mm | 15% of the size |
| `--spacing` | the gap that has to be exceeded before a new gill or pore starts | 0.3 to 50 mm | 1.2 |
| `--forking` | the chance that a gap is filled by a fork, and not by a shorter gill | 0 to 100 | 15 |
| `--pores` | pores in place of gills | | |
| `--color` | the spores' color | an opaque CSS color | rust brown |
| `--paper` | the paper's color | an opaque CSS color | cream, or charcoal for pale spores |
| `--hours` | how long the cap rests | 0 to 72 | 10 |
| `--draft` | how strong the draft is | 0 to 100 | 0 |
| `--draft-toward` | where it blows to, clockwise from the top | -360 to 360 degrees | 60 |
| `--seed` | which specimen grows, or with `--vary`, which batch of them | a whole number | 1 |
| `--pixels` | the longer side of the pictures | 50 to 6000 | 1600 |
| `--print`, `--diagram` | where the pictures are saved | | print.ppm, underside.svg |
| `--plate` | a file of several caps to lay out on one sheet | 1 to 100 caps | |
| `--sheet` | the plate's width and height | 20 to 1000 mm each | 210,297 |
| `--vary` | a different specimen for each of a plate's caps | | |

## When something goes wrong
The program exits with 2, and saves nothing, if it refuses what you asked for. It refuses a bad option, a `--stem` outside the cap, a cap on which nothing has room to grow, and one file named for both pictures. It also refuses a plate that's at fault, or has no caps or too many, and it won't save a picture over the plate's file.

It exits with 1 if the plate's file can't be read, or a picture can't be saved. If a picture's folder is missing, or its name is itself a folder, you hear before any spores fall.

You can start several runs at once. They take turns to save, so if they name the same two files, the pair that's left is from one of them.

## Time and memory
A lone cap's time grows with the hours and with the picture's area. Ten hours at 6000 pixels take about 20 seconds, and longer in a draft.

A plate's time and memory grow with the number of pixels that its caps cover, and with the number of their gills or pores.
- On a sheet of a square meter, a hundred 10 mm caps at 6000 pixels take 2 seconds and under 200 MB.
- On the default sheet, the same caps cover more of those pixels, and take about 3 seconds and 300 MB.
- A square meter that's packed with pores at the finest spacing takes up to about a minute, and over 5 GB.

## Tone and pixels
A cap has no single tone. Coarse pixels spread its spores over the pale lines under its gills or between its pores, so it prints darker. A plate usually has coarser pixels than a lone print: the default one has 5.4 to a millimeter, where a 50 mm cap alone has 24.6.

This is how much more paper a cap hides on the default sheet than alone at the default 1600 pixels. It was measured with `--size 50`, in black on white, after ten hours.

| The plate's `--pixels` | Pixels to a mm | Pores, `--spacing 0.3` | Gills, `--spacing 0.3` | Pores, default spacing | Gills, default spacing |
|-|-|-|-|-|-|
| 800 | 2.7 | 31% | 7% | 12% | 5% |
| 1600 | 5.4 | 23% | 6% | 4% | 2% |
| 3000 | 10.1 | 10% | 4% | 1% | 0.5% |
| 4500 | 15.2 | 4% | 2% | 0.3% | 0.2% |
| 6000 | 20.2 | 1.3% | 0.7% | 0.1% | 0.1% |

**To bring a plate near the lone print's tone,** give it about 15 pixels to a millimeter for the finest pores, which is `--pixels 4500` on the default sheet. That's within 4% for this cap, and 6000 is within 2%. At the default spacing, 3000 is within about 1%. A smaller cap has finer pixels alone, so at 20 mm the finest pores are still 4% darker at 6000. A large one has coarser pixels alone, and can be paler on a fine plate. A sheet that's over 400 mm long can't reach 15 pixels to a millimeter.

**To preview a cap's tone on your plate,** print it alone with no draft, and with `--pixels` set to 1.3 × its size × the plate's pixels ÷ the sheet's longer side. For a 50 mm cap on the default plate, that's 1.3 × 50 × 1600 ÷ 297:

    out/sporeprint --size 50 --pores --spacing 0.3 --pixels 350

For every entry in the table, such a preview is within 0.3% of the plate. But a very small lone print is darker than the plate, since its spores are rounded up to a whole number each minute. At 50 pixels, a round cap hides up to about 4% less paper on the plate, or 7% after one hour, and a thin cap of two lobes 11%, or 15%. At 350 pixels, those are all within about 1%.

So if the preview would have under 200 pixels, preview a plate of just that cap's line, with the same `--sheet` and `--pixels`. Do the same for a draft, or a stem that sticks out past the cap's width or height, since those enlarge the lone picture's frame.

## What's proved
These hold for every input. The proofs start from options that have already been read, and the next section lists the steps that they leave out.

- **Your radii.** Before any roughness, the curve from one radius to the next starts on the first, stays between the two to within a billionth, and is level if they're equal. This is proved of the radii's logarithms.
- **Spacing and crossing.** Gills grow outward, one ring around the stem at a time. A new one starts only in a gap that exceeds the spacing, measured along its ring. They keep their order and never cross between rings, and ending one doesn't move or end another. This is proved of the gills' angles.
- **The stem.** No spore is released from the stem, at any point of any gill or pore. A stem that you didn't place is never refused as outside the cap, and that its center is inside the rim is checked on every call.
- **A longer night, for a lone cap.** Each pixel counts just the spores that land on it in the hours given, to the nearest minute. For the same underside and draft, a longer night keeps the picture's size, and each pixel's red, green and blue can only move toward the spores' color.
- **A plate's layout.** An accepted plate has a cap for each line that was found in its file. Each cap has passed the check that it fits the sheet. Each pair has passed the check for overlaps, whose answer is the same in either order.
- **A plate's spores.** Each pixel counts just the spores that land on it in their own cap's hours, and adds up their colors. The order of the caps never changes those totals. A longer night, for one cap or for all, leaves each cap at least as many spores on each pixel. A stem stops every spore that would land under it, and moves no other.
- **Chosen seeds.** In one batch, two places get different seeds if they're at least 0.3 mm apart, across or down. Another batch gives every place another seed. A line keeps its own seed, and giving a line its chosen seed leaves its cap's description the same.
- **Saving.** No spores fall until both pictures' names have passed the check for a missing folder. Nothing is saved until both pictures are made, so a refused plate, or Ctrl-C while the spores fall, leaves the earlier pair alone. The program saves no file but the two pictures. It does lock their folders, which is why package.stet lets it edit any folder.

## What's only tested
These are checked on chosen and generated cases, and aren't proved.

- **Options and files.** Each option reaches the right cap, and the saved files hold what was worked out. A plate has one cap for each place that its file gives outside comments, under the right line number, with any mix of line endings.
- **The rim.** With no roughness, the rim on the paper passes through your radii, stays between each pair and has no corner. The check on a stem that you didn't place never stops the program.
- **Gills and pores on the paper.** As drawn lines, gills never cross, start only in wide enough gaps and aren't cut short by the stem. Pores keep their spacing. Both fill the cap and stay inside it, even at a notch. Generated caps go up to 1,333 spacings across for gills and 150 for pores, and both are also measured on the largest cap at the finest spacing.
- **The two pictures match.** The diagram shows what grew, and its scale bar is whole and true to its label. When the saved print is laid over it, the spores lie beside the gills or within the pores. None lies under a lone cap's stem.
- **The night.** The hours don't change the underside, and the saved print only deepens, for up to 72 hours. Spores drift the way that the draft blows. The print thins toward the rim, and a split in the rim leaves no pale line beyond its end.
- **The pictures don't change.** The five named outlines and one plate keep their pictures, byte for byte, with two sets of options each.
- **Overlaps and edges.** The checks measure the caps' real shapes, and refuse nothing that fits. They agree with plain geometry for generated caps that are within 0.02 mm of touching.
- **A cap on a plate.** It has the underside, the diagram and the spores that it has alone, moved and turned. Its tone is within 1% of its tone alone at 2, 5.4 and 20 pixels to a millimeter, and within 5% of the smallest lone print's. Spores of several colors mix by their numbers.
- **A varied plate.** Its caps differ, and its stems are far enough apart to get different seeds. The diagram reports the right seeds, and writing them on their lines changes neither picture.
- **A failed save.** The check for a missing folder finds one, and finds a name that's a folder. A full disk, a bad name or a file that can't be written leaves both earlier pictures as they were. No picture is saved over the plate's file, even through a link.
- **Runs at once.** They all succeed, and leave one run's pair and no other file, however the names are spelled. That needs folders that can be read and locked. A run that's killed, or is waiting for a pipe's reader, doesn't hold up another.
