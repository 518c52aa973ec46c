# Overnight Spore Prints

`sporeprint` grows the gills or pores under an imaginary mushroom cap, and lets their spores fall on paper. It saves the print as print.ppm, and a diagram of the underside as underside.svg. The two have the same frame, so one can be laid over the other.

Build it with `stet release -o out/sporeprint`, and then try:

    out/sporeprint
    out/sporeprint --outline fan --color lavender --draft 35 --draft-toward -30
    out/sporeprint --outline wavy --forking 100 --spacing 2.5 --color '#b5761a' --hours 12
    out/sporeprint --pores --color '#5a5020' --print bolete.ppm --diagram bolete.svg
    out/sporeprint --outline 40,46,38,30,34,44 --stem 8,-5 --color ivory --paper navy

| Option | What it sets | Range | Default |
|-|-|-|-|
| `--outline` | `round`, `oval`, `wavy`, `kidney` or `fan`, or your own radii at equal angles, clockwise from the top. Only their proportions matter | 3 or more radii, 0.1 to 1000 | round |
| `--size` | the cap's width or height, whichever is longer | 5 to 400 mm | 80 |
| `--roughness` | how uneven the rim is | 0 to 100 | 30 |
| `--stem` | how far right and up the stem is from the middle of the cap | inside the rim | to suit the outline |
| `--stem-width` | the stem's diameter | 0.5 to 400 mm | 15% of the size |
| `--spacing` | the gap that has to be exceeded before a new gill or pore starts | 0.3 to 50 mm | 1.2 |
| `--forking` | the chance that a gap is filled by a fork, and not by a shorter gill | 0 to 100 | 15 |
| `--pores` | pores in place of gills | | |
| `--color` | the spores' color | an opaque CSS color | rust brown |
| `--paper` | the paper's color | an opaque CSS color | cream, or charcoal for pale spores |
| `--hours` | how long the cap rests | 0 to 72 | 10 |
| `--draft` | how strong the draft is | 0 to 100 | 0 |
| `--draft-toward` | where it blows to, clockwise from the top | -360 to 360 degrees | 60 |
| `--seed` | which specimen grows, or with `--vary`, which batch of them | a whole number | 1 |
| `--pixels` | the longer side of the pictures | 50 to 6000 | 1600 |
| `--print`, `--diagram` | where the pictures are saved | | print.ppm, underside.svg |
| `--plate` | a file of several caps to lay out on one sheet | 1 to 100 caps | |
| `--sheet` | the plate's width and height | 20 to 1000 mm each | 210,297 |
| `--vary` | a different specimen for each of a plate's caps | | |

With `--roughness 0`, the rim passes through each of your radii, in the proportions that you gave. It's a smooth curve that's never farther out than the longer of two neighboring radii, or farther in than the shorter, and the last and the first are neighbors too. So between two equal radii it's an arc of a circle, and `--outline 40,40,40,40,8,6,6,6,8,40,40,40` is a bracket whose upper half is a half circle. Roughness then makes that rim uneven, and may take it past the radii. `--size` and `--stem` go by the finished cap.

In the diagram, gills that start at the stem are dark brown, shorter ones are tan and forks are red. Each kind is a named group in the SVG.

A print takes a second or two. The time grows with the hours and with the picture's area, so ten hours at 6000 pixels take about 20 seconds, and longer in a draft.

If a picture's folder is missing, or its name is itself a folder, the command says so before any spores fall, and exits with 1.

You can start several runs at once. They take turns to save, so if they name the same two files, the pair that's left is from one of them.

## A plate of several caps
A plate shows its caps at one scale, each at its true size and in the tone that it has alone at the same pixels to a millimeter (see [Tone and pixels](#tone-and-pixels)). Save this as woodland.txt:

    # Woodland
    --at 62,68 --size 90 --color '#b5761a' --outline wavy --forking 100 --spacing 2
    --at 128,58 --size 20 --spacing 0.6 --color '#402030'
    --at 165,105 --size 45 --outline kidney --turn -50 --color "rgb(110, 60, 90)"

    # The small cap sits in the large one's notch.
    --at 70,170 --size 70 --outline 40,40,40,40,40,40,40,40,40,40,40,2 --turn 90 --seed 3
    --at 97,155 --size 10 --spacing 0.5 --color black

    --at 135,255 --outline fan --turn 30 --hours 6
    --at 45,250 --size 50 --pores --color '#5a5020' --seed 4

Then run:

    out/sporeprint --plate woodland.txt --draft 40 --draft-toward 80

Each line is one cap, and ends with a line feed, a carriage return, or the two in that order. Blank lines and those that begin with `#` are skipped, and quotes hold a word together.
- `--at RIGHT,DOWN` is required, and a line that gives it twice is a bad line. It places the stem's center, in millimeters from the sheet's top left corner.
- `--turn DEGREES`, from -360 to 360, turns the finished cap clockwise about its stem's center.
- A line may also have `--outline`, `--size`, `--roughness`, `--stem`, `--stem-width`, `--spacing`, `--forking`, `--pores`, `--color`, `--hours` and `--seed`. On the command line, those are every line's defaults. So two lines grow the same specimen unless you give them different seeds, or use `--vary`.
- The other options belong to the whole sheet, and go only on the command line.

One draft blows across the sheet, however a cap is turned. Wisps may drift beneath another cap, but never under its stem, and colors that meet mix in proportion to their spores. The default paper is charcoal only if every cap's spores are pale.

In the diagram, the cap on line 3 is a group named `line-3`, which holds `line-3-cap`, `line-3-stem`, and either `line-3-pores` or `line-3-full-gills`, `line-3-short-gills` and `line-3-fork-gills`. It's drawn with the same fine lines as in its own diagram, so a small cap can be enlarged.

A plate is refused if it has a bad line, a cap that would be refused alone, a rim or stem past the edge of the sheet, or two caps that overlap by their real shapes. The command then names the lines at fault, saves nothing and exits with 2. It also exits with 2 for no caps or too many, or if a picture would be saved over the plate's file, and with 1 if that file can't be read.

The time and memory go by the paper that the caps cover. A hundred 10 mm caps at 6000 pixels take 2 seconds and under 200 MB. A square meter that's packed with pores at the finest spacing takes about a minute and over 5 GB.

## Tone and pixels
A cap has no single tone. Coarse pixels spread its spores over the pale lines under its gills or between its pores, so it prints darker. A plate usually has coarser pixels than a lone print: the default one has 5.4 to a millimeter, where a 50 mm cap alone has 24.6.

This is how much more paper a cap hides on the default sheet than alone at the default 1600 pixels. It was measured with `--size 50`, in black on white, after ten hours.

| The plate's `--pixels` | Pixels to a mm | Pores, `--spacing 0.3` | Gills, `--spacing 0.3` | Pores, default spacing | Gills, default spacing |
|-|-|-|-|-|-|
| 800 | 2.7 | 31% | 7% | 12% | 5% |
| 1600 | 5.4 | 23% | 6% | 4% | 2% |
| 3000 | 10.1 | 10% | 4% | 1% | 0.5% |
| 4500 | 15.2 | 4% | 2% | 0.3% | 0.2% |
| 6000 | 20.2 | 1.3% | 0.7% | 0.1% | 0.1% |

**To bring a plate near the lone print's tone,** give it about 15 pixels to a millimeter for the finest pores, which is `--pixels 4500` on the default sheet. That's within 4% for this cap, and 6000 is within 2%. At the default spacing, 3000 is within about 1%. A smaller cap has finer pixels alone, so at 20 mm the finest pores are still 4% darker at 6000. A large one has coarser pixels alone, and can be paler on a fine plate. A sheet that's over 400 mm long can't reach 15 pixels to a millimeter.

**To preview a cap's tone on your plate,** print it alone with no draft, and with `--pixels` set to 1.3 × its size × the plate's pixels ÷ the sheet's longer side. For a 50 mm cap on the default plate, that's 1.3 × 50 × 1600 ÷ 297:

    out/sporeprint --size 50 --pores --spacing 0.3 --pixels 350

For every entry in the table, such a preview is within 0.3% of the plate. But a very small lone print is darker than the plate, since its spores are rounded up to a whole number each minute. At 50 pixels, a round cap hides up to about 4% less paper on the plate, or 7% after one hour, and a thin cap of two lobes 11%, or 15%. At 350 pixels, those are all within about 1%.

So if the preview would have under 200 pixels, preview a plate of just that cap's line, with the same `--sheet` and `--pixels`. Do the same for a draft, or a stem that sticks out past the cap's width or height, since those enlarge the lone picture's frame.

## Different specimens
With `--vary`, each cap whose line has no `--seed` gets one of its own, which acts just as if you'd written it there. The command line's `--seed` then picks the batch, so try another for other specimens, or if one of them doesn't fit:

    out/sporeprint --plate woodland.txt --vary --seed 2

In the diagram, each cap's group then begins with its seed, as in `<title>seed 16568281</title>`. To keep a specimen, write `--seed 16568281` on its line. That changes neither picture, and the cap stays the same in any batch.

A chosen seed goes only by the batch and the cap's `--at`. So you can reorder the lines, add or remove caps, or change a cap's hours, and every seed stays. But **moving a cap may grow another specimen,** so write its seed on its line first if you like it.

The seed is 16,008,001 × batch + 4,001 × down + right, where down and right are the cap's `--at` in quarters of a millimeter, rounded down. If that doesn't fit in a signed 64-bit number, it wraps around. Two stems in the same quarter-millimeter square would overlap, so no two caps get the same chosen seed.

## What's proved
The proofs start from options that have already been read. That each option on the command line or a plate's line reaches the right cap, and that the saved files hold what was worked out, is only tested.

- **Your radii.** The curve from one radius to the next starts on the first, stays between the two to within a billionth, and is level if they're equal. That's before any roughness, and is proved of the radii's logarithms. Picking each pair, and turning the curve into a rim on the paper, is only tested.
- **Spacing and crossing.** Gills grow outward, one ring around the stem at a time. A new one starts only in a gap that exceeds the spacing, measured along its ring. They keep their order around the stem and never cross between rings, and ending one doesn't move or end another. All that is proved of the gills' angles. Turning those into lines on the paper, rounding the spacing to micrometers, and the spacing of pores are only tested.
- **The stem.** No spore is released from the stem, at any point of any gill or pore. A line that would touch the stem is left out, and that this never cuts a gill short is only tested. For a single cap, so is keeping spores from landing under the stem.
- **A stem that you didn't place** is never refused as outside the cap. That its center is inside the rim is checked on every call, and that this check never stops the program is only tested.
- **A longer night, for a single cap.** Each pixel counts just the spores that land on it in the hours given, to the nearest minute, so it has at least as many after a longer night. The picture keeps its size, and each pixel's red, green and blue can only move toward the spores' color. That the hours change nothing else, such as the gills, is only tested.
- **Stopping early.** Nothing is saved until both pictures are made, so Ctrl-C while the spores fall leaves the earlier pair alone, and so does a refused plate.
- **Where it saves.** It saves no file but the two pictures. It also opens and locks their folders, which is why package.stet lets it edit any folder. No spores fall until both names have passed the check for a missing folder, but what that check finds is only tested.
- **A plate's layout.** A plate that's accepted has a cap for each line that was found in its file. Finding those lines, and skipping comments, is only tested. Each cap has passed the check that it fits the sheet, and each pair the check that they don't overlap, whose answer is the same in either order. That those checks measure the real shapes, and refuse nothing that fits, is only tested.
- **A plate's spores.** Each pixel counts just the spores that land on it in their own cap's hours, and adds up their colors. The order of the caps never changes those totals. A longer night, for one cap or for all, leaves each cap at least as many spores on each pixel. A stem stops every spore that would land under it, and moves no other. Mixing a pixel's totals into a color is only tested.
- **Chosen seeds.** In one batch, two places get different seeds if they're at least 0.3 mm apart, across or down. Another batch gives every place another seed. A line keeps its own seed, and giving a line the seed that was chosen for it leaves its cap's description the same. That an accepted plate's stems are always that far apart, and that the diagram reports the right seed, is only tested.

## What's only tested
- **The rim** of a cap with no roughness passes through generated radii, stays between each pair and has no corner. The five named outlines keep their pictures, byte for byte, with two sets of options each.
- **On the paper,** gills never cross and start only in wide enough gaps, and pores keep their spacing. Both fill the cap, and stay inside it along their whole length, even at a notch. This is measured on generated caps up to the limit of 1,333 spacings across for gills, and up to 150 for pores. Both are also measured on caps of arcs and sudden dips, and on the largest cap at the finest spacing.
- **The two pictures match.** The diagram shows what grew. When the saved print of a lopsided cap is laid over its saved diagram, the spores lie beside the gills or within the pores, and none lies under the stem.
- **The saved print** only deepens overnight, for generated caps, colors and drafts, up to 72 hours.
- **A failed save.** A full disk, a bad name or a file that can't be written leaves both earlier pictures as they were. A missing folder, or a name that's a folder, is reported before any spores fall, and after any refusal.
- **Runs at once** all succeed, and leave one run's pair and no other file, however the names are spelled. That needs folders that can be read and locked. A run that's killed, or is waiting for a pipe's reader, doesn't hold up another.
- The print thins toward the rim, and a split in the rim leaves no pale line beyond its end. The diagram's scale bar is whole, and as long as its label says.
- Spores drift the way that the draft blows, and the same options give the same pictures.
- **A plate's file.** In generated files with mixed line endings, comments and joined lines, an accepted plate has one cap for each place outside the comments, under the right line number.
- **A cap's tone on a plate** is within 1% of its tone alone at the same pixels to a millimeter, for the finest pores and gills at 2, 5.4 and 20 of those. It's within 5% of the smallest lone print's.
- **A cap on a plate** has the underside that it has alone, and its spores are those that it sheds alone, moved and turned. They drift the same way on the sheet however it's turned, and lie where the saved diagram has its gills or pores.
- **Overlaps** agree with plain geometry for generated pairs of caps, which are brought to within 0.02 mm of touching. Rims, stems and the sheet's edges are also tried at 0.01 mm either side.
- **A plate's diagram** has each cap's own parts and lines, no name twice, and a scale bar that's whole on any sheet. No picture is saved over the plate's file, even through a link.
- **A varied plate** has different rims and gills from cap to cap, and the same print with its lines reversed. Writing some or all of the reported seeds on their lines changes neither picture. Without `--vary`, a plate keeps its pictures, byte for byte, with two sets of options.
