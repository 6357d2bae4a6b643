# Reviews

The four bugs below have since been mended, and so has the dot on a puzzle that pushed out a drawing. The other points for the owner are still open.

## 2027-01-09, of ce795b6

I drove the built page in headless Chromium, with a mouse, touch and keys, in windows from 320 to 1920 wide. These went right:

- 240 random bands and drawings, at every twist, against a model of my own. The loops, sides and "no ink" all matched, and no share was off by more than 1.1 points.
- 600 random steps with the animations on, which raised no error.
- Undo, Redo, reloads, *My last drawing* with two tabs open, damaged links and full storage.
- The printed colors and key for 2 and 12 loops, read by eye.

I tried no other browser, and no real phone or paper.

### Bugs

**1. The strip jumps under the pointer while a puzzle's scissors run, so a cut or ink lands on the wrong line.**

- Input: choose "Hearts and stars", cut down the middle, and send it as a puzzle. Open that at 1280 by 720, with animations on, answer it, and press *Cut and see*. While the scissors are still running, click *Scissors* (its key would skip the run), and drag level along the strip, 2/3 of the way down.
- Right answer: a cut at 2/3, since a cut snaps to the twelfth that's nearest to the stroke. The same drag gives that once the scissors have stopped.
- What it did: the strip dropped 44 pixels as the button went down, and it cut at 5/12, which is in the other loop. At 1366 by 768 it cut at 7/12. By touch at 375 by 740 it made no cut, and said "The paper is already cut along that line."
- With the pen, the same drag at 1280 by 720 drew a hook. It began on the blue loop, jumped up a quarter of the paper's width, and ran along the pink loop.
- It can happen without a puzzle. At 1280 by 720, with 2 half twists and every cut but 1/2 and 2/3, press *Cut down the middle*, and drag along 2/3 while it runs. That was refused as already cut.

**2. The printed dashes are lost on navy, the default ink.**

- Input: on new paper with 1 half twist, press *Roll*, and hold the pen on the middle until the line meets itself. Tap the line with the scissors, send it as a puzzle, open that, and press *Strip to print*.
- Right answer: dashes that can be seen, since the sheet says "cut along the dashes", and README.md says that a waiting puzzle's strip still has them. On the screen they have a pale edge for this.
- What it did: it printed near-black dashes (#222222) inside the navy line (#1d2b53), so each face seems to have one solid line and nothing to cut. A colored strip does the same, though there the change of color is a clue. The last ticket kept the dashes as they were, so mending this changes a look that it left alone.

### For the owner to decide

README.md names or allows each of these, but they could hurt someone.

- **A dot on a puzzle pushes out your own drawing.** Draw something, open a puzzle's link, and put one dot on it, as the help invites. Open a second link. *My last drawing* is now the dotted puzzle, with no warning. Only Undo brings the drawing back, and not after a reload.
- **A link that's made by hand can freeze the page, on every visit.** Mine had 58,700 characters: one cut, and one broad stroke with 12 copies a lap, whose 11,000 points zigzag between x = -15,360 and 15,360. The page froze for 114 seconds. That work was saved, so a reload froze for 112 more. The pen can't draw such a stroke.
- **Notices can still cover the buttons on a phone.** At 375 by 740, choose all three examples within 8 seconds, and open *Examples* again. The notices jump to the top, over *Examples*, *Send*, *Strip to print*, *How it works* and the twists. The ticket asked for them to be clear of the buttons at that size. With one or two notices they were.
- **The eraser is slow on a large drawing with copies.** A rub of 20 moves took 6 seconds on 200 strokes of 50 points with 12 copies a lap, against 1 second without copies. On 1,000 strokes of 80 points with those copies, it took 39 seconds. This browser had no GPU.
- **A link that's cut off at its `#` gets no notice.** The page shows the work that was already there, which a friend could take for what was sent.

## 2027-01-09, a second look, of bf3f604

The code is the same, so the bugs above are still open. I drove the released page in headless Chromium, and looked at what the browser or the device can do to it. These went right:

- 928 random steps, with and without animations. At 116 stops, the words, shares and loops' pictures matched those of a new tab that was given the same saved work.
- Keys with a dialog or a menu open, after the focused button is disabled, and in a Russian layout.
- A second finger, a right click and turning the phone in mid-stroke, and a line that was held for 21 seconds and then tapped with the scissors.
- Undo's 200 steps, Back and Forward around a link, work in the oldest saved form, and storage that's blocked.
- Letters on either face of a cut band with 2 half twists, which read the right way round on the model and the loops.

The phones, the stylus and the high contrast were emulated, and the GPU was a software one.

### Bugs

**1. After the browser's graphics restart, the drawing vanishes, and new ink is shown and printed on the wrong loop.** A browser does that by itself, as when a graphics driver resets or a phone is short of memory.

- Input: open the sea, cut at a third, and choose the pen. Restart Chromium's GPU process. Then draw a short level line in the middle of the strip, just below the boats, and press *Strip to print*. I used the DevTools command `Browser.crashGpuProcess`, with the flags `--enable-gpu --use-gl=angle --use-angle=swiftshader --enable-unsafe-swiftshader --ignore-gpu-blocklist --enable-gpu-rasterization`.
- Right answer: the sea, with the new line where it was drawn, on the pink loop. The work hasn't changed, and SPEC.md has each loop show the part of the drawing that it carries.
- What it did: the model and the strip went blank, with no notice. Drawing brought the paper back, but none of the sea. The line was drawn 130 units down and from 1,620 to 2,220 along, but it appeared on the blue loop, about 173 down and from 2,160 to 2,960. The pink loop was bare, and said "69% of the ink". The printed strip had no sea either, and had the line on the blue loop.
- The saved work was right, and a reload showed it. But nothing tells the person that their drawing is still there.

**2. In high contrast, the inks and nibs can't be told apart.**

- Input: open the page with forced colors, light or dark, as Windows's contrast themes set them.
- Right answer: buttons that show their color or size, since they have no words or tooltips, and the strip still shows ink in color.
- What it did: five of the six inks and two of the three nibs were the same empty circle. Only the chosen ones showed. The chips under the headline lost their loops' colors too.

### For the owner to decide

- **The paper slides under a pen near either end of the strip, and nothing says so.** On a phone that's 375 wide, that's a fifth of the strip. An upright line, drawn slowly 25 pixels from the end, went 520 units along as it went 288 down.
- **A resting hand blocks a stylus.** With a touch already down on the strip, a stylus's stroke left no ink, and the touch left a mark.
- **Saved work that can't be read is replaced by the sea, with no notice.** I cut the saved text short by hand. After the next stroke, the page had saved over it, and only a spare key in storage, `twisted-loop.unread`, was left.
- **A large phone on its side can't show the model and the strip together.** At 932 by 430, they span 677 pixels.

### A test that failed once

My first `stet release` failed at site/src/paint/template.tests:219, "twelve loops fit in the key…". I didn't keep its message, and don't know the cause. It passed in a second release, and whenever that file was run alone. It could turn the gate red by chance.
