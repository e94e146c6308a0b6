# Reviews

## 2027-01-09, of 0245a2d

**No bug found.**

### What I tried

All of it was on the built page, in Chromium.

- About 1,200 random steps: posing, freezing, thawing, keeping, opening, removing, saving and reloading, often while the line was growing. No frozen point moved. A take opened, stroke for stroke, just when it had the frozen points (71 times, with 88 refusals), and "Needs a thaw" agreed.
- 115 pairs of saved files, read by a separate checker, on all four papers and with up to 52,918 points. None repeats a point or crosses itself, and each G-code has its SVG's stops to 0.05 mm. The largest took 16 s to grow and 20 s to play back.
- Two tabs, Back, a suspended tab, a killed browser, plain http, a worker that won't load, and storage that's full, forbidden or cleared in mid-visit. Only clearing the storage lost a take that the page had said was kept.
- Circles at each zoom and by touch, the same circle twice, extreme poses, a comparison in which everything differs, and windows from 320 to 2,560 wide. At 1280 by 800, the buttons that save and keep stay in view with *Hold still* at its tallest.

I didn't try a real plotter, a real phone or another browser, or bring about a retry.

### For the owner to decide

I saw each of these. They may be what you want, so I haven't counted them as bugs. Those that lose work come first.

1. **Should the warning that storage is full come back?** Fill the site's storage, *Freeze the eyes*, and dismiss the warning. Freeze a circle and choose Wry. Nothing says that these weren't stored, even after a reload, and a new visit has none of the 454 frozen points. README.md says "If a change doesn't fit, its tab says so", with no exception for a dismissed warning.
2. **Should the latest freeze outlast a crash?** I chose Beaming, froze the eyes and kept the take, and killed the browser straight away. The take came back, but the choices and the circles didn't. Nothing says so, and a take has no circles to restore them from.
3. **Should leaving wait for a keep?** Click *Keep this take* and reload at once, before the page says that it's kept. The take is lost without a word. A reload needn't grow the same line: with the first portrait's eyes frozen, 2,505 of its 16,047 strokes changed.
4. **Is an unrounded G-code file all right?** On a first visit, *Freeze the eyes*, and choose Wry, Turn 35, Engraving and A5. Row 5 is `G0 X74.544 Y86.696`, where the ticket asks for tenths. The page says why, and the line doesn't cross itself.
5. **Should the G-code say which Acceleration its time assumes?** The file doesn't set or name it, though the SVG names it. One line takes 36 min 52 s at 100 mm/s², and 9 min 2 s at 3,000.
6. **Should messages keep off the buttons on a phone too?** With the buttons that save at the foot of the screen, two "Saved" messages cover them and *Keep this take* for a few seconds.
7. **Should a thick pen get a warning?** At 1.0 mm, an Engraving on A5 is solid ink over most of the hair and one cheek. The sheet shows that, but the page still says "no crossings".

These two are as README.md says, and you've accepted them already. A slider's move in a forgotten tab replaces a closed tab's frozen points. On plain http, two tabs that keep at the same moment can both make a "Take 2".

## 2027-01-09, of 39ef4d4

**Two bugs found.** Both are in what the page shows. Neither loses work or spoils a saved file.

### Bugs

1. **In a window from 721 to 1,180 pixels wide, the sheet and the shelf are drawn on top of each other.** That takes in a tablet, half of a wide screen, and a phone on its side.
   - *Input:* In a window 1,024 wide and about 800 high, keep Warm, Wry, Beaming and Glum. Click *Go to the shelf*, and then *Open* on Take 1.
   - *Right:* Each take's number and figures can be read, and the opened take can be seen on the sheet, as they can at 1,181 wide. README.md says that the shelf is "below the sheet".
   - *Seen:* The sheet stays on screen, and the shelf slides over it. Takes 3 and 4 have their names in white on its paper, where they can't be read, and their figures and buttons run into the stages' words. After *Open* the page doesn't move, so the small pictures hide the opened take's mouth and all that's below it. With five Sketch takes at 1,024 by 768, two *Remove* buttons are all but invisible too. The two also overlap at 721 by 800, 768 by 1,024, 820 by 1,180, 844 by 390 and 1,180 by 800, and don't at 720 or 1,181 wide.
2. **With a dark high-contrast theme, the line on the sheet can hardly be seen.**
   - *Input:* Let a line finish with `forced-colors: active` and `prefers-color-scheme: dark`, which is how a browser reports Windows' dark contrast themes. I set them by Chromium's emulation.
   - *Right:* The portrait stands out from its paper, since watching it is what the page is for. A comparison's pictures do, under the same theme.
   - *Seen:* The sheet's paper turns black, and the line stays nearly black, at a contrast of about 1.2 to 1. The controls and the clay head are clear. Chromium's automatic dark mode for pages does much the same to the sheet.

### What I tried

I looked where the review above didn't, on the built page and the released one, in Chromium.

- The shelf in use at nine window sizes, and the page under forced colors.
- Double clicks, a held Enter, Escape in mid-drag, scrolling and pinching by touch, a finger held down while the line grows, and a slider that's changed from elsewhere while it has the focus.
- Storage that fills and is then freed, a tab's own storage full, going offline, and a worker whose script never arrives.
- Twelve of the darkest engravings on the shelf, with 58,810 points frozen. The growing was no slower, a slider's step took under 0.4 s, and a new visit had the shelf in about 4 s.
- The drawing time, worked out separately from the saved SVG on four settings. All four agree with the page.
- 3,914 random lines, four in five with frozen areas, grown by the page's own code in a native program. None reached a dead end or needed a retry. Of the 783 with nothing frozen, 3 would get an unrounded G-code on some paper.

I didn't try a real plotter, a real phone or another browser, and still haven't seen a retry.

### For the owner to decide

1. **Is a stray straight stroke all right?** Choose Sketch and Crop, with Curve −35, Parted 19, Smirk 98, Lids 57, Gaze 100, Brows −45, Turn 33, Nod 0, Tilt −15, Across 80, Height 57 and Fill light 100. One stroke, 34 mm long on A4, runs over bare paper from her chin to her shoulder. 74 of the 3,914 lines had a stroke over 20 mm, and the longest was 42 mm. SPEC.md and README.md allow it, but a test is named "any face is finished, with no stray stroke across it", and draws the limit at about 20 mm.
2. **Should a double click on *Thaw the eyes* lose the eyes?** It thaws them and freezes new ones, so the panel looks as if nothing had happened: my 870 points became 865. On *Freeze the eyes*, it freezes nothing and grows the line again.
3. **Should scrolling on a phone change the portrait?** A swipe up the page that began on the Curve slider scrolled, and also took Curve from 60 to −43, which drops the line. Speed changes the same way. A plain slider does that in Chromium too.
4. **Should a circle be frozen unseen, or by a pinch?** Zoom in twice, pan to her collar, click *Freeze a circle*, and press the down arrow and Enter. The circle is on her face, out of view, and 92 points are frozen. On a phone, pinching to zoom after *Freeze a circle* freezes a large circle.
5. **Should *Keep this take* say that it's waiting?** With a take on the shelf, reload while the request for the worker's script hangs, and keep another. Nothing answered the click in 70 s, and the shelf said "Reading the shelf…". The take was kept once the request failed.
