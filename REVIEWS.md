# Reviews

## 2027-01-09, of 0245a2d

**No bug found.**

### What I tried

All of it was on the built page, in Chromium.

- About 1,200 random steps: posing, freezing, thawing, keeping, opening, removing, saving and reloading, often while the line was growing. No frozen point moved. A take opened, stroke for stroke, just when it had the frozen points (71 times, with 88 refusals), and "Needs a thaw" agreed.
- 115 pairs of saved files, read by a separate checker, on all four papers and with up to 52,918 points. None repeats a point or crosses itself, and each G-code has its SVG's stops to 0.05 mm. The largest took 16 s to grow and 20 s to play back.
- Two tabs, Back, a suspended tab, a killed browser, plain http, a worker that won't load, and storage that's full, forbidden or cleared in mid-visit. Only clearing the storage lost a take that the page had said was kept.
- Circles at each zoom and by touch, the same circle twice, extreme poses, a comparison in which everything differs, and windows from 320 to 2,560 wide. At 1280 by 800, the buttons that save and keep stay in view with *Hold still* at its tallest.

I didn't try a real plotter, a real phone or another browser, or bring about a retry.

### For the owner to decide

I saw each of these. They may be what you want, so I haven't counted them as bugs. Those that lose work come first.

1. **Should the warning that storage is full come back?** Fill the site's storage, *Freeze the eyes*, and dismiss the warning. Freeze a circle and choose Wry. Nothing says that these weren't stored, even after a reload, and a new visit has none of the 454 frozen points. README.md says "If a change doesn't fit, its tab says so", with no exception for a dismissed warning.
2. **Should the latest freeze outlast a crash?** I chose Beaming, froze the eyes and kept the take, and killed the browser straight away. The take came back, but the choices and the circles didn't. Nothing says so, and a take has no circles to restore them from.
3. **Should leaving wait for a keep?** Click *Keep this take* and reload at once, before the page says that it's kept. The take is lost without a word. A reload needn't grow the same line: with the first portrait's eyes frozen, 2,505 of its 16,047 strokes changed.
4. **Is an unrounded G-code file all right?** On a first visit, *Freeze the eyes*, and choose Wry, Turn 35, Engraving and A5. Row 5 is `G0 X74.544 Y86.696`, where the ticket asks for tenths. The page says why, and the line doesn't cross itself.
5. **Should the G-code say which Acceleration its time assumes?** The file doesn't set or name it, though the SVG names it. One line takes 36 min 52 s at 100 mm/s², and 9 min 2 s at 3,000.
6. **Should messages keep off the buttons on a phone too?** With the buttons that save at the foot of the screen, two "Saved" messages cover them and *Keep this take* for a few seconds.
7. **Should a thick pen get a warning?** At 1.0 mm, an Engraving on A5 is solid ink over most of the hair and one cheek. The sheet shows that, but the page still says "no crossings".

These two are as README.md says, and you've accepted them already. A slider's move in a forgotten tab replaces a closed tab's frozen points. On plain http, two tabs that keep at the same moment can both make a "Take 2".
