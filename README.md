# A Smile in One Line

Pose and light a computed face, and watch it regrow as one unbroken line that crowds together in the shadows. Then save the line for a pen plotter, which can draw it without lifting the pen.

It's a web page of HTML and SVG, written in Stet. Stet's pages are experimental, and this one has been tried only in Chromium.

    stet run --watch    # serves it at http://127.0.0.1:8080, and needs Node 22.15 or later
    stet test           # runs the tests, some of them in Chromium
    stet test --scripts # also checks the colors under each kind of theme, and needs Python 3
    stet prove          # proves the claims
    stet release        # writes the site to site/dist

## Using it

- **Pose her.** Pick a smile, or use the sliders. Drag the clay head to turn it, and drag the lamp.
- **Watch the line grow.** After each change the page scatters points by darkness, spaces them evenly, joins them into a loop and untangles it. Strokes that still cross are red.
- **Freeze the eyes,** or any circle that you draw on the sheet, and try other smiles. The arrow keys, + and −, and Enter can place a circle too.
- **Set up the plotter,** and read off the drawing time. *Watch the pen* plays the drawing back in 20 seconds.
- **Save as SVG.** The file has one closed path at the paper's true size. The estimated time is in its name and its description.
- **Save as G-code.** The file draws the same line in the same place on the paper, at the Speed that's set.
- **Keep this take** to put the finished line on the shelf, below the sheet. *Open* brings a take back, and *Compare* on two of them shows them side by side.

The browser keeps your choices, the frozen points and the shelf for your next visit.

## The rules, and what's proved

All the proofs share three limits:

- **The screen is only tested.** That means the layout, the colors, what's drawn, the messages, and that each button, key and drag does what it should.
- **Storing is only tested.** That means that each change and each take reaches the browser's storage, that the page warns if it doesn't, and that the right one comes back.
- **A proof says nothing about a step that crashes.** Those about the page's state also assume that Stet's experimental pages work as described.

Below, a *sound* line is a loop of three points or more, in which no stroke runs back along the one before, and no other two strokes meet. A *retry* spaces and joins the points again, when a crossing is too slight to untangle.

| Rule | Proved | Only tested |
|-|-|-|
| The line visits every point exactly once, and closes on itself. | A finished line stops at each of the portrait's points exactly once, and nowhere else. The saved SVG ends with a closed path through just those stops, in order. | That joining misses no point, which is also checked on every call. The rest of the SVG: its size, its words, and that it's valid and draws nothing else. |
| An untangling move is kept only if it shortens the line. | A move that's kept makes the whole line shorter, and not just by rounding. Any other leaves it exactly as it was. From joining to the end, a line never gets longer, though a retry starts a new one that may be. Only a line that still crosses itself is retried. | That good moves are found and kept. |
| Export waits until no crossings remain. | Only the line that's finished at that moment can be saved, and a finished line is sound. Its strokes touch only where one ends and the next begins. | That untangling gets there, and that strokes which are apart aren't said to meet. That a change of choices drops the old line. |
| The G-code's pen goes down once, comes up once after that, and never leaves the paper. | The file lifts the pen, goes to the line's first stop and lowers it. It draws at the Speed that's set, to each other stop in order and back to the first, and then lifts the pen and ends. It does nothing else, and every place is on the paper. | The file's name, the words of its first row, and the papers' sizes. That the drawing's size and place match the SVG's. No real plotter has read the file. |
| Rounding never brings a crossing into the G-code. | The places are rounded just when the rounded line is still sound, and then no X or Y moves by more than 0.05 mm. Otherwise they're exactly the finished line's, scaled and centered on the paper. | That rounding goes to whole tenths. |
| Saving changes nothing on the sheet or the shelf. | Saving can't reach the code that changes the portrait, or the browser's storage. | That the SVG is what it was before there was G-code. |
| Points inside a frozen area never move. | Nothing moves, removes or adds a point inside a circle while it's frozen, short of the gap that's given below. A freeze adds only the circles that are asked for, and a thaw removes only those. Only the *Hold still* panel can thaw. After a freeze or a thaw, the page makes a record of the choices, the circles and the frozen points, which reads back the same. | That every circle which is asked for is frozen or thawed. |
| How soon you click doesn't change which points a freeze holds, unless there's a retry. | A freeze takes hold only once the spacing is over. | That an early freeze holds just the points that it would have at *Join*, whatever comes next. That a later one leaves the line alone. |
| A new visit never gets one portrait's choices with another's frozen points. | The record for the next visit reads back as the choices and the frozen points that it was made from. | That it's stored in one piece, even when storage is nearly full, and that what earlier versions stored still opens. |
| The growing always ends. | If it keeps taking steps, a portrait reaches a finished line or a dead end, though the proof doesn't say how soon. It's a dead end only if the points are all in a row, or the line still crosses itself. | That the page keeps taking steps, and that real faces never reach a dead end. |
| A take never changes. | A stored take never reads back as other choices, other points or another order. Opening puts its line and its choices on the sheet together, or changes neither. Only keeping and removing write to the shelf, and removing waits for a yes. | That keeping leaves the other takes alone. That an opened line stays on the sheet, and doesn't grow again. That the take which is kept, opened or removed is the one that you meant. |
| Opening a take never moves, adds or removes a point in a frozen area. | A take opens only if it has just the points that are held in every frozen circle, and the circles stay as they are. The check behind "Needs a thaw" asks the same question. | That the check is given the current frozen points, and that a take which passes does open. That opening ends the playback and the comparison. |
| Whatever was stored, only a sound line can be saved. | A stored take can be opened only if its line is sound and repeats no point. That's checked each time that it's read. | That just the spoiled takes are called damaged, and that the rest still work. |
| The shelf holds twelve, and numbers them in order. | The check before keeping passes a take just when the list that it's given has fewer than twelve, doesn't have this one, and leaves a number above its highest. It picks the number one above the highest there, or 1. Neither that check nor reading a number from a key can crash, whatever the keys are. | That the list is the whole shelf, even when several tabs keep at once. That just the takes which pass are kept, under that number, if the browser will store them. What counts as the same take, there and for "On the sheet". |
| A comparison lists just the choices that differ. | A setting is listed just when its two values differ, and the list is empty only if all the choices are the same. | Each setting's name and value. |

**The gap in the frozen rule's proof.** Only site/src/easel.stet can change the page's portrait, and each of its five ways to do so is proved. But a sixth that's added to that file could replace the portrait, and no proof would object. So every page test also checks, after every event, that the frozen points are those of the last freeze or thaw.

The face, the light, the scatter, the evenness of the spacing and the drawing time are only tested. The time is tested against sums done by hand, and hasn't been compared with a real plotter.

## The other rules

- Freezing holds points, and not the line between them, which may take another way through them.
- A frozen area belongs to the sheet. If the head turns, the frozen eyes stay behind, and the page says so.
- A freeze during *Scatter* or *Space* finishes the spacing first, which stalls the page for about half a second, or a few seconds for the darkest engraving. Whatever you do next comes after the freeze. From *Join* onward, and at a dead end, a freeze takes hold at once and leaves the line alone. Points that are frozen already stay where they are, even uneven ones from an earlier visit.
- Thawing grows the line again. *Reset* puts back the face and the lamp, and thaws nothing. Neither asks first.
- A double click on a button that freezes or thaws counts as two clicks. The keys' circle starts in the middle of the sheet, even if that's out of view, and a pinch after *Freeze a circle* draws a circle.
- The detail sets how close the points are in black, so a darker picture has more of them and takes longer, both to grow and to plot.
- The time assumes that the pen speeds up and brakes at a steady rate, takes a corner at its top speed times the cosine of the turn, and stops for a right angle or sharper. It leaves out the trip to the first point.
- A touch counts as a crossing, and so does a stroke that runs back along the one before it. The pen's width doesn't count, so a thick pen can merge strokes that are close, and gets no warning.
- Now and then a long straight stroke crosses bare paper. It shows on the sheet before you plot.
- A move has to save six thousandths of a unit, on a sheet 4,000 wide, which is more than rounding could explain. If a crossing is too slight for that, the free points get another round of spacing, and are joined again. After five such retries the page gives up, leaves the crossing in red, and suggests thawing. A retry moves the free points, so a freeze before one and a freeze after it can hold different points.
- Frozen circles can leave fewer than three points, or only a straight row. No loop can go through those without running back over itself, so the page says so, and has nothing to play or save.
- The shelf is below the sheet and its stages in any window, and neither ever covers the other. In two columns, the sheet stays beside the controls as they scroll. *Open* brings the sheet into view.
- Scrolling never changes the portrait or the plotter's settings. A finger sets a slider once it goes sideways, or when it lifts from a tap. A drag that the browser takes over or interrupts is put back. A tap that only stops a gliding page sets nothing, which was tried by hand, since a page test has no gliding.
- The sheet and the takes' pictures are dark ink on light paper under any theme, and the marks on the sheet keep their colors.
- Each tab has its own portrait, which a reload brings back. A new visit starts from one portrait, the one that was changed last, so the others go when their tabs are closed. The plotter's settings are shared.
- A portrait is stored whole or not at all. If a change doesn't fit, its tab says so and goes on working, and a new visit gets the last portrait that did fit.
- A browser that's killed can lose the latest choices and circles.
- Every change that isn't stored, to the portrait or the plotter, brings the warning back. It shows once, and goes when it's dismissed or all that failed is stored, which takes another change to the portrait, the plotter or both, whichever failed. A reload shows it again if the tab's portrait still isn't stored.

## The G-code's rules

These two must always hold:

- The pen goes down once, comes up once after that, and never leaves the paper.
- Saving changes nothing on the sheet or the shelf.

And the others:

- It can be saved just when the SVG can, and has the SVG's name, but ends in `.gcode`. Its first row gives the paper and the drawing time as the page shows them.
- The pen goes down where the SVG's path starts, and follows it the same way round, with a row for each stroke. Z5 is up and Z0 is down. F is the Speed in millimeters a minute, and the pen's width isn't in the file. Nor does the file set or name the Acceleration.
- X runs right and Y runs up, from the paper's bottom left corner. Places are in millimeters, rounded to the nearest tenth, and an exact half goes up.
- **A line that rounding would spoil isn't rounded.** If tenths would make it cross or touch itself, or put two of its points in one place, every place in that file is exact, with up to three decimals, and the page says so. That's because only an uncrossed line may be saved. It takes a point within about 0.15 mm of another stroke. In a trial of random faces, that happened on some paper to 4 of 80 with frozen areas, and to none of 40 without.
- In a 1280 by 800 window, both ways to save and *Keep this take* need no scrolling, and no message covers them, or either *Open* of a comparison. Messages are at the top left wherever the page has three columns. The notice that storage is full is at the foot of the window, or at its top during a comparison. On a phone, a message may cover buttons for a few seconds.

## The shelf's rules

These three must always hold:

- A take never changes. Until it's removed, it opens stroke for stroke as it was kept.
- Opening a take never moves, adds or removes a point in a frozen area.
- Whatever was stored, only one closed, uncrossed line that visits each of its points once can be saved.

And the others:

- A take is a finished line with its face, lamp and detail. It has no frozen circles, and its drawing time is for the plotter as it's set now. While a plotter's slider is moving, the times show "…". The small pictures ignore the pen's width.
- A new take is numbered one above the highest on the shelf, so the highest number is used again once its take is removed. Numbers never change. If no number is left above the highest, nothing is kept, and the page says to remove that take first.
- The same line with the same choices is kept only once. Two lines are the same if the pen makes the same stops in the same order.
- The shelf holds twelve, and no take makes way for another. If it's full, or the browser can't store a take, the page says so each time.
- All tabs share the shelf, and take turns to add to it. A browser allows that only over https or on localhost. Elsewhere, two tabs that keep at the same moment lose nothing, but may share a number or overfill the shelf.
- A take is safe only once the page says that it's kept, and keeping waits until the shelf has been read. *Remove* asks first, and leaves the sheet alone.
- A take opens only if it has exactly the points that are held in every frozen circle. Otherwise it's marked "Needs a thaw". Opening freezes and thaws nothing, and ends any growing, playback or comparison.
- Opening counts as a change to the tab's portrait. A reload or a new visit gets the take's choices, and grows the line again.
- A take is "On the sheet" just while the sheet has its very line and choices.
- A take that can't be read, or whose line repeats a point or crosses itself, is damaged. It keeps its number and its place among the twelve, and can only be removed.
- A comparison zooms and pans both takes together, lists just the choices that differ, and changes nothing. The lower number comes first. It closes if another tab removes either take.

## The code

| In site/src | |
|-|-|
| face/ | Sculpts the bust, and lights it into a grid of tones. |
| line/ | The rules are in tour, crossings, stipple and geometry. Scatter, spacing, joining and untangling only make proposals to those. Portrait runs the stages. |
| plotter/ | The drawing time, the two saved files, and the pen's route on the paper. |
| takes/ | A take and its stored text, the shelf's numbering, and how two takes differ. |
| easel.stet, frozen.stet | The page's one portrait, and the form in which its frozen points are kept. |
| memory.stet | What the browser keeps for a reload and for the next visit. |
| unsaved.stet | Which changes weren't stored, and whether to warn of that. |
| shelf.stet, shelf_times.stet | The takes in the browser's storage, a file for each, and their drawing times. |
| studio.stet, plotting.stet | The rest of the page's state. |
| views/ | What's on screen. |

The page uses Stet's look, tabs, dialog, toasts, shortcuts, icons, extra/zoomable and extra/data_table. It leaves out extra/undo, since stepping back over a freeze would move frozen points, and tooltips, since its own buttons all have words on them, but for the comparison's ×. The comparison does without extra/panes, since its pictures have to stay the same size, and extra/diff_view, which is for text. The shelf does without `storage.records`, which shows a record before it's stored. The warning that storage is full isn't a slot's own notice, which stays away once it's dismissed. Nor is it a toast, which can be taken back only if it has a second button, and would stay over the controls in a corner.
