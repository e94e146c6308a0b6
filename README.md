# A Smile in One Line

Pose and light a computed face, and watch it regrow as one unbroken line that crowds together in the shadows. Then save the line for a pen plotter, which can draw it without lifting the pen.

It's a web page of HTML and SVG, written in Stet. Stet's pages are experimental, and this one has been tried only in Chromium.

    stet run --watch    # serves it at http://127.0.0.1:8080, and needs Node 22.15 or later
    stet test           # runs the tests, some of them in Chromium
    stet prove          # proves the claims
    stet release        # writes the site to site/dist

## Using it

- **Pose her.** Pick a smile, or use the sliders. Drag the clay head to turn it, and drag the lamp.
- **Watch the line grow.** After each change the page scatters points by darkness, spaces them evenly, joins them into a loop and untangles it. Strokes that still cross are red.
- **Freeze the eyes,** or any circle that you draw on the sheet, and try other smiles.
- **Set up the plotter,** and read off the drawing time. *Watch the pen* plays the drawing back in 20 seconds.
- **Save as SVG.** The file has one closed path at the paper's true size. The estimated time is in its name and its description.

The browser keeps your choices and the frozen points for your next visit.

## The rules, and what's proved

The claims are in site/src/line. They hold for every call that returns.

| Rule | Proved | Only tested |
|-|-|-|
| The line visits every point exactly once, and closes on itself. | A tour has each of the portrait's current points exactly once, no two points share a spot, and its last stroke goes back to its start. | That joining finds such an order, which is also checked on every call. Writing the tour as an SVG path. |
| An untangling move is kept only if it shortens the line. | A move that's kept makes the whole line shorter, and any other leaves it as it was. Each stroke is measured to a thousandth of a unit, on a sheet 4,000 wide, and a move has to save six thousandths. | That this margin covers the rounding, and that good moves are found and kept. |
| Export waits until no crossings remain. | A line becomes a `Plot` if and only if none of its strokes meet, apart from those that follow each other. A touch counts as meeting, and no shared place is missed. The compiler checks that only `save` downloads a file, and that takes a `Plot`. | That untangling gets there, that strokes which are apart aren't said to meet, the count on screen, and that the file and the button follow the current line. |
| Points inside a frozen area never move. | Scattering, spacing, joining and untangling never move, remove or add a point inside a frozen circle. Freezing and thawing move no point, and keep the other circles. | That the circles land on the eyes or under the pointer, and that they survive a reload. |

The face, the light, the scatter, the evenness of the spacing and the drawing time are only tested. The time is tested against sums done by hand, and hasn't been compared with a real plotter.

## What the brief left open

- Freezing holds points, and not the line between them, which may take another way through them.
- A frozen area belongs to the sheet. If the head turns, the frozen eyes stay behind, and the page says so. Points that are frozen before they've been spaced stay uneven.
- Thawing grows the line again. *Reset* puts back the face and the lamp, and thaws nothing.
- The detail sets how close the points are in black, so a darker picture has more of them and takes longer, both to grow and to plot.
- The time assumes that the pen speeds up and brakes at a steady rate, takes a corner at its top speed times the cosine of the turn, and stops for a right angle or sharper. It leaves out the trip to the first point.
- If a crossing is too slight for any move to save the margin, the free points get another round of spacing, and are joined again.
- Each tab has its own portrait, and the next visit starts from the latest changes. The plotter's settings are shared.

## The code

| In site/src | |
|-|-|
| face/ | Sculpts the bust, and lights it into a grid of tones. |
| line/ | The rules are in tour, crossings, stipple and geometry. Scatter, spacing, joining and untangling only make proposals to those. Portrait runs the stages. |
| plotter/ | The drawing time and the saved file. |
| studio.stet, plotting.stet | The page's state. |
| views/ | What's on screen. |

The page uses Stet's look, tabs, toasts, icons and extra/zoomable. It leaves out extra/undo, since stepping back over a freeze would move frozen points, and widgets/shortcuts and tooltips, since its only key is Escape and its own buttons all have words on them.
