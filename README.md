# A Fourth Way to Turn

Walk through a four-dimensional sculpture park, one three-dimensional slice at a time. Besides east, north and up, it has a fourth direction, *ana*, whose opposite is *kata*. Turning your slice trades east for ana, and seven sculptures swell, split and vanish. Five courtyards have a prize and no door, and you get in by stepping around their walls. If you're stuck, a guide shows the way.

    stet run --watch    # serves the page, with Node 22.15 or later
    stet test           # the page tests need Chromium
    stet release        # writes the site to site/dist

It's written in Stet, whose pages are experimental. It has been tried only in Chromium.

| To | Use |
|-|-|
| Walk | W A S D, the arrow keys, or a click or tap on the ground |
| Turn the slice | Q and E, the slider, or the needle on the chart. T and Shift+T make a quarter turn, and R turns back to 0° |
| Look around | A drag, or J and L. V switches between the view from above and the visitor's own eyes |
| Open the sketchbook | B. It can take you to any exhibit, or back to where a sketch was drawn |
| Go back to the gate | G |

The visitor sketches each exhibit that shows on the screen and is within 8 meters. Two cross sections count as different if they cut different parts, fall into a different number of pieces, or differ in width or height to the nearest meter. Sketches and prizes are kept in the browser, and each visit starts at the gate.

## The rules that it keeps

The rules use whole numbers: centimeters along the slice, and tenths of a degree. The proofs are about calls that return, so they don't rule out an overflow or a loop that never ends.

**What blocks her is exactly the geometry that she sees in the current slice.** She is 140 cm tall, keeps 25 cm from things, and has no thickness outside her slice. A turn can leave something nearer than that, and then she can't step any closer to it. A prize is the one thing that's drawn standing and doesn't block her, since she takes it as she steps up to it.

- Proved: a spot is in one of the slice's sections exactly when it's in one of the four-dimensional solids.
- Proved: a step is never refused if no section is within her elbow room at its end, and a walk over open ground goes the whole way.
- Proved: a walk that starts clear of the sections ends clear of them, stays in its slice, and doesn't cross a rectangle of walls. No walk or turn puts her spine inside a solid.
- Only tested: that the picture shows those sections. Its shapes are compared with the sections that stop her, and with rays cast through the four-dimensional solids, to a pixel and a half.

**Four quarter turns restore the view exactly.** Nothing can block a turn, a turn never moves her or takes a prize, and the picture doesn't depend on the time.

- Proved: four quarter turns, either way, give back the identical position and slice from any start. A turn comes to the same however it's divided, and one that's asked for during another is added to it in full.
- Only tested: that the buttons ask for those turns, that they finish, and that the canvas then has the same colors.

**A prize is sealed in a room only when a route through the fourth direction has been verified.**

- Checked for every prize when the page is built: walls surround it in the home slice, the gate is outside them, and its route reaches it from the gate by the same turning and walking that she uses. A prize that fails stops the build.
- Proved: no prize gets into the park without passing those checks, and a room that passes has nowhere to stand along its edge.
- Only tested: that each route fails without its turns, that the guide ends where the verified route does, and that the page shows and awards those prizes.

**The sketchbook keeps the different cross sections that she has seen.**

- Proved: adding a sketch keeps it if its form is new for that exhibit, loses no other, and never leaves two alike.
- Only tested: working out a form, deciding what's in sight, and saving. A form that lasts for less than a frame is never drawn or sketched, and an exhibit of which only a sliver shows may be missed.

## The code

In site/src, only ui/ and app.stet have vars or views.

| Folder | What's in it |
|-|-|
| rules/ | Solids, slices, walking, routes, prizes and the sketchbook, with their claims |
| park/ | The courtyards, the sculptures and the grounds |
| play/ | Movement over time, the guide, and what gets sketched |
| picture/ | The camera, and the way from sections to polygons on a 2D canvas |
| ui/ | The state of the visit, and its controls |

A build notes that the constant `verified` is slow to work out. That's the five routes being walked, a centimeter at a time, so that no visitor's browser has to.

The page uses Stet's look, icons, dialog, tabs, toasts, tooltips, shortcuts and extra/gestures. The keys for walking and slow turning are handled by hand, since widgets/shortcuts hears presses but not releases.
