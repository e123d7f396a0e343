# A Fourth Way to Turn

Walk through a four-dimensional sculpture park, one three-dimensional slice at a time. Besides east, north and up, it has a fourth direction, *ana*, whose opposite is *kata*. Turning your slice trades east for ana, and seven sculptures swell, split and vanish. Five courtyards have a prize and no door, and you get in by stepping around their walls. If you're stuck, a guide shows the way. You can also build a courtyard of your own, and share it by a link.

    stet run --watch    # serves the page, with Node 22.15 or later
    stet test --scripts # the page tests and the scripts in test/ need Chromium
    stet release        # writes the site to site/dist

It's written in Stet, whose pages are experimental. It has been tried only in Chromium.

| To | Use |
|-|-|
| Walk | W A S D, the arrow keys, or a click or tap on the ground |
| Turn the slice | Q and E, the slider, or the needle on the chart. T and Shift+T make a quarter turn, and R turns back to 0° |
| Look around | A drag, or J and L. V switches between the view from above and the visitor's own eyes |
| Open the sketchbook | B. It can take you to any exhibit, or back to where a sketch was drawn |
| Come back from ana or kata | "Back to 0 ana", or H |
| Go back to the gate | G |
| Build | "Build a courtyard", which is the hammer on a phone. "Edit" and "Done" open and close the workshop |

Every letter key goes by its place on a QWERTY keyboard, whatever it types. So on AZERTY the key marked Q walks left, and on Dvorak the one marked D is "Back to 0 ana". The key "?", which opens "How it works", goes by what it types, and so does an on-screen key for which the browser gives no place.

Text follows the browser's font size. With fonts from 16 to 24 pixels, in windows from 360 by 570 up, every button is within reach, by scrolling if need be, and no panel covers another, the visitor or what stops her. The larger the font, the larger the window has to be before the panels go over the picture and not beside it.

The visitor sketches each exhibit that shows on the screen and is within 8 meters, measured from her feet to the box around its nearest section. One that's behind a panel or a dialog counts too, and plants and the hedge never do. Two cross sections count as different if they cut different parts, fall into a different number of pieces, or differ in width or height to the nearest meter.

Sketches and prizes are kept in the browser, and each visit starts at the gate, unless it's by a link to a courtyard. If the storage is full, the tab says so and holds on to them. An unsaved prize is saved no later than the next sketch or prize that any tab saves, and unsaved sketches go with that tab's own next one. Closing or reloading the tab before then loses them.

A stored sketch may have been altered, so every jump is checked when it's made. She stays put and is told why if it would land her in a solid, outside the hedge, or at 0° or 180° inside a courtyard with its prize still there in her slice. That last goes for a true sketch too. A sketch from a tilted slice does lead in, and nothing is meant to stop someone from forging one in their own storage.

## Back to 0 ana

"Back to 0 ana" turns her slice to 90° or −90°, walks her straight to within a centimeter of 0 ana, and turns it to 0°. If she's at 0 ana already, it only turns. Her east and north never change, and nor does her choice of view or the way that she's looking. It goes at her own pace, and takes about six seconds from the hedge. Like any walk, it waits while the tab is hidden, and slows down below 10 frames a second. It ends any walk, turn or guide, and a key that she was holding does nothing until it's pressed again. Any new walk or turn of her own ends it in turn. Its steps take a prize that they reach, as any do. On a phone, the workshop covers its button until she chooses "Done".

It has these limits, since the park's rules come first. In each case she's told why.

- **If something stops the walk, she jumps the rest of the way, but only where any jump may land.** That's never in a solid, or in a courtyard that still has its prize. If she can't, she stays where she was stopped, with her slice still turned so that she sees what's in the way. She can walk round it and press again.
- **During an attempt it never jumps,** since her route has to be one that can be walked. So whatever is in the way stops her, even a bush, and the attempt goes on.
- **It never ends an attempt.** Its turns and steps are part of her route and count toward the limit, but it stops short of passing that. It doesn't seal the courtyard either, which would send her to the doorstep. If it leaves her at the stand-in, her next step there does.

## A courtyard of your own

**The plot.** "Build a courtyard" takes her to the doorstep of a plot whose middle is 49.5 m north of the gate. It's empty until she builds on it. No plant has any part within 6 m of that middle in all three of east, north and ana.

**Building.** She names her courtyard, with 1 to 40 characters (Unicode code points) that aren't all white space, which includes the zero-width kinds, and can start from a copy of any of the five. She adds, changes and removes walls by typing, or by dragging on three plans. There a drag on open ground adds a wall that's 2 m deep in the direction not shown, a drag on a wall moves it, its dots stretch it, and the bin below removes it. A finger or a pen that stays within 10 pixels of where it came down is a tap, and only chooses. Once a second finger touches the plan, any drag is dropped, and nothing there changes a wall until all have lifted. A finger that's off the plan doesn't count. At 390 by 800 and at 1280 by 800, the workshop opens with the whole plan and its bin in view. There may be 24 walls, each 150 cm tall, and they may overlap. Each runs from and to a multiple of 10 cm, between −500 and 500, in east, north and ana, and none may be nearer than 80 cm to the middle in all three at once. An edit that breaks a rule is refused with the reason, and changes nothing. Undo takes back this tab's last 1,000 edits, until it's reloaded or another tab changes the courtyard.

**Sealing.** A draft has no prize. "Seal it" checks that the walls, singly or together, cover the four sides of some rectangle around the middle, from 50 cm kata to 50 cm ana. She then starts from the doorstep at 0°, and has to step up to a pale stand-in for the prize. A jump, an edit in any tab (even to the name) or "Give up" ends the attempt, and "Seal it" starts it again. Any change to the walls makes a sealed courtyard a draft, even an undo. A new name doesn't.

**An attempt is limited to 1 km of walking and 25,000 moves.** Distance across and distance north are added, and a move is one turn, one straight walk or up to about 40 cm of a slanted one. Standing still costs nothing. Two minutes of movement always fit, since an attempt takes at most 100 frames a second. She's told if she passes the limit, and the attempt ends.

**Its prize** is like the others, but isn't one of the five, and a built courtyard isn't sketched. Each sealing has a fresh prize. "Show me the way" follows the route that sealed it.

**For every jump, it takes up the smallest rectangle, in east and north, that holds all of its walls,** however they're laid out and wherever they are in ana. A jump there is refused, with the reason, just when one into any of the five would be: at 0° or 180°, within 50 cm of 0 ana, while the prize is still there. That goes for open ground inside the rectangle too. A draft keeps no jump out, and nor does a courtyard whose prize is taken.

**Sharing.** "Copy link" gives a link that holds the name, the walls and the route. Opening it puts that courtyard on the plot in that tab alone, with its prize untaken, until "Back to my courtyard" or "Build a courtyard" brings back her own. A tab that already shows a link needs a reload to open it afresh. A link that's damaged, breaks a rule, passes the limit or has a route in which no walk ends at the prize is refused with the reason, and the visit starts at the gate. One that's been altered and still keeps every rule is just another courtyard, though its guide may take very long, even days, since a turn can be of any size. "Let me try" ends it. A link to a simple route has about 270 characters, and one at the limit has over 100,000. The slowest that we could make takes 0.3 seconds to check on a desktop computer.

**Keeping.** Her courtyard is kept in the browser, and its route is verified again whenever it's read. If that fails it opens as a draft, without any wall that breaks a rule. A saved courtyard or a link whose name is all white space opens with its seal, as "My courtyard". If the storage is full, the tab says so and holds on to the courtyard, which she can still seal and share. It's saved with her next edit, sketch or prize once there's room, unless another tab has changed it first: the latest change wins. Starting over keeps it, ends any attempt and puts its prize back.

**In every tab,** she goes to the doorstep at 0° if a wall appears where her spine is, or a prize appears while she's within 5 m of the middle in all three directions. A wall that appears only at her elbow is like one that a turn leaves there. After she's sent back, a key that she was holding does nothing until it's pressed again.

## The rules that it keeps

A *section* is the part of a solid that lies in her slice. Her *spine* is the upright line through her middle, and her *elbow room* is the 25 cm on each side of it. A prize's *room* is a rectangle of walls around it. The rules use whole numbers: centimeters along the slice, and tenths of a degree. So a sliver that falls between two centimeters neither shows nor blocks her.

The proofs below share these gaps:

- They don't rule out an overflow or a loop that never ends, and they suppose that the page's runtime is right.
- They take the direction of each turned slice as given. A test checks all 3,600.
- They don't cover the picture or the controls (picture/ and ui/), except to say that a tab checks on the other tabs before it acts. That such a check is fresh, and finds what changed, is only tested.
- No jump may land in a courtyard that still has its prize, at 0° or 180°, with the prize in her slice. For a built one, it's proved that this refuses a jump just in the rectangle around all of its walls. For the five, what's proved is that none lands in the prize's room, and a test checks that only wall lies beyond it. Which prizes are left is only tested.

**What blocks her is exactly the geometry that she sees in the current slice.** She is 140 cm tall, keeps 25 cm from things, and has no thickness outside her slice. A turn or a jump can leave something nearer than that, and then she can't step closer to anything than she is to it. Even a single point of a ball blocks her, so a ball is never drawn less than 4 pixels wide. A prize or its stand-in is the one thing that's drawn standing and doesn't block her, since she takes it as she steps up to it.

Whatever stops her is drawn clear of the panels. Through her eyes it may be at her feet or her shoulder, so while anything is within 40 cm of her spine, a small plan opens at the top of the picture. It shows the ground around her with forward at the top, the room that she takes up, and each section at its widest between her feet and her head. A tiny one has a white dot behind it. From above there's no plan, but if what she's up against is hidden, by her own legs or anything else, it shows through.

- Proved: a spot is in one of the slice's sections exactly when it's in one of the four-dimensional solids.
- Proved: a step is refused exactly when it would end with a section within her elbow room, and nearer than any was before. A walk over open ground goes the whole way, and one that's straight across or north ends early only at a section.
- Proved: a slanted walk slides along what it meets, whichever way she goes. It falls short across only if a section stops a step across, somewhere in the rectangle between its start and its end, and likewise north.
- Proved: a walk that starts clear of the sections ends clear of them, stays in its slice, and doesn't cross a rectangle of walls.
- Proved: each frame of a visit is a turn and then one such walk, among all of the park's solids and the built walls that stand. A built courtyard's guide may make several such moves in a frame. Nothing else moves her but a jump or being sent to the doorstep, and her spine is never inside a solid, however she got there and whatever has been built since.
- Proved: the built walls that are listed for drawing are just those that stop her.
- Only tested: which steps the keys, a click and the guide ask for, and that the hedge holds her in. For that, every point of the ground within a step outside the grounds is checked to be in the hedge, on all six sides.
- Only tested: that the picture shows those sections, from above and through her eyes. At sample places all over the park, its shapes are compared with the sections that stop her, and with rays cast through the four-dimensional solids, to a pixel and a half. Every solid is checked to leave a mark when a slice only grazes it, or lies exactly in one of its sides. The page's canvas is compared with those shapes in twenty views, at the middle of each shape and on a grid, away from edges.
- Only tested: that built walls are drawn truly where they cross. In random courtyards of 24 walls, the picture is compared with rays cast at the walls' sections, and she's walked into them over 500 times to see that what stops her shows.
- Only tested: that what stops her shows, clear of the panels. She's walked into solids about 2,000 times in each view, head on and with a shoulder, in five windows from 360 by 570 to 1280 by 800. The plan is compared with where she can stand. A notice or a dialog may cover it while that's open.
- Only tested: larger fonts. Twelve screens are tried with four fonts from 16 to 24 pixels, in nine windows each, to see that a click reaches every control, and that the panels are clear of each other, of the visitor and of the places where what stops her is drawn.

**Four quarter turns restore the view exactly.** Nothing can block a turn, a turn never moves her or takes a prize, and the picture doesn't depend on the time.

- Proved: four quarter turns, either way, give back the identical position and slice from any start. A turn comes to the same however it's divided, and a quarter turn that's asked for during another is added to it in full.
- Proved: while she does nothing else, each frame brings a turn nearer to its end, and changes nothing about her or the camera but the angle of the slice.
- Only tested: that the buttons ask for those turns, that frames keep coming, and that a turn takes no prize. In both views, the whole scene is compared before and after, in the open and against an obstacle, and so is every pixel of a small canvas, and 80 of a full-sized one.

**A prize is sealed in a room only when a route through the fourth direction has been verified.**

- Checked for each of the five prizes when the page is built: walls surround it in every slice at 0° or 180° that cuts it, the gate is outside them and in nothing, and its route reaches it from the gate by the same turning and walking that she uses. A prize that fails stops the build.
- Proved: none of the five gets into the park without passing those checks, and no route from the gate that has no turns, or only half turns, can touch one that passes.
- Proved: in a visit, she can't touch one of the five until her slice has been at some angle other than 0° and 180°, whether by a turn or by a jump.
- Only tested: that the guide ends where the verified route does, and that the page shows those prizes and awards one when she touches it.
- Not prevented: someone who edits the browser's storage can mark a prize as taken, or make up a sketch from a tilted slice inside a courtyard, which looks just like a true one.

**A built courtyard has a prize only when the walls now standing are closed, and a route through the fourth direction has been verified against them.**

- Proved: a wall is accepted exactly when it keeps the building rules, and no courtyard has a name that's empty, all white space or too long, or more than 24 walls.
- Proved: walls are found to be closed exactly when some rectangle around the middle, with its corners at whole centimeters, has every point of its sides in a wall from 50 cm kata to 50 cm ana.
- Checked whenever a courtyard is sealed, or read from the storage or a link: its walls are closed, and its route reaches the prize from the doorstep, among those walls and the rest of the park, by the same turning and walking that she uses.
- Proved: no built courtyard is sealed without passing those checks, and any change to its walls unseals it. No route from the doorstep that has no turns, or only half turns, can touch its prize. That takes it as given that the doorstep is clear, which a test checks.
- Proved: while her slice stays at 0° or 180°, she can't walk into the prize's room from outside. A prize that the page says is new never appears with her shut in beside it.
- Proved: a jump or a change of courtyard ends an attempt.
- Proved: before a tab seals a courtyard or takes a prize, it has checked whether another tab changed the walls.
- Only tested: that a good route is accepted, that the route noted in an attempt is the one she took, that two minutes fit the limit, and that the guide ends where the route does. So are that a typed or dragged wall stands where she put it, that a pinch or a tap changes none (with emulated fingers), writing and reading links and the storage, undo, which prizes the page shows and calls new, and what other tabs do.
- Not prevented: if two tabs edit within a few milliseconds of each other, one edit may be lost. A link proves that there's a route, and not that a person walked it.

**"Back to 0 ana" never changes her east or north, and never ends her attempt.**

- Proved: none of its moves changes her east, her north or her choice of view, ends an attempt or takes one past the limit.
- Proved: it never takes her farther from 0 ana. If she's within a centimeter of it already, it does nothing but turn her.
- Proved: if it finishes without giving up, she's within a centimeter of 0 ana, at 0°. Outside an attempt, it gives up only where no jump may land.
- Proved: it moves her only by ordinary turns and walks, or by a jump that lands outside the room of every prize that's left. While a built courtyard's prize is left, it lands outside the rectangle around all of its walls.
- Only tested: that it finishes within ten seconds, that in an attempt only an obstacle or the limit stops it, and that the route which it leaves is the one she took. So are the button and the key, the notices, that it ends what was under way, and that the page doesn't seal a courtyard on one of its steps.

**The sketchbook keeps the different cross sections that she has seen.**

- Proved: adding a sketch keeps it if its form is new for that exhibit, loses no other, and never leaves two alike. A sketch records just where she stood, and is listed under its own exhibit and no other.
- Checked when the page reads it: a stored sketch that's damaged, or like an earlier one, is left out. A sketchbook with nothing that can be read is replaced by an empty one.
- Only tested: working out a form, the 8 meters, deciding what's in sight, drawing the sketches, and saving, which includes what had to wait for room. A form that lasts for less than a frame is never drawn or sketched, and an exhibit of which only a sliver shows may be missed. In 1,700 sample views, none is missed that fills a fiftieth of the screen.
- Not prevented: if two tabs save within a few milliseconds of each other, one's new sketch or prize may be lost.

**Starting over reaches every open tab.** It empties the sketchbook, puts the prizes back, and sends each tab to the gate at 0°. Any walk, turn or guide there ends, and any sketch or prize that the tab hadn't saved is dropped. It works when the storage is full too.

- Proved: before a tab sketches or takes a prize, it has checked whether another tab started over.
- Only tested: what the tab then does. Two tabs are tried with each kind of movement and with the storage full or not, and so is a tab that slept through it.
- Not prevented: a tab that saves within a few milliseconds of another's starting over may keep what it saved.

## The code

In site/src, only ui/ and app.stet have vars or views.

| Folder | What's in it |
|-|-|
| rules/ | Solids, slices, walking, routes, prizes, the sketchbook, and the rules of building and closing, with their claims |
| park/ | The courtyards, the sculptures and the grounds, and a built courtyard with its claims |
| play/ | Movement over time, jumps and the way back to 0 ana, with their claims, the guides, attempts, dragging on plans, the text of links, and what gets sketched |
| picture/ | The camera, and the way from sections to polygons on a 2D canvas |
| ui/ | The state of the visit and the plot, and their controls |

The scripts in test/ drive the built page, to try what a page test can't set: other keyboards, and the browser's font size.

A build notes that the constant `verified` is slow to work out. That's the five routes being walked, a centimeter at a time, so that no visitor's browser has to.

The page uses Stet's look, icons, dialog, tabs, toasts, tooltips, shortcuts, extra/gestures and extra/undo. The keys for walking and slow turning are handled by hand, since widgets/shortcuts hears presses but not releases. On a plan, extra/gestures only counts the fingers, since its slack for a tap can't be set. The walls are listed in a select and not in extra/data_table, since one is chosen at a time and a phone has no room for a table beside the plan. Their ends are typed and not set by widgets/range_slider, which couldn't take a wrong value and say why it's refused.
