# A Fourth Way to Turn

This web page lets you try walking in four dimensions. Its sculpture park has east, north and up, and also a fourth direction, *ana*, whose opposite is *kata*. You see only the three-dimensional *slice* that passes through you. When you turn that slice, it trades east for ana, and seven sculptures swell, split and vanish.

Five courtyards each have a prize and no door, and you get in by stepping around their walls through the fourth direction. You can also build a courtyard of your own, and share it by a link.

## Run it

You need Stet, and Node 22.15 or later. Run this command in the project's folder, and then open http://127.0.0.1:8080 in your browser.

    stet run --watch

Stet's pages are experimental, and this one has been tried only in Chromium.

## Get your first prize

You start at the gate, facing The Thin Court, whose prize is the golden ball behind its walls. The panel called "Turn the slice" shows where you are. The keys are named as on a QWERTY keyboard.

1. Press T. Your slice makes a quarter turn, to 90°, and the side walls vanish.
2. Hold D until you're between 2 and 4 m ana. That takes you past the end of the front wall.
3. Hold W until you're between 5 and 6 m north. The prize is now on your left.
4. Hold A until you reach it. The page says "You took the prize from The Thin Court."
5. Press R. Your slice turns back to 0°, and you're standing inside all four walls.

Then choose "On to The Cup" to try the next one. If you get lost, press G to go back to the gate. If you're stuck, choose "Show me the way", and a guide leads you in.

| To | Use |
|-|-|
| Walk | W A S D, the arrow keys, or a click or tap on the ground |
| Turn the slice | Q and E, the slider, or the needle on the chart. T and Shift+T make a quarter turn, and R turns back to 0° |
| Look around | A drag, or J and L. V switches between the view from above and your own eyes |
| Open the sketchbook | B. It can take you to any exhibit, or back to where a sketch was drawn |
| Come back from ana or kata | "Back to 0 ana", or H |
| Go back to the gate | G |
| Read "How it works", or start over | ? |

## Build and share a courtyard

1. Choose "Build a courtyard", which is the hammer on a phone. You go to the doorstep of your plot, and the workshop opens. "Done" closes it, and "Edit" opens it again.
2. Choose "Start from The Thin Court", and give your courtyard a name. You can add and change walls by dragging on the plans or by typing, but leave them as they are the first time.
3. Choose "Seal it". A pale stand-in for the prize appears, and you have to show that it can be reached.
4. Go in as before. Press T, hold D until you're between 2 and 4 m ana, hold W until you're between 49 and 50 m north, and hold A until you reach the stand-in. You're sent back to the doorstep, and the prize is sealed in.
5. Choose "Copy link". Whoever opens the link gets your courtyard, and can try for its prize.

A link points to wherever the page is being served. For other people to open it, run `stet release`, put the folder site/dist at the top of a web site, and make your courtyard there.

## The rules

### Walking and turning

**What blocks you is exactly the geometry that you see in the current slice.** A *section* is the part of a solid that lies in your slice, and your *spine* is the upright line through your middle. You're 140 cm tall, and have no thickness outside your slice. You keep 25 cm of *elbow room* on each side of your spine. If a turn, a jump or a new wall leaves something nearer than that, you can't step closer to anything than you are to it. A click or a tap walks you at most 30 m.

The rules use whole centimeters along the slice, and tenths of a degree, so a sliver that falls between two centimeters neither shows nor blocks you. Even a single point of a ball blocks you, so a ball is never drawn less than 4 pixels wide. A prize or its stand-in is the one thing that's drawn standing and doesn't block you, since you take it as you step up to it.

**Whatever stops you is drawn clear of the panels,** though a notice or a dialog may cover it while that's open. From above, it shows through your own legs or anything else that hides it. Through your eyes it may be at your feet or your shoulder, so in that view a small plan opens at the top of the picture while anything is within 40 cm of your spine. The plan has forward at the top. It shows the ground around you, the room that you take up, and each section at its widest between your feet and your head. A tiny section has a white dot behind it.

**Four quarter turns restore the view exactly.** Nothing can block a turn, a turn never moves you or takes a prize, and the picture doesn't depend on the time.

### Prizes

**A prize is sealed in a room only when a route through the fourth direction has been verified.** Its *room* is a rectangle of walls around it. "Show me the way" leads you along the verified route, and "Let me try" dismisses the guide.

A built courtyard has a prize only when the walls now standing are closed, and its route has been verified against them. That prize is like the others, but isn't one of the five, and each sealing has a fresh one. If the walls close several rooms, the smallest is the prize's.

### Jumps

A *jump* takes you somewhere at once, as a sketch, G or a courtyard's button does. Every jump is checked when it's made, since a stored sketch may have been altered. You stay put, and are told why, if it would land you in any of these places:

- It's in a solid.
- It's outside the hedge.
- It's in the footprint of a courtyard that still has its prize, at 0° or 180°, and within 50 cm of 0 ana. A slice at those angles is *flat*, and that's where it cuts the prize.

A courtyard's *footprint* is the smallest rectangle, in east and north, that holds all of its walls, however they're laid out and wherever they are in ana. Open ground inside the rectangle counts too. Even a true sketch is refused there, but a sketch from a tilted slice does lead in. A draft keeps no jump out, and nor does a courtyard whose prize is taken.

### Back to 0 ana

"Back to 0 ana" turns your slice to 90° or −90°, walks you straight to within a centimeter of 0 ana, and turns it to 0°. If you're at 0 ana already, it only turns. **It never changes your east or north,** your choice of view or the way that you're looking. Its steps take a prize that they reach, as any do.

It goes at your own pace, and takes about six seconds from the hedge. Like any walk, it waits while the tab is hidden, and slows down below 10 frames a second. It ends any walk, turn or guide, and any new walk or turn of your own ends it. On a phone, the workshop covers its button until you choose "Done".

It doesn't always bring you back, since the park's rules come first. In each of these cases you're told why.

- If something stops the walk, you jump the rest of the way. If that jump is refused, you stay where you were stopped, with your slice still turned so that you see what's in the way. You can walk round it and press again.
- During an attempt to seal a courtyard it never jumps, since your route has to be one that can be walked. Whatever is in the way stops you, even a bush.
- **It never ends an attempt.** Its turns and steps are part of your route and count toward the limit, but it stops short of passing that. It doesn't seal the courtyard either. If it leaves you at the stand-in, your next step there does.

### The sketchbook

**The sketchbook keeps the different cross sections that you have seen.** You sketch each exhibit that shows on the screen and is within 8 meters, measured from your feet to the box around its nearest section. One that's behind a panel or a dialog counts too, but plants, the hedge and a built courtyard never do. Two cross sections count as different if they cut different parts, fall into a different number of pieces, or differ in width or height to the nearest meter.

### Building

Your plot's middle is 49.5 m north of the gate, and the plot is empty until you build on it. No plant has any part within 6 m of that middle in all three of east, north and ana. You can start from a copy of any of the five courtyards. An edit that breaks one of these rules is refused with the reason, and changes nothing.

- A name has 1 to 40 characters (Unicode code points). They can't all be white space, which includes the zero-width kinds.
- There may be 24 walls. Each is 150 cm tall, and they may overlap.
- A wall runs from and to a multiple of 10 cm, between −500 and 500, in east, north and ana.
- No wall may be nearer than 80 cm to the middle in all three directions at once.

You can add, change and remove walls by typing, or by dragging on three plans. A drag on open ground adds a wall that's 2 m deep in the direction not shown. A drag on a wall moves it, its dots stretch it, and the bin below removes it. In a window of 390 by 800 or 1280 by 800, the workshop opens with the whole plan and its bin in view.

A press only chooses a wall until it has moved 20 cm on the plan, and a finger or a pen also has to go more than 10 pixels from where it came down. Once a second finger touches the plan, any drag is dropped, and nothing there changes a wall until all have lifted. A finger that's off the plan doesn't count.

Undo takes back this tab's last 1,000 edits, until the tab is reloaded or another tab changes the courtyard.

In every tab, you're sent to the doorstep at 0° if a wall appears where your spine is, or if a prize appears while you're within 5 m of the middle in all three directions.

### Sealing

A courtyard that isn't sealed is a *draft*, and has no prize. "Seal it" checks that it's *closed*, which means that its walls, singly or together, cover the four sides of some rectangle around the middle, from 50 cm kata to 50 cm ana. You then make an *attempt*, in which you start from the doorstep at 0° and have to step up to the stand-in. A jump, an edit in any tab (even to the name) or "Give up" ends the attempt, and "Seal it" starts it again.

An attempt is limited to 1 km of walking and 25,000 moves. If you pass that, you're told, and it ends. Distance across and distance north are added, and a move is one turn, one straight walk or up to about 40 cm of a slanted one. Standing still costs nothing. Two minutes of movement always fit, since an attempt takes at most 100 frames a second.

Any change to the walls makes a sealed courtyard a draft, even an undo, but a new name doesn't. You aren't asked first, so one click on "Start from" can cost you a seal. Undo brings back the walls as a draft, and you have to walk the route again.

### Links

A link holds the name, the walls and the route. It has about 270 characters for a simple route, and over 100,000 at the limit. If the browser won't copy it, it's shown in a field.

Opening a link puts that courtyard on the plot in that tab alone, with its prize untaken, until "Back to my courtyard" or "Build a courtyard" brings back your own. A tab that already shows a link needs a reload to open it afresh.

A link is refused with the reason if it's damaged, breaks a building rule, passes the limit or has a route in which no walk ends at the prize. The visit then starts at the gate. One that's been altered and still keeps every rule is just another courtyard. The slowest that we could make takes 0.3 seconds to check on a desktop computer.

### Saving

Your prizes, your courtyard and your sketches are kept in the browser. Each visit starts at the gate, unless it's by a link.

If the storage is full, the tab says so and holds on to what it couldn't save. Closing or reloading the tab loses that, and the page doesn't ask first. Once there's room, it's saved as follows.

- A prize is saved no later than the next sketch or prize that any tab saves.
- Your courtyard is saved with your next edit, sketch or prize, unless another tab has changed it first, since the latest change wins. You can still seal and share it meanwhile.
- Sketches are saved with that tab's own next sketch.

Whatever is read back is checked.

- Your courtyard's route is verified again. If that fails, it opens as a draft, without any wall that breaks a rule. If it can't be read at all, as when it's been cut short, the plot is empty and there's no notice.
- A saved courtyard or a link whose name is all white space opens with its seal, as "My courtyard".
- A sketch that's damaged, or like an earlier one, is left out. A sketchbook with nothing that can be read is replaced by an empty one.

### Starting over

**Starting over reaches every open tab,** even when the storage is full. It empties the sketchbook, puts all the prizes back, and sends each tab to the gate at 0°. Any walk, turn, guide or attempt there ends, and any sketch or prize that the tab hadn't saved is dropped. Your courtyard stays.

### Keys and screens

Every letter key goes by its place on a QWERTY keyboard, whatever it types. So on AZERTY the key marked Q walks left, and on Dvorak the one marked D is "Back to 0 ana". The key "?" goes by what it types, and so does an on-screen key for which the browser gives no place. If you're holding a key when you're sent to the doorstep or choose "Back to 0 ana", it does nothing until it's pressed again.

Text follows the browser's font size. With fonts from 16 to 24 pixels, in windows from 360 by 570 up, every button is within reach, by scrolling if need be, and no panel covers another, you or what stops you. The larger the font, the larger the window has to be before the panels go over the picture and not beside it.

## What is proved

Stet's prover shows that these hold for every input. The proofs don't rule out an overflow or a loop that never ends. They suppose that the page's runtime is right, and take the direction of each turned slice as given. They don't cover the picture or the controls, apart from the last group here.

**Walking**

- A spot is in one of the slice's sections exactly when it's in one of the four-dimensional solids.
- A step is refused exactly when it would end with a section within your elbow room, and nearer than any was before. A walk over open ground goes the whole way, and one that's straight across or north ends early only at a section.
- A slanted walk slides along what it meets, whichever way you go. It falls short across only if a section stops a step across, somewhere in the rectangle between its start and its end, and likewise north.
- A walk that starts clear of the sections ends clear of them, stays in its slice, and doesn't cross a rectangle of walls.
- Each frame of your own movement is a turn and then one such walk, among all of the park's solids and the built walls that stand. A guide makes the same kinds of move, and a built courtyard's may make several in a frame. Nothing else moves you but a jump or being sent to the doorstep.
- Your spine is never inside a solid, however you got there and whatever has been built since.
- The built walls that are listed for drawing are just those that stop you.

**Turning**

- Four quarter turns, either way, give back the identical position and slice from any start. A turn comes to the same however it's divided, and a quarter turn that's asked for during another is added to it in full.
- While you do nothing else, each frame brings a turn nearer to its end, and changes nothing about you or the camera but the angle of the slice.

**The five prizes**

- None gets into the park without passing these checks, which run when the page is built, and stop the build if they fail. Walls surround the prize in every slice at 0° or 180° that cuts it. The gate is outside them, and in nothing. Its route reaches it from the gate, by the same turning and walking that you use.
- No route from the gate that has no turns, or only half turns, can touch one. In a visit, you can't touch one until your slice has been at some angle other than 0° and 180°, whether by a turn or by a jump.

**A built courtyard**

- A wall is accepted exactly when it keeps the building rules. No courtyard has more than 24 walls, or a name that's empty, all white space or too long.
- Walls are found to be closed exactly when they're closed around some rectangle whose corners are at whole centimeters.
- None is sealed without passing these checks, which run whenever one is sealed, or read from the storage or a link. Its walls are closed. Its route reaches the prize from the doorstep, among those walls and the rest of the park, by the same turning and walking that you use.
- Any change to its walls unseals it, and a jump or a change of courtyard ends an attempt.
- No route from the doorstep that has no turns, or only half turns, can touch its prize. That takes it as given that the doorstep is clear.
- While your slice stays at 0° or 180°, you can't walk into its prize's room from outside. A prize that the page says is new never appears with you shut in beside it.

**Jumps**

- No jump lands in the room of a prize that's left, in a flat slice that cuts that prize.
- While a built courtyard's prize is left, it refuses a jump exactly where the rule says, in its whole footprint and nowhere else.

**Back to 0 ana**

- None of its moves changes your east, your north or your choice of view, ends an attempt or takes one past the limit.
- It never takes you farther from 0 ana. If you're within a centimeter of it already, it does nothing but turn you.
- If it finishes without giving up, you're within a centimeter of 0 ana, at 0°. Outside an attempt, it gives up only where a jump is refused.
- It moves you only by ordinary turns and walks, or by a jump, of which the same is proved as of any other.

**The sketchbook**

- Adding a sketch keeps it if its form is new for that exhibit, loses no other, and never leaves two alike. A sketch records just where you stood, and is listed under its own exhibit and no other.

**Other tabs**

- Before a tab sketches or takes a prize, it has checked whether another tab started over. Before it seals a courtyard or takes a prize, it has checked whether another tab changed the walls.

## What is only tested

- **Slices.** A test checks the directions of all 3,600.
- **Walking.** Tests check which steps the keys, a click and the guide ask for. To see that the hedge holds you in, every point of the ground within a step outside the grounds is checked to be in the hedge, on all six sides.
- **The picture.** In both views, at sample places all over the park, its shapes are compared with the sections that stop you, and with rays cast through the four-dimensional solids, to a pixel and a half. Every solid is checked to leave a mark when a slice only grazes it, or lies exactly in one of its sides. The page's canvas is compared with those shapes in twenty views, at the middle of each shape and on a grid, away from edges. Where built walls cross, rays are cast at their sections in random courtyards of 24 walls.
- **That what stops you shows.** The visitor is walked into solids about 2,000 times in each view, head on and with a shoulder, in five windows from 360 by 570 to 1280 by 800. She's walked into built walls over 500 times. The small plan is compared with where she can stand.
- **Turning.** Tests check that the buttons ask for the right turns, that frames keep coming, and that a turn takes no prize. In both views, the whole scene is compared before and after four quarter turns, in the open and against an obstacle. So is every pixel of a small canvas, and 80 of a full-sized one.
- **Prizes.** Tests check that each guide ends where its verified route does, which prizes the page shows and calls new, and that it awards one when you touch it. They also follow the steps at the top of this page.
- **Jumps.** Tests check that none passes the hedge, which prizes count as left, and that each of the five has only wall between its room and the edge of its footprint.
- **Building and sealing.** Tests check that a typed or dragged wall stands where you put it, that a pinch or a tap changes none (with emulated fingers), and undo. They check that the doorstep is clear, that a good route is accepted, that the route noted in an attempt is the one you took, and that two minutes fit the limit.
- **Back to 0 ana.** Tests check that it finishes within ten seconds, that in an attempt only an obstacle or the limit stops it, and that the route which it leaves is the one you took. They cover the button, the key and the notices, that it ends what was under way, and that the page doesn't seal a courtyard on one of its steps.
- **Sketching.** Tests cover working out a form, the 8 meters, deciding what's in sight and drawing the sketches. In 1,700 sample views, no exhibit is missed that fills a fiftieth of the screen.
- **Links and saving.** Tests cover writing and reading links and the storage, what had to wait for room, and a clipboard that refuses.
- **Other tabs.** Tests check that a tab's check on the others is fresh and finds what changed, and what the tab then does. For starting over, two tabs are tried with each kind of movement and with the storage full or not, and so is a tab that slept through it.
- **Keys and fonts.** Other keyboards' events are tried on the built page. Twelve screens are tried with four fonts from 16 to 24 pixels, in nine windows each. A click has to reach every control, and the panels have to be clear of each other, of the visitor and of the places where what stops her is drawn.

## What isn't prevented

- Someone who edits their browser's storage can mark a prize as taken. They can also make up a sketch from a tilted slice inside a courtyard, which looks just like a true one.
- A link proves that there's a route, and not that a person walked it. An altered link's guide may take very long, even days, since a turn can be of any size. "Let me try" still ends it.
- If two tabs save within a few milliseconds of each other, one's new sketch, prize or edit may be lost, with no notice. A tab that saves that close to another's starting over may keep what it saved.
- A form that lasts for less than a frame is never drawn or sketched, and an exhibit of which only a sliver shows may be missed.

## The code

    stet prove            # proves the claims
    stet test --scripts   # runs the tests, which needs Chromium

The code is in site/src, where only ui/ and app.stet have vars or views.

| Folder | What's in it |
|-|-|
| rules/ | Solids, slices, walking, routes, prizes, the sketchbook, and the rules of building and closing, with their claims |
| park/ | The courtyards, the sculptures and the grounds, and a built courtyard with its claims |
| play/ | Movement over time, jumps and the way back to 0 ana, with their claims, the guides, attempts, dragging on plans, the text of links, the words of refusals, and what gets sketched |
| picture/ | The camera, and the way from sections to polygons on a 2D canvas |
| ui/ | The state of the visit and the plot, and their controls. Start at visit.stet for what happens in a frame, and at saving.stet for what's saved and when |

The four layouts are listed near the end of site/style.css.

A test file is named for the module or the feature that it tests. The page tests share helpers.tests, and random places come from places.tests. The scripts in test/ drive the built page, to try what a page test can't set: other keyboards, the browser's font size and a clipboard that refuses.

A build notes that the constant `verified` is slow to work out. That's the five routes being walked, a centimeter at a time, so that no visitor's browser has to.

The page uses Stet's look, icons, dialog, tabs, toasts, tooltips, shortcuts, extra/gestures and extra/undo. The keys for walking and slow turning are handled by hand, since widgets/shortcuts hears presses but not releases. On a plan, extra/gestures only counts the fingers, since its slack for a tap can't be set. The walls are listed in a select and not in extra/data_table, since one is chosen at a time and a phone has no room for a table beside the plan. Their ends are typed and not set by widgets/range_slider, which couldn't take a wrong value and say why it's refused.
