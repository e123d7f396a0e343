# Reviews

## 2027-01-08, of 940d28b

I drove the built page in Chromium, in real time, with keys, a mouse and touch.

### Bugs

**1. "Back to 0 ana" jumps through a wall into a built courtyard that still has its prize.**

- Input: build a copy of The Keyhole, and add one wall: east −270 to 270, north 100 to 130, ana −100 to 100. Seal it by The Keyhole's own way in, through the slot, and open its link in another browser. From the doorstep, make a quarter turn toward ana, walk 350 cm ana and 750 cm north, and press H.
- Right answer: she stops outside the ana wall, at 3.1 m ana, and is told that she can't jump into a courtyard that still has its prize. README.md and "How it works" both say that it never does, and that's what happens without the added wall.
- What it did: it said "Something was in the way, so you jumped the rest of it", and put her inside the four walls, at 0.0 m east, 51.5 m north and 0.0 m ana. A quarter turn, 170 cm ana, 200 cm south and 140 cm kata then took the prize. She never used the slot, so adding a wall lets anyone skip the builder's puzzle, and the builder isn't told.
- It also jumped into the outer of two nested courts that share their south wall.

**2. The key H doesn't bring her back on a Dvorak or Workman keyboard.** This is minor, since the button works.

- Input: go to 4 m ana, turn back to 0°, and press the key that types "h". I sent the events that those layouts give: `key` "h", with `code` "KeyJ" for Dvorak and "KeyD" for Workman.
- Right answer: she comes back with her east unchanged, as the ticket, the help and the button's tooltip say. README.md has only the held keys going by position.
- What it did: she stayed at 4 m ana. On Dvorak the camera turned, and the key in QWERTY's H place did nothing. On Workman she walked 0.3 m east.
- Likewise, Colemak's R ("r", "KeyS") walks her south and doesn't turn her to 0°. On a Russian layout, the H key ("р", "KeyH") does nothing.

### For the owner to decide

README.md allows each of these.

- **One click can cost her a seal.** "Start from The Cup" replaces a sealed courtyard without asking. Undo brings back the walls as a draft, and she has to walk the route again.
- **H doesn't always bring her back,** though the ticket says that it does. From 0.0 m east, 2.7 m north and 12 m ana it stops at 1.6 m ana, at 90°, since The Thin Court's wall is at 0 ana there. She's told why.
- **With the storage full, a reload loses her courtyard.** She's told that it isn't saved, but the page doesn't ask before it goes. A stored courtyard that's cut short opens as an empty plot, with no notice.
- **An altered link can keep the guide spinning.** The route `t2147479200 t900 a240 n560 a-240`, with The Thin Court's walls, is accepted. Its first turn would take 27 days, and I watched 15 seconds of it. "Let me try" is offered throughout.
- **Two tabs that edit at the same instant lose an edit, with no notice.** Five scripted pairs of "Add wall" left five walls. A person could hardly do that by hand.

### Tried, with nothing wrong

- H from the hedge, among 24 crossing walls (5.5 s, and 5.9 s on a phone's screen with the processor slowed six times), with Caps Lock, with the slider focused, and twice in an attempt, followed by sealing and sharing.
- Four quick quarter turns in both views, comparing the whole canvas. Keys held while a dialog opens or the focused button goes, and a drag that's let go outside the chart.
- The button in six windows from 320 by 568 to 900 by 560, and dragging a wall to the bin at the ticket's two sizes.
- Double clicks on "Edit", "Seal it" and "Remove wall". Names of 41 letters and of 40 emoji, and a name that's left without Enter.
- Links that are cut short, have trailing punctuation, odd names or huge walks, or have 25,000 moves. One link after another, and the browser's Back.
- Sealing, sharing and taking the prize with the storage really full, and then making room in another tab. A sketchbook of 2,000 sketches.

## 2027-01-08, of 890de65

The code is the same as in the review above, so its two bugs are still open. I drove the built page in Chromium, and looked where that review didn't. Touches were emulated, and the long runs used a scripted frame clock.

### Bugs

**1. Two fingers on a plan add, move or remove a wall, and she loses her seal.**

- Input: on a touch screen of 390 by 800, with The Thin Court's walls sealed, choose "Edit". Pinch to enlarge the plan: put one finger at east −100, north 180, then another at east 100, north 180, and spread them by about 20 pixels each.
- Right answer: a pinch zooms or does nothing, and the courtyard stays sealed. At worst, a wall follows one finger's own drag. README.md has only drags changing walls, and no finger went from one of those places to the other.
- What it did: it built a wall between the two fingers, at east −190 to 100, north 180 to 190, and saved the courtyard as a draft, with no notice. Undo took the wall away, but the route, the prize and "Copy link" didn't come back, so she has to walk it again. Chromium's own pinch gesture built a wall too.
- It needs no drag at all. With one finger resting on the bin, touch the south wall with another. When the first shifted by one pixel and both lifted, that wall was removed. With the first resting on open ground, the touched wall jumped to it.

**2. With the browser's font size raised, the panels cover the toolbar, and even the visitor.** This is minor, since the keys still work.

- Input: set Chromium's font size to "Very large" (24 pixels), and open the page in a window of 1366 by 650, as on a small laptop.
- Right answer: every button can be reached, and "whatever stops her is drawn clear of the panels", as README.md says. At the usual font size, the toolbar is clear in that window.
- What it did: "Turn the slice" wholly covers "Sketchbook", "See through her eyes", "Back to the gate" and "How it works", and the page doesn't scroll. A mouse can't reach them, or "Start over", and the hints on the screen don't name their keys.
- At 1024 by 700 the plaque also hides the visitor and the foot of the wall ahead of her. With "Large" (20 pixels), the four buttons are covered at 1280 by 570, and can be clicked at 1280 by 600.

### For the owner to decide

- **A shaky tap on a wall can cost her a seal.** At 390 by 800, a finger that slips 5 pixels while choosing a wall moves it by 20 cm, and makes the courtyard a draft with no notice. Chromium itself counted that touch as a tap. Here and in bug 1, the loss lasts only because Undo doesn't bring a seal back.
- **Opening a link again in the tab that already has it does nothing.** I took its prize, pressed G, and went to the same address. She stayed at the gate. README.md says that opening a link puts the courtyard there with its prize untaken.

### Tried, with nothing wrong

- 36 attempts of random walks, clicks and turns, at 10 to 240 frames a second, among The Thin Court's walls and up to six random ones. Each sealed, and its link's guide took the prize in a fresh profile. 12 of the links were copied from a build of b5a464e, from before "Back to 0 ana". In the other 24, H was among the moves, and kept her east, her north and her attempt.
- About 3,400 random clicks, keys, drags and changes of address, shared between two tabs, with no panic.
- Walking in circles until an attempt passed its limit. She was told, and the frames didn't slow down. 1,005 edits, of which Undo took back 1,000.
- All five guides, and then a reload and a jump to each of their 45 sketches.
- Storage that's blocked outright, through a prize, building, sealing and starting over. A clipboard that refuses the link.
- Coming back to a tab from the browser's back-forward cache, after another had taken a prize, sketched and built.
- Keys while the sketchbook, the help or "Start over?" is open. A name that's still being typed when a wall is dragged. Names with a null, a tab or half an emoji, and wall ends past 2^53 and 2^63, typed and in links.
- "Edit" at the ticket's two sizes, with touch and with a mouse, on an empty plot, on a sealed one, in an attempt and during the guide. The plan and its bin always fit.
