# Reviews

## 2027-01-08, of 940d28b

I drove the built page in Chromium, in real time, with keys, a mouse and touch.

### Bugs

**1. "Back to 0 ana" jumps through a wall into a built courtyard that still has its prize.**

- Input: build a copy of The Keyhole, and add one wall: east −270 to 270, north 100 to 130, ana −100 to 100. Seal it by The Keyhole's own way in, through the slot, and open its link in another browser. From the doorstep, make a quarter turn toward ana, walk 350 cm ana and 750 cm north, and press H.
- Right answer: she stops outside the ana wall, at 3.1 m ana, and is told that she can't jump into a courtyard that still has its prize. README.md and "How it works" both say that it never does, and that's what happens without the added wall.
- What it did: it said "Something was in the way, so you jumped the rest of it", and put her inside the four walls, at 0.0 m east, 51.5 m north and 0.0 m ana. A quarter turn, 170 cm ana, 200 cm south and 140 cm kata then took the prize. She never used the slot, so adding a wall lets anyone skip the builder's puzzle, and the builder isn't told.
- It also jumped into the outer of two nested courts that share their south wall.

**2. The key H doesn't bring her back on a Dvorak or Workman keyboard.** This is minor, since the button works.

- Input: go to 4 m ana, turn back to 0°, and press the key that types "h". I sent the events that those layouts give: `key` "h", with `code` "KeyJ" for Dvorak and "KeyD" for Workman.
- Right answer: she comes back with her east unchanged, as the ticket, the help and the button's tooltip say. README.md has only the held keys going by position.
- What it did: she stayed at 4 m ana. On Dvorak the camera turned, and the key in QWERTY's H place did nothing. On Workman she walked 0.3 m east.
- Likewise, Colemak's R ("r", "KeyS") walks her south and doesn't turn her to 0°. On a Russian layout, the H key ("р", "KeyH") does nothing.

### For the owner to decide

README.md allows each of these.

- **One click can cost her a seal.** "Start from The Cup" replaces a sealed courtyard without asking. Undo brings back the walls as a draft, and she has to walk the route again.
- **H doesn't always bring her back,** though the ticket says that it does. From 0.0 m east, 2.7 m north and 12 m ana it stops at 1.6 m ana, at 90°, since The Thin Court's wall is at 0 ana there. She's told why.
- **With the storage full, a reload loses her courtyard.** She's told that it isn't saved, but the page doesn't ask before it goes. A stored courtyard that's cut short opens as an empty plot, with no notice.
- **An altered link can keep the guide spinning.** The route `t2147479200 t900 a240 n560 a-240`, with The Thin Court's walls, is accepted. Its first turn would take 27 days, and I watched 15 seconds of it. "Let me try" is offered throughout.
- **Two tabs that edit at the same instant lose an edit, with no notice.** Five scripted pairs of "Add wall" left five walls. A person could hardly do that by hand.

### Tried, with nothing wrong

- H from the hedge, among 24 crossing walls (5.5 s, and 5.9 s on a phone's screen with the processor slowed six times), with Caps Lock, with the slider focused, and twice in an attempt, followed by sealing and sharing.
- Four quick quarter turns in both views, comparing the whole canvas. Keys held while a dialog opens or the focused button goes, and a drag that's let go outside the chart.
- The button in six windows from 320 by 568 to 900 by 560, and dragging a wall to the bin at the ticket's two sizes.
- Double clicks on "Edit", "Seal it" and "Remove wall". Names of 41 letters and of 40 emoji, and a name that's left without Enter.
- Links that are cut short, have trailing punctuation, odd names or huge walks, or have 25,000 moves. One link after another, and the browser's Back.
- Sealing, sharing and taking the prize with the storage really full, and then making room in another tab. A sketchbook of 2,000 sketches.
