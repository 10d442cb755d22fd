# Reviews

## 2027-01-09, at c4c61e1

Two bugs were found, both in the layout. None was found in booking, the forecast or undoing.

### Bugs

1. **On a phone held sideways, the page can't be scrolled past the sky.**
   - Input: a touch screen of 844 by 390, or 667 by 375. Scroll until the sky fills the screen, which
     is the only way to see all of it. Then swipe up or down, anywhere.
   - Right: the page scrolls. The panorama, the forecast, Undo and the other controls are all below
     the sky, and the ticket wants Undo within reach on phones.
   - Seen: six swipes, both ways and at both edges, each left the page just where it was, 151 pixels
     down. At 844 by 390, Undo is 1,028 pixels down. From the top, only a swipe that starts on the
     title scrolls, and a quick one ended at 155 to 171, with the sky over nearly all of the screen.
     This was Chromium's emulated touch screen, and not a real phone.
2. **In a low window, the advice is printed on top of the instructions.**
   - Input: open the page at 960 by 560, and press Delete, which retires Harbor.
   - Right: "There's nowhere to land. Tap the planet to build a station." can be read. It's what
     tells a person why their sky has stopped, and the tickets name this size of window.
   - Seen: both of its lines lie on "Drag a satellite, …" and "Tap the planet …", and neither text
     can be read. They overlap by 37 pixels at 960 by 560 and 1,920 by 560, by 17 at 1,280 by 585,
     and by 5 at 1,366 by 600. At 960 by 610 they're clear.

### For the owner to decide

- **Should a dragged orbit join one that it's let go on?** Case 7 of the ticket drags the cameras'
  orbit onto Swift's, but they only become one at the very same kilometer. At 1,200 by 700, the three
  nearest pixels in a level drag gave heights of 1,642, 1,705 and 1,769 km, and Swift's is 1,700. So
  two orbits look like one and aren't. A single satellite joins from 320 km away.
- **Should an undone launch go at once?** It stays until it has handed on its tiles, as README.md
  says. In fresh Bare, a camera launched at dusk, 9,000 km up, and undone two seconds later had 8
  tiles, and stayed for another 26 seconds. With no station, it would stay until one was built.
- **May an undo carry a tile across the sky without a beam?** In fresh Loom, retire Tern. At beat 60,
  launch a relay, which is named Tern too. At beat 64 it has a tile. Undo twice, and that tile goes
  from 6,200 km up to 1,700 km up, aboard the first Tern. README.md gives this as a rule.
- **Should "Start again from" ask first, or be undone?** One click discards the sky, its history and
  the best time, even on the constellation that's already chosen. It's the row just under Undo.
- **Should Backspace retire too?** "How it works" lists Delete, but the key of that name on a Mac
  laptop sends Backspace, which does nothing. The Retire button works.

### What was tried

- 240 generated runs from the four constellations, each with up to 44 changes, undos among them, and
  up to 1,675 more beats. No beam met the planet by plain geometry, no memory was overbooked, each
  forecast's landings came true, and undoing everything gave back the first sky.
- Six runs of 150 random keys, taps and drags on the moving page, with keys pressed during drags.
  After undoing everything, Harbor's next contacts were those of an untouched Loom.
- The built page in Chromium, on a real clock: letting go outside the sky, a second mouse button or
  the help during a drag, keys behind the help, a double tap, Caps Lock, Ctrl+Shift+Z and Command+Z.
- The whole fleet, bunched at three heights. Its forecast took 0.9 to 1.2 seconds.
- Not tried: a real GPU, phone or Mac, or any other browser.
