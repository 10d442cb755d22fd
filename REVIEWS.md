# Reviews

## 2027-01-09, at c4c61e1

Two bugs were found, both in the layout. None was found in booking, the forecast or undoing.

### Bugs

1. **On a phone held sideways, the page can't be scrolled past the sky.**
   - Input: a touch screen of 844 by 390, or 667 by 375. Scroll until the sky fills the screen, which
     is the only way to see all of it. Then swipe up or down, anywhere.
   - Right: the page scrolls. The panorama, the forecast, Undo and the other controls are all below
     the sky, and the ticket wants Undo within reach on phones.
   - Seen: six swipes, both ways and at both edges, each left the page just where it was, 151 pixels
     down. At 844 by 390, Undo is 1,028 pixels down. From the top, only a swipe that starts on the
     title scrolls, and a quick one ended at 155 to 171, with the sky over nearly all of the screen.
     This was Chromium's emulated touch screen, and not a real phone.
2. **In a low window, the advice is printed on top of the instructions.**
   - Input: open the page at 960 by 560, and press Delete, which retires Harbor.
   - Right: "There's nowhere to land. Tap the planet to build a station." can be read. It's what
     tells a person why their sky has stopped, and the tickets name this size of window.
   - Seen: both of its lines lie on "Drag a satellite, …" and "Tap the planet …", and neither text
     can be read. They overlap by 37 pixels at 960 by 560 and 1,920 by 560, by 17 at 1,280 by 585,
     and by 5 at 1,366 by 600. At 960 by 610 they're clear.

### For the owner to decide

- **Should a dragged orbit join one that it's let go on?** Case 7 of the ticket drags the cameras'
  orbit onto Swift's, but they only become one at the very same kilometer. At 1,200 by 700, the three
  nearest pixels in a level drag gave heights of 1,642, 1,705 and 1,769 km, and Swift's is 1,700. So
  two orbits look like one and aren't. A single satellite joins from 320 km away.
- **Should an undone launch go at once?** It stays until it has handed on its tiles, as README.md
  says. In fresh Bare, a camera launched at dusk, 9,000 km up, and undone two seconds later had 8
  tiles, and stayed for another 26 seconds. With no station, it would stay until one was built.
- **May an undo carry a tile across the sky without a beam?** In fresh Loom, retire Tern. At beat 60,
  launch a relay, which is named Tern too. At beat 64 it has a tile. Undo twice, and that tile goes
  from 6,200 km up to 1,700 km up, aboard the first Tern. README.md gives this as a rule.
- **Should "Start again from" ask first, or be undone?** One click discards the sky, its history and
  the best time, even on the constellation that's already chosen. It's the row just under Undo.
- **Should Backspace retire too?** "How it works" lists Delete, but the key of that name on a Mac
  laptop sends Backspace, which does nothing. The Retire button works.

### What was tried

- 240 generated runs from the four constellations, each with up to 44 changes, undos among them, and
  up to 1,675 more beats. No beam met the planet by plain geometry, no memory was overbooked, each
  forecast's landings came true, and undoing everything gave back the first sky.
- Six runs of 150 random keys, taps and drags on the moving page, with keys pressed during drags.
  After undoing everything, Harbor's next contacts were those of an untouched Loom.
- The built page in Chromium, on a real clock: letting go outside the sky, a second mouse button or
  the help during a drag, keys behind the help, a double tap, Caps Lock, Ctrl+Shift+Z and Command+Z.
- The whole fleet, bunched at three heights. Its forecast took 0.9 to 1.2 seconds.
- Not tried: a real GPU, phone or Mac, or any other browser.

## 2027-01-09, a second look, at c633134

Two more bugs were found, one in the picture and one in the layout. None was found in booking, the
forecast or undoing. The code hasn't changed since the review above, so its two bugs still stand.

### Bugs

1. **After a satellite is moved or reversed, its tiles are shown coming by a way they never came.**
   - Input: pause, start again from Bare, and press T to follow tile 1. Press N, which selects Iris,
     and then R.
   - Right: the solid line stays where it was, from the left edge of the dusk, over the top, to
     Iris. That's the way the tile came, which README.md and "How it works" say that it shows, and
     reversing an orbit doesn't change the past.
   - Seen: the solid line jumps to the other half of the orbit. It now starts at the bottom, at
     dawn, where no camera can take a tile, and never touches the dusk. Play until the tile has
     landed, and it still starts there. Dragging Iris to 7,000 km up, at the lower left, also
     redraws the whole wait, on that orbit and far from the dusk. The caption's words are right.
2. **On a phone, tapping Retire can put "Start again from" under the finger, and a second tap then
   loses the sky.**
   - Input: a touch screen of 390 by 844. Pause, start again from Loom, and tap the sky to launch a
     relay. Scroll until its Retire button is about 690 pixels down the screen. Tap that, and tap
     the same spot again half a second later, as one would who can't see whether the first worked.
   - Right: the relay is retired, and nothing else is lost. The person only aimed at Retire.
   - Seen: the first tap makes the page jump by about 140 pixels, and the second lands on "Bare".
     The sky and its history are gone, and Undo is disabled. A mouse does the same at 800 by 844.
     It takes bad luck: of 14 scroll positions, two put "Bare" there, and two put Undo. A quick
     double tap, within 0.3 seconds, does no harm.

### For the owner to decide

- **Should an orbit be easier to catch with a finger?** At 360 by 740, a drag that starts 3 pixels
  from an orbit takes it. One that starts 4 pixels away does nothing.
- **Should Space start again?** Click "Loom", build with the keys, and press Space, as if to pause.
  The button still has the focus, so the sky is discarded. Asking first, as the review above
  suggests, would cover this and the loss in bug 2.
- **May a retired satellite's leaving delay other tiles?** README.md says that it cancels every
  booking. In Loom, retire Petrel at beat 150. When it leaves at 152, tile 291 goes from being due
  at 158 to 164. That was the worst delay from retiring each satellite of each constellation at 20
  different beats. No tile lost its route.
- **Should the page support high-contrast themes?** With forced colors and a light theme, Reverse
  and Retire are black on the night sky, and the chosen pace and constellation are pale on gray.

### What was tried

All but the first of these used the built page in Chromium, on a real clock. Drawing was turned off
between pictures, so the times leave out the GPU.

- 200 generated runs of 60 steps, with changes in the middle of beats. A separate search found no
  link booked twice and no sooner route for any tile, except during drags. In 600 more skies, each
  run for two days, no tile was aloft for more than 176 beats.
- Nine minutes at the fast pace, through 22 sunsets, with random changes in the last five. Each
  booking in the timetable lay within a contact, and the caption always fitted and had one holder.
  The heap ended near 6 MB.
- Keys held down, in each constellation and with the whole fleet bunched. The worst stall was 0.7
  seconds, and the page caught up within a second of letting go.
- Losing the GPU, freezing the tab and starting again, each during a drag. A worker that fails to
  load at first, and a browser without WebGPU.
- Keys after the button with the focus has gone, keys with Alt, Ctrl or Command, and a Russian
  keyboard, on which Ctrl+Z works but L doesn't.
- 168 sizes of window from 320 by 400 to 2,560 by 1,366, with no advice on show, for panels that
  overlap or cover an orbit. Windows from 1 by 1 to 7,680 by 2,160, for crashes.
- Not tried: a real GPU, phone or screen reader, or any other browser.
