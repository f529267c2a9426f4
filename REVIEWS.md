# Reviews

## 2027-01-09, of 9349cc8

I drove the built site in Chromium, by mouse, keys and emulated touch, and on no real phone.

These showed nothing wrong:

- About 140 random dares, from random rollers, against a model of my own. That covered each note's
  place, the win, some 3,400 notes followed by hand and compared with Fix it, and some 700 copies,
  made or refused, with Undo and Redo.
- Double presses on Next and in the book, Copy across by a second finger during a drag, and one
  walk-in in two tabs.
- Odd and damaged links, replacing a dare and getting it back, full storage, and a 4 MB save.

### Bugs

**1. On a phone, one tap on a lock can also change the roller's size or winding.**

Use a touch screen of 390 by 844, with nothing saved, and don't scroll. Dot's lock B is then in full
view, just above the panel at the foot.

- Tap Medium on the cart, and then tap B at 4.5 cm (x 143, y 748). B should get a medium roller from
  4 to 6 cm, as it does with a mouse. It gets a **large** one from 4 to 7 cm, and the cart has
  Medium ×2 and Large ×2.
- Set all three of Dot's locks right, and open the page again at that size, unscrolled. Tap B's
  roller at 9.5 cm (x 239, y 748). That should only select it. It's also **wound counterclockwise**,
  with no message. Dry it then says "At 4 cm it curls the wrong way", and the third star is lost. On
  a walk-in, that would end the run.

It happens when the tap is about 15 to 20 pixels above that panel while no roller is selected, or up
to 38 after a drying. The Size or Winding button that comes up under the finger is pressed too. I
saw it at 360 by 640 as well, on Dot and on `?walkin=outrageous-37`.

**2. On a 360 by 640 phone that's on its side, the tools overlap, and Jumbo flips the roller.**

At 640 by 360, seat Valentina, press A's plus sign, and tap the middle of the Jumbo button. The
roller should become a jumbo. It stays large and is **wound counterclockwise**, since that button
lies over all but a sliver of Jumbo. "4 quarter turns" likewise covers the middle of "Slide toward
the root".

Jumbo is covered at 320 by 568 too, where the page is 5 pixels too wide. At 568 by 320, the mirror
also covers every lock's letter and the cart's Small, and Dry it covers "1 quarter turn". No
button's middle was covered at 344 by 882, 360 by 640, 667 by 375 or 740 by 360.

### For the owner to decide

- **A dare's link that's cut between two rollers is a different puzzle, with no warning.**
  `?style=04270ba3` cut to `?style=0427` opens as a good dare with one loop in place of two. The
  README names this limit.
- **A save that can't be read empties the book, and the player isn't told.** One bad value is
  enough, as in `{"stars":{"Dot":3,"Valentina":4}}`, which gives 0 of 27 stars. The README names
  this limit too. The old text is kept, but the page has no way to bring it back. I found no way to
  make such a save by playing.
- **A roller from the cart can land on a lock that's out of sight.** At 360 by 640, drag Large down
  from Dot's cart and let go on the panel at the foot (x 150, y 592). It goes onto A, which is
  behind the panel, though a roller that's dropped off the hair usually goes back to the cart.
- **Copy across refuses a copy that won't fit,** which the ticket left open. It does as the README
  says, and I saw it lose no roller.
