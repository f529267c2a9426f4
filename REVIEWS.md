# Reviews

The five bugs below have been fixed, and the owner has settled the questions.

## 2027-01-09, of 9349cc8

I drove the built site in Chromium, by mouse, keys and emulated touch, and on no real phone.

These showed nothing wrong:

- About 140 random dares, from random rollers, against a model of my own. That covered each note's
  place, the win, some 3,400 notes followed by hand and compared with Fix it, and some 700 copies,
  made or refused, with Undo and Redo.
- Double presses on Next and in the book, Copy across by a second finger during a drag, and one
  walk-in in two tabs.
- Odd and damaged links, replacing a dare and getting it back, full storage, and a 4 MB save.

### Bugs

**1. On a phone, one tap on a lock can also change the roller's size or winding.**

Use a touch screen of 390 by 844, with nothing saved, and don't scroll. Dot's lock B is then in full
view, just above the panel at the foot.

- Tap Medium on the cart, and then tap B at 4.5 cm (x 143, y 748). B should get a medium roller from
  4 to 6 cm, as it does with a mouse. It gets a **large** one from 4 to 7 cm, and the cart has
  Medium ×2 and Large ×2.
- Set all three of Dot's locks right, and open the page again at that size, unscrolled. Tap B's
  roller at 9.5 cm (x 239, y 748). That should only select it. It's also **wound counterclockwise**,
  with no message. Dry it then says "At 4 cm it curls the wrong way", and the third star is lost. On
  a walk-in, that would end the run.

It happens when the tap is about 15 to 20 pixels above that panel while no roller is selected, or up
to 38 after a drying. The Size or Winding button that comes up under the finger is pressed too. I
saw it at 360 by 640 as well, on Dot and on `?walkin=outrageous-37`.

**2. On a 360 by 640 phone that's on its side, the tools overlap, and Jumbo flips the roller.**

At 640 by 360, seat Valentina, press A's plus sign, and tap the middle of the Jumbo button. The
roller should become a jumbo. It stays large and is **wound counterclockwise**, since that button
lies over all but a sliver of Jumbo. "4 quarter turns" likewise covers the middle of "Slide toward
the root".

Jumbo is covered at 320 by 568 too, where the page is 5 pixels too wide. At 568 by 320, the mirror
also covers every lock's letter and the cart's Small, and Dry it covers "1 quarter turn". No
button's middle was covered at 344 by 882, 360 by 640, 667 by 375 or 740 by 360.

### For the owner to decide

- **A dare's link that's cut between two rollers is a different puzzle, with no warning.**
  `?style=04270ba3` cut to `?style=0427` opens as a good dare with one loop in place of two. The
  README names this limit.
- **A save that can't be read empties the book, and the player isn't told.** One bad value is
  enough, as in `{"stars":{"Dot":3,"Valentina":4}}`, which gives 0 of 27 stars. The README names
  this limit too. The old text is kept, but the page has no way to bring it back. I found no way to
  make such a save by playing.
- **A roller from the cart can land on a lock that's out of sight.** At 360 by 640, drag Large down
  from Dot's cart and let go on the panel at the foot (x 150, y 592). It goes onto A, which is
  behind the panel, though a roller that's dropped off the hair usually goes back to the cart.
- **Copy across refuses a copy that won't fit,** which the ticket left open. It does as the README
  says, and I saw it lose no roller.

## 2027-01-09, a second review, of d8bd64c

I drove the built site in Chromium, by mouse, keys and emulated touch, and on no real phone. I looked
where the review above didn't, and didn't try its bugs again. The code hasn't changed since.

These showed nothing wrong:

- A close look across a drying, Fix it, Undo, Redo and Peek.
- Keys while the book or How to play is open, and Enter twice on Next.
- Dry it in two tabs at once, a win followed by Next in one and Set it again in the other, the Back
  button between two dares, and storage that's blocked, or cleared during play.
- Every level's card, from No. 2 to No. 999. The three together never took over 70 ms. Dark mode too.

### Bugs

**1. On a phone, a tap that adds a roller beside another selects the old one, so the tools change the
wrong roller.**

Use a touch screen of 390 by 844, seat Mrs. Pekoe, and scroll to the foot. Tap Small and then lock B
at 2.5 cm. Tap Medium and then B at 3.5 cm (x 119, y 596). Tap "2 quarter turns" and then
Counterclockwise. That's how her picture begins.

The medium should be selected, and end up from 3 to 7 cm, counterclockwise, as it does with a mouse.
It goes in, but **the small one is selected**. "2 quarter turns" is refused with "Another roller is in
the way", and Counterclockwise **flips the small roller**, which was right, with no message. The
medium stays at 1 quarter turn clockwise.

It happens when the tap is within about 10 pixels of a roller, on either side, and wherever the panel
is. That's most of a centimeter on a long lock, so it's just where a curl that joins another begins.
Ramona, Medusa and every Outrageous walk-in have such curls. I saw it on Ramona at 360 by 640 and 412
by 915 too. To see it, send `Input.dispatchTouchEvent` with a radius, as a finger has. 1, 8, 12 and
20 pixels all did it, and `Input.synthesizeTapGesture` didn't.

**2. The mirror can put a distance on another lock's ring.**

At 1280 by 800, open `?walkin=outrageous-38` and press Dry it. B strays at 4 cm and C at 6, as the
bench says, so those should be their rings' tags. But **"6 cm" is joined to B's ring, and "4 cm" to
C's**, and the lines to their own rings can't be made out.

At 390 by 844, `?walkin=tricky-5` swaps C's and D's in the same way. On `?walkin=outrageous-6`, B's
"2 cm" covers most of A's "4 cm", so that A's line ends at "2 cm". On `?walkin=tricky-7`, D's ring is
drawn over C's tag.

I dried Nos. 1 to 50 of Tricky and of Outrageous with no rollers, and measured where the marks were
drawn. Tags were swapped, on each other or on another lock's ring for 25 of the 100 at 390 by 844,
and for 9 at 1280 by 800. None of the nine customers' were.

**3. After a drying, the bench jumps under a roller from the cart, and the drop can be lost.**

On a touch screen of 820 by 1180, seat Ramona and press Dry it. Drag Jumbo from the cart to A's ruler
at 4.5 cm (x 187, y 850), move it a pixel at a time, and let go. The bench should keep still, as the
README says, and A should get the roller. Instead, **the lock jumps 26 pixels up and back on
alternate moves**, and the roller goes on and off it. After an even number of moves it's back on the
cart, with no message.

It happens anywhere on that ruler, and not on the hair above it. With a mouse at 1024 by 768, it
happens on the numbers of Mrs. Pekoe's A (x 667, y 332), and of Dot's. I didn't see it at 1280 by 800
or 390 by 844.

### For the owner to decide

- **A dark high-contrast theme makes the game hard to play.** With `forced-colors` on, the picture is
  dark purple on black, the rulers lose their notches, the pins vanish, and a roller that isn't
  selected shows a blank disc in place of its winding.
- **A slow second press on Next costs the next customer's third star.** Dry it comes up in the same
  place, and dries a head that has no rollers. A quick double press is ignored, but one 0.7 seconds
  later isn't. On a walk-in, that would end the run.
- **On a phone, a tap on a lock's first centimeter can press its letter.** At 360 by 640, with a
  finger's radius of 12 pixels, Lulu's A at 0.5 cm gets no roller, and its letter takes the tap. A dare
  may have a curl there.
