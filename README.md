# Set the Curls

A salon puzzle. A customer brings the silhouette of an outrageous hairdo, and you put rollers along
her straight locks so that they spring into it when the dryer lifts. There are nine customers, three
levels of walk-ins whose styles the salon invents, and a studio where you can invent a style and
send it to a friend as a link.

It's a web page written in Stet, whose pages are experimental. It has been tried only in Chromium,
with emulated touch, and on no real phone.

    stet run --watch    # serves it at http://127.0.0.1:8080, and needs Node 22.15 or later
    stet test           # the page tests need Chromium
    stet prove
    stet release        # writes the site to site/dist

## How to play

Count the notches along a lock in the picture to where it curls. Pick a size from the cart, and
press that lock on the bench at the same distance, or drag the roller over. Slide it, choose its
winding and its quarter turns, and press **Dry it**. A red ring marks where each lock first strays,
and the bench says what to change. **How to play** lists the keys.

- A quarter turn bends the hair by a right angle. It takes 1 cm on a small roller, 2 on a medium,
  3 on a large and 4 on a jumbo. A roller holds up to four, and all the locks share one cart.
- Where hair crosses in the picture, a number may cover a notch. One that would run into another
  number is left as a notch.
- Only the shape is judged, so two rollers side by side may do the work of one.
- A right first drying earns three stars, a second or third earns two, and a later one earns one.
  **Peek** shows the curls as you set them, and limits you to two. **Set it again** starts the count
  afresh, and the book keeps your best.
- A correction shows whenever the bend that the dryer marked is the lock's first stray one. It takes
  another drying to mark another bend.
- Rollers and stars are saved in the browser. If two tabs have the same customer, each shows what's
  done in the other. That stops its own drag or dryer, and clears its Undo.

### Taps and drags

A tap goes by the point that's touched. On a lock, no button beside it takes the tap, and nor does a
tool that comes up under the finger.

During a drag, the notes and the customer's words wait for it to end, so that the bench keeps still.
The mirror, the pins, the cart and the tools follow the roller.

These must always hold:

- A tap on a lock adds, changes or selects no roller but as a mouse press there would.
- No lock moves on the screen while a roller is being dragged.

### The rings' tags

A ring's tag gives its distance. It's whole, clear of other tags and rings, and joined to its own
ring by a line that crosses no other mark. Where there's no room for that, it's left out.

This must always hold:

- A distance in the mirror can be taken only for its own lock's.

### A close look

Pressing a lock's letter on the bench shows that lock alone in the mirror, with its picture as large
as fits. Its notches and numbers go over the hair, and its red ring stays. Your own hair may run off
the edge. Setting rollers, Peek and Fix it work meanwhile, and another letter moves the look. The
same letter, Dry it, or seating someone brings back the whole head. Set it again doesn't, and nor
does anything that's done in another tab. It's free, isn't saved, and isn't offered in the studio.

This must always hold:

- A close look changes no roller, drying or star, and shows no undried curl without Peek.

### Copy across

The first and last locks are opposite, and so are the second and the next to last. Each lock but a
middle one has a **Copy across** button under its plus sign, for everyone and in the studio. The
opposite lock's rollers go back to the cart, and it gets one for each of this lock's, at the same
distance from the root, with the same size and quarter turns, wound the other way. No roller is then
selected. The button is disabled while its lock has no rollers, under the dryer and once the style
is made, and does nothing during a drag.

- A copy is free, and is one step for Undo. Saving, other tabs, the notes and Peek follow it as they
  do a change by hand, and a close look stays where it is.
- If the opposite lock already has just those rollers, in whatever order they went in, it adds no
  step and leaves Redo alone.
- A copy that won't fit is refused whole. If a roller would hang off the opposite lock, or the cart
  is short of a size even with that lock's rollers back, the bench says which, and that's all that
  changes. No roller is trimmed, left out or taken from a third lock. If both are so, it names the
  short lock.

These must always hold:

- A copy changes no lock but the opposite one, and no drying or star.
- One Undo after a copy puts back exactly the rollers that were there before it. A press that
  changed no roller isn't a step, so Undo then takes back the change before it.

### Corrections

A correction gives its change, and before that whatever has to be done first:

1. Every roller that's in the way comes out.
2. If the cart would still have none of the size that's needed, a wrong roller of that size comes
   out, from any lock. A roller is wrong if any of its hair isn't curled as pictured. It's the one
   with the fewest centimeters right, then the first by letter, then the one nearest the root.
3. If none is wrong, the first other curl of that size that's on more rollers than the whole curl
   needs is set again on the fewest, with four quarter turns each from its root end. Any other
   roller on that curl comes out, and one that's already just where it should be stays.
4. If there's no such curl, the one that's being mended is set in that way, in place of the change.

**Fix it** does all of that and no more, as one step for Undo. The words follow the rollers and the
cart as they are now, and a lock that loses a roller is treated as if you'd taken it out.

- So a note drops the rest of step 3 once you've taken out one roller by hand, since the cart then
  has one. And taking a roller out between the root and the mark hides the note, until that hair is
  right again or has been dried.
- If a note says to use another size with fewer turns, and the roller's own turns wouldn't fit at
  that size, then choosing the size gives it the note's turns too.

These must always hold:

- From any rollers, on any style, Dry it and Fix it alone reach the picture. Fix it is never
  refused, and neither is a correction's step that's followed by hand.
- A fix never changes the shape of a lock that matches the picture, nor a bend between its own
  lock's root and the mark.

### Dares

The dare from the latest good link that was opened has a card in the book, after the studio's. An
older link still brings back its own rollers and stars, and a damaged one changes nothing. A dare's
stars aren't among the 27, and Next never leads to it. The page's plain address opens with whoever
was last seated, even a dare. A save from before the book had that card gets the dare that was
seated, or else the last to be started.

### Walk-ins

Each level has walk-ins numbered 1 to 999. A curl is a whole stretch that bends one way at one size,
and spare rollers are those beyond the fewest that make the style.

| Level | Locks | Curls on each lock | Spare rollers |
|-|-|-|-|
| Easy | 3 | 1 or 2, with straight hair between | none |
| Tricky | 4 | 2 | 2 |
| Outrageous | 5 | 2 or 3 | 4 |

- Locks are 10 to 24 cm long. An Outrageous style uses all four sizes, and somewhere has two curls
  with no straight hair between.
- No lock touches itself, the face or the cape, and the middle lines of two stay 1.5 cm apart.
- On odd numbers the left and right locks are mirror images, and on even numbers no pair is. No two
  walk-ins have the same picture, and neighbors look plainly different.
- A level's card in the book shows and seats its lowest number without stars, or No. 1 if all have
  some. A walk-in's first win counts her as served. It adds one to the level's run if it earns three
  stars, and otherwise sets the run to 0. Winning her again can only raise her stars, which aren't
  among the 27.
- Next after a walk-in seats the one on her level's card. After anyone else, once all nine customers
  have stars, it seats the one on Tricky's.
- A seated walk-in offers a link, such as `?walkin=tricky-12`, which seats her and leaves the dare's
  card alone. Any other spelling is a damaged link, which says so and changes nothing. If an address
  has `style` too, even a damaged one, `walkin` is ignored.

These must always hold:

- Every walk-in can be made from her own cart, and no two of her locks touch.
- A level and number always give the same picture and cart, on any device, whatever was played
  before.

## Limits

- A link has no check digit, so one that's cut short between two rollers is taken for a simpler
  style.
- A save is taken at its word, so one that's been edited can award itself stars. If it can't be read
  at all, the book starts empty, and the old text is kept under "set-the-curls.unread".
- Every walk-in's rollers are kept. With all 2,997 served, the save is about 4 MB, which Chromium
  holds, and each change then takes about a tenth of a second to save.
- A ring has no tag if none of 144 spots round it, up to 76 pixels away, has room. That happens when
  two of a dare's locks stray just where they cross. The ring stays, and the bench's note and a
  close look give the distance. The nine customers keep all their tags.
- The page fits screens from 320 by 568 up, either way round: every button is whole and takes its
  own tap, and nothing scrolls sideways. The mirror and the tools are pinned, so they may lie over
  what can be scrolled out from under them.
- The game is hard to play in a dark high-contrast theme. The picture is dark on black, the rulers
  lose their notches, the pins vanish, and a roller that isn't selected doesn't show its winding.
- The page ships no font. The tests' reader, in helpers/reading.tests, is known to work where the
  system's bold font is DejaVu Sans. With Liberation Sans it took a small 5 for a 9, so on another
  machine, look at the mirror before you believe a misread sign.

## The rules that it keeps

These are proved, for any locks, cart and rollers. The claims are in site/src/rules. A bend is what
one centimeter of hair does, and a lock matches the picture when all its bends are the same.

| Rule | What's proved | Where |
|-|-|-|
| Each lock keeps its whole-number length | A lock has one bend for each centimeter, and every roller is wholly on its lock. | setting.stet |
| No stretch of hair is on two rollers | No centimeter is ever on two rollers, and the hair never has more of a size than the cart began with. A new or changed roller is refused only if it would break one of those rules or hang off its lock, and the reason is true. | roller.stet, setting.stet |
| A roller goes where it's aimed | It starts at the centimeter that it's aimed at, or else at the nearest one where it fits. It's refused only if it fits nowhere or the cart is out, and the reason is true. No other roller moves. | placing.stet |
| A copy mirrors one lock, and changes only the opposite one | Locks pair off from the outside in. The opposite lock gets each of this one's rollers, wound the other way, and keeps no other. Every other lock keeps its rollers. If the opposite lock already has just those, nothing changes. A copy is refused only if that lock is too short or the cart hasn't enough, and the reason is true. | copying.stet |
| The correction concerns the first stray bend | Every dry lock that's wrong has a correction. It names a bend that's wrong in the lock as it is now, and every bend nearer the root is right. It stays for just as long as the lock first strays where it did under the dryer. | correction.stet, quarters.stet, visit.stet |
| A correction says what must come out first | It lists just the rollers that are in the way. Only if the cart would still have none of the size does it free another, by taking out a wrong one or by setting a curl on its fewest rollers. Which roller or curl it picks is only tested. | plan.stet, supply.stet, curls.stet |
| Fix it makes the correction, and no more | It takes out and puts in just the rollers that the correction lists. It mends the stray bend, or else takes a wrong curl off it so that the next fix mends it. | plan.stet, mending.stet |
| A fix spoils nothing that's right | A lock that matches the picture keeps its shape, and so does every bend between the root and the mark. A roller that's right, on another lock or in a later curl, stays in unless its whole curl is set again, and its hair is then still right. Other locks lose no roller unless the cart is out. | mending.stet |
| Dry it and Fix it always reach the picture | From any rollers, on any style, Fix it is never refused. Drying and fixing in turn always end in a win, whichever lock is fixed first. | mending.stet, counting.stet |
| A correction can be followed by hand | No step is refused if they're done in order, with each roller put at its place and given its size, its turns and then its winding. That leaves the same rollers as Fix it. | by_hand.stet |
| Every pictured style can be made from the cart | For any style, including a dare's or a walk-in's, the cart has rollers that make the picture. They can be put in and wound one at a time, with no step refused. | style.stet |
| Only the right hairdo wins | You win just when every lock matches the picture, both now and at the latest drying. Setting rollers dries nothing, and drying moves no roller. | visit.stet |
| Stars go by dryings and Peek | A win earns three stars on the first drying without Peek, one from the fourth drying on, and otherwise two. No drying or peek can be taken back without starting afresh. Until you win, the stars at stake are those that the next drying would earn. | visit.stet |
| A saved visit comes back as it was | What's handed to the browser is enough to bring back a customer's rollers, dryings and peek exactly. Storing it and reading it back are only tested. | visit.stet, style.stet |
| Only a first win counts toward a run | A walk-in's first win adds one to her level's run if it earns three stars, and otherwise sets it to 0. The best run keeps up, and no other win changes a run. A win takes no star from anyone, and gives none to anyone else. | ledger.stet |
| A level's card has its lowest number without stars | The card has the lowest number that isn't found among the saved stars, or No. 1 if all 999 are. | ledger.stet |

It's also proved that reading a link's code, and working out a copy, a correction or a fix, never
panic or hang. That isn't proved of placing or changing a roller, or of inventing a walk-in.

The proofs leave these gaps:

- **The page.** Nothing is proved about what a press or a key does, what's drawn, or how a note is
  worded. So a rule above can hold while the page does the wrong thing.
- **Finding a walk-in's stars.** The last two rules rely on matching her to the name that her stars
  are saved under. That's only tested, and so is counting those served.
- **A few short definitions** are shared by the claims and the code, so they're only tested: the
  hair that a roller takes and the curl that it gives, the cart's stock of a size, whether two heads
  have the same locks and cart, whether a roller is on a curl, and how many rollers a curl needs.
- **A save** is taken at its word on what was dried and how often.

These are checked on every call:

- A walk-in's link has one spelling. What's proved is that no other spelling gets past the check.
  That her own is accepted is tested, for each of them.
- A walk-in's locks keep apart. What's proved is that no lock gets past the check. That it measures
  the distance rightly is only tested.
- The page never gives a customer other locks or another cart than her picture's.

These are only tested:

- Every one of the 2,997 walk-ins' styles: that inventing it ends, and that it keeps all the rules
  above, measured on a plain model of the picture. Of two neighbors' hair, over a third is more than
  1 cm from the other's, and on a 360 by 640 phone no picture is drawn smaller than Medusa's.
- That a level and number always give the same picture and cart. They're the only seed, the work is
  done in whole numbers, and a test holds a fingerprint of every style. Links and saves depend on
  it, so don't change a draw in inventing.stet or a gap in clearance.stet. `stet test --js
  site/src/rules/inventing.tests` tries it as JavaScript too.
- All that's said above about a close look, and about walk-ins' cards, links and Next on the page.
- The Copy across button: when it's offered and disabled, that it costs no drying or star, that one
  Undo takes it back, and its refusals' words. So is its place on a phone, for one walk-in.
- The geometry: that a lock is drawn at its own length, and that a bend swings the rest of it.
- What the mirror shows, for all nine customers, one dare and one walk-in. Tests compare its
  pixels with a plain model: the picture, the dried hair, the notches and the red rings. They read
  the numbers, the letters and the rings' tags from the pixels too.
- That each of those styles can be made on the page, and that the bench's notes, pins, rulers and
  rollers are in the right places.
- That tags are legible and that none is left out, for the nine customers and 150 walk-ins, with
  locks that stray at random places, in five sizes of mirror. Random heaps of rings are tried too.
- That a tap on a lock does what a mouse press does, at random places on three sizes of phone, and
  that no lock moves during a drag, on four sizes of screen.
- That every button is whole and clear of the others, on twenty sizes of screen.
- That a correction picks the roller or the curl that the four steps above give. Fix it is compared
  with a slow model of them, over thousands of games on carts with nothing to spare.
- That a note's words give the steps that Fix it takes, and that a note which takes out fifteen
  rollers fits a phone 360 pixels wide.
- That a link brings back the rollers that it was made from.
- All that's said above about dares.
- That the browser keeps each visit, and that two tabs follow each other.
- The wording, dragging, double presses, keys, Undo and the book's best stars.

The sounds are run by the tests, but nobody has listened to them.

## The code

| In site/src | |
|-|-|
| rules/ | The game, with no vars or views. The nine styles are in customers.stet, and inventing.stet makes the walk-ins'. |
| salon, hands, adjust, commands | The page's state, and what the pointer, the buttons and the keys do to it. |
| progress, links, sound | The browser's storage, address and speaker. |
| paint/ | The mirror's canvas, the springs that move it, and where its tags go. |
| views/ | The markup, each with its styles. |

It uses Stet's look, icons, dialogs, toasts, tooltips, shortcuts and undo. It leaves out
extra/sortable, which puts rows in order, because a roller is dragged to a measured place.
