# Set the Curls

Set the Curls is a puzzle about seeing how a few bends make a shape. A salon's customer brings the
silhouette of an outrageous hairdo, and you put rollers along her straight locks so that they spring
into it when the dryer lifts. Every bend swings all the hair beyond it. There are nine customers,
and three levels of walk-ins whose styles the salon invents. In the studio you can invent a style
yourself, and send its link to a friend as a dare.

It's a web page written in Stet, whose pages are experimental. It has been tried only in Chromium,
with emulated touch, and on no real phone.

## Start it, and win Dot's Big Flip

You need Stet, and Node 22.15 or later. Run this in the project's folder:

    stet run --watch

Open http://127.0.0.1:8080. Dot is in the mirror, in front of a dark picture whose notches are
centimeters. Her locks A, B and C lie along rulers on the bench, below the cart of rollers. The
tools for a roller come up under the bench.

1. Press **Large** on the cart, and press lock A between 5 and 6 cm. Under Quarter turns, press
   **2**. The tools say "Lock A, 5 to 11 cm".
2. Press **Medium** on the cart, and press lock B between 4 and 5 cm. Under Quarter turns, press
   **3**. The tools say "Lock B, 4 to 10 cm".
3. Press **Large** on the cart, and press lock C between 5 and 6 cm. Under Quarter turns, press
   **2**, and under Winding press the first arrow, **Counterclockwise**. The tools say "Lock C, 5 to
   11 cm".
4. Press **Dry it**. The curls spring out, and the page says "Made in 1 drying", with three stars.

Had a roller been wrong, a red ring would mark where its lock first strays, and a note on the bench
would say what to change. **How to play** lists the keys.

## How it plays

**Rollers.** A quarter turn bends the hair by a right angle. It takes 1 cm on a small roller, 2 on a
medium, 3 on a large and 4 on a jumbo. A roller holds up to four, and all the locks share one cart.
Only the shape is judged, so two rollers side by side may do the work of one. You can drag a roller
from the cart, or along its lock. The mirror, the pins, the cart and the tools follow it, while the
notes and the customer's words wait for the drag to end.

**Stars.** A right first drying earns three stars, a second or third earns two, and a later one
earns one. Peek shows the curls as you set them, and limits you to two. Set it again starts the
count afresh, and the appointment book keeps your best.

**A close look.** Pressing a lock's letter shows that lock alone, with its picture as large as fits,
so your own hair may run off the edge. Its notches and numbers go over the hair, and its ring stays.
You can play on meanwhile, and another letter moves the look. The same letter, Dry it or seating
someone ends it, but Set it again and other tabs don't. It isn't saved, or offered in the studio.

**Copy across.** Locks pair off from the outside in, and each but a middle one has this button under
its plus sign, even in the studio. The opposite lock's rollers go back to the cart, and it gets one
for each of this lock's, with the same place, size and turns, wound the other way. No roller is then
selected, and everything follows as it does a change by hand. If a roller would hang off that lock,
or else if the cart is short, the bench says which and nothing is copied. The button is disabled
while its lock has no rollers, under the dryer and after a win, and does nothing during a drag.

**Corrections.** A note gives its change, and before that whatever has to be done first:

1. Every roller that's in the way comes out.
2. If the cart would still have none of the size that's needed, a wrong roller of that size comes
   out, from any lock. A roller is wrong if any of its hair isn't curled as pictured. It's the one
   with the fewest centimeters right, then the first by letter, then the one nearest the root.
3. If none is wrong, the first other curl of that size that's on more rollers than it needs is set
   again on the fewest, with four quarter turns each from its root end. Any other roller on that
   curl comes out, and one that's already just where it should be stays.
4. If there's no such curl, the one that's being mended is set in that way, in place of the change.

Fix it does all of that, as one step for Undo. The words follow the rollers and the cart as they are
now, whoever took a roller out, so a note drops the rest of step 3 once the cart has one. If a note
asks for another size with fewer turns, and the roller's own turns wouldn't fit at that size, then
choosing the size gives it the note's turns too.

**Saving.** Rollers and stars are saved in the browser, and the plain address opens with whoever was
last seated. If two tabs have the same customer, each shows what's done in the other, which stops
its own drag or dryer and clears its Undo. Only the nine customers' stars are among the book's 27.

**Dares.** The dare from the latest good link has a card in the book, after the studio's, and Next
never leads to her. An older link still brings back its own rollers and stars. A save from before
the book had that card gets the dare who was seated, or else the last to be started.

**Walk-ins.** Each level has walk-ins numbered 1 to 999, whose locks are 10 to 24 cm long. A curl is
a whole stretch that bends one way at one size, and spare rollers are those beyond the fewest that
make the style.

| Level | Locks | Curls on each lock | Spare rollers |
|-|-|-|-|
| Easy | 3 | 1 or 2, with straight hair between | none |
| Tricky | 4 | 2 | 2 |
| Outrageous | 5 | 2 or 3 | 4 |

An Outrageous style uses all four sizes, and somewhere has two curls with no straight hair between.
On odd numbers the left and right locks are mirror images, and on even numbers no pair is. No two
walk-ins have the same picture, over a third of two neighbors' hair is more than 1 cm from the
other's, and on a 360 by 640 phone none is drawn smaller than Medusa.

A level's card seats the walk-in that it shows, and counts those who have been served. Next after a
walk-in seats the one on her level's card. After anyone else it goes round the nine customers who
have no stars, and then seats the one on Tricky's card.

**Links.** A seated walk-in offers a link such as `?walkin=tricky-12`, which leaves the dare's card
alone. A damaged link of either kind says so and changes nothing. If an address has `style`, even a
damaged one, its `walkin` is ignored.

## The rules that must always hold

A bend is what one centimeter of hair does, and a lock matches the picture when all its bends do.

### Proved

These are proved for any locks, cart and rollers, in the files of site/src/rules that are named.

1. **Each lock keeps its whole-number length, and no hair is on two rollers.** Every roller is
   wholly on its lock, and the hair never has more of a size than the cart began with. A roller is
   refused only if it would break one of those rules, and the reason is true. (roller, setting)
2. **A roller goes where it's aimed,** or else to the nearest place where it fits, and no other
   moves. It's refused only if it fits nowhere or the cart is out, and the reason is true. (placing)
3. **Every pictured style can be made from its own cart,** a dare's or a walk-in's too, one roller
   at a time and with no step refused. (proofs/style)
4. **A correction concerns the first stray bend from the root.** Every dry lock that's wrong has
   one. It shows for just as long as the lock first strays where it did under the dryer, so it takes
   another drying to mark another bend. (correction, visit)
5. **A correction takes out just the rollers that are in the way,** and frees another only if the
   cart would still have none of the size. Fix it does what the correction lists, and no more. It
   mends the stray bend, or else takes a wrong curl off it so that the next fix does. Which roller
   or curl it frees is only tested, against a slow model. (plan, supply, proofs/mending)
6. **A fix spoils nothing that's right.** A lock that matches the picture keeps its shape, and so
   does every bend between the root and the mark. A right roller on another lock or in a later curl
   stays in, unless its whole curl is set again, and its hair is then still right. Other locks lose
   no roller unless the cart is out. (proofs/mending)
7. **From any rollers, Dry it and Fix it reach the picture,** whichever lock is fixed first. Fix it
   is never refused. Nor are a correction's steps if they're done by hand and in order, which leaves
   the same rollers. (proofs/mending, proofs/by_hand)
8. **A copy mirrors one lock, and changes only the opposite one.** If that already has just those
   rollers, in any order, nothing changes. It's refused whole, and only if that lock is too short or
   the cart hasn't enough, and the reason is true. (copying)
9. **Only the right hairdo wins.** You win just when every lock matches the picture, both now and at
   the latest drying. Setting rollers dries nothing, and drying moves no roller. (visit)
10. **Stars go by dryings and Peek,** as above, and neither can be taken back without starting
    afresh. Until you win, the stars at stake are those that the next drying would earn. (visit)
11. **What's saved of a visit is enough to bring it back exactly.** Storing it in the browser and
    reading it back are only tested. (proofs/visit)
12. **Only a walk-in's first win counts toward her level's run.** It adds one if it earns three
    stars, and otherwise sets the run to 0. The best run keeps up. A win takes no star from anyone,
    and gives none to anyone else. (ledger)
13. **A level's card has its lowest number without stars,** or No. 1 if all have some. For this rule
    and the last, matching a walk-in to the id that her stars are saved under is only tested, and so
    is counting those served. (ledger)
14. **Reading a link's code, and working out a copy, a correction or a fix, never panic or hang.**
    That isn't proved of placing or changing a roller, or of inventing a walk-in.

Nothing is proved about what a press or a key does, what's drawn, or how a note is worded, so these
rules can hold while the page does the wrong thing. The claims also share a few short definitions
with the code, which are only tested: the hair that a roller takes and the curl that it gives, the
cart's stock of a size, whether two heads have the same locks and cart, whether a roller is on a
curl, and how many rollers a curl needs.

### Checked on every call

15. **A customer has only her picture's locks and cart.**
16. **A walk-in's link has one spelling.** It's proved that no other gets past the check, and tested
    that each walk-in's own does.
17. **No two of a walk-in's locks touch.** It's proved that no lock gets past the check. That the
    check measures rightly is only tested: in all 2,997 styles, the middle lines stay 1.5 cm apart,
    and no lock touches itself, the face or the cape.

### Only tested

18. **A level and number always give the same picture and cart,** on any device, whatever was played
    before. A test holds a fingerprint of every style. Links and saves depend on it, so don't change
    a draw in inventing.stet or a gap in clearance.stet.
19. **A tap on a lock does just what a mouse press there does.** No button beside the lock takes it,
    and nor does a tool that comes up under the finger. It's tried at random on three phones' sizes.
20. **No lock moves on the screen while a roller is dragged.** It's tried on four sizes of screen.
21. **A distance in the mirror can be taken only for its own lock's.** A ring's tag is whole, clear
    of other tags and rings, and joined to its ring by a line that crosses no other mark. It's tried
    on the nine customers and 150 walk-ins in five sizes of mirror, and on random heaps of rings.
22. **A close look and a copy are free.** Neither changes a drying or a star, or shows an undried
    curl without Peek, and a close look changes no roller.
23. **One Undo after a copy puts back exactly the rollers that were there.** A press that changed no
    roller isn't a step, so it leaves Redo alone, and Undo takes back the change before it.
24. **The page fits screens from 320 by 568 up, either way round.** Every button is whole and takes
    its own tap, and nothing scrolls sideways. It's tried on twenty sizes of screen.

The rest of How it plays is only tested too. So are the wording, the keys, double presses, that a
lock is drawn at its own length, and that a dare's link brings back the style that it was made from.
Every walk-in is invented and measured. Tests compare the mirror's pixels with a plain model, and
read its numbers, letters and tags, for the nine customers, a dare and a walk-in. They run the
sounds, but nobody has listened to them.

## Limits

- A link has no check digit, so one that's cut short between two rollers is taken for a simpler
  style.
- A save is taken at its word, so one that's been edited can award itself stars. If it can't be read
  at all, the book starts empty with no message, and the text is kept under "set-the-curls.unread".
- Every walk-in's rollers are kept. With all 2,997 served, the save is about 4 MB, and each change
  takes about a tenth of a second to save.
- A sideways finger drag that starts on bare hair right beside a letter or a plus sign adds nothing.
  A tap there works.
- The mirror and the tools are pinned, so they may lie over what can be scrolled out from under
  them. A roller from the cart that's let go there lands on the lock behind.
- Dry it comes up where Next was, so a slow second press on Next dries the next customer, and costs
  her third star.
- Where hair crosses in the picture, a number may cover a notch, and one that would run into another
  number is left as a notch.
- A ring has no tag if there's no room within 76 pixels, as when two of a dare's locks stray just
  where they cross. The note and a close look still give the distance. The nine customers keep all
  their tags.
- The game is hard to play in a dark high-contrast theme. The picture is dark on black, the rulers
  lose their notches, the pins vanish, and a roller that isn't selected doesn't show its winding.
- The page ships no font. The tests read the mirror rightly where the system's bold font is DejaVu
  Sans, but with Liberation Sans they took a small 5 for a 9. So on another machine, look at the
  mirror before you believe a misread sign.

## The code

    stet test       # runs the tests, some of which need Chromium
    stet prove      # proves the claims
    stet release    # does both, and writes the site to site/dist

`stet test --js site/src/rules/inventing.tests` tries rule 18 as JavaScript too.

| In site/src | What it has |
|-|-|
| rules/ | These are the rules that the page runs, with their claims, and no vars or views. The nine styles are in customers.stet, inventing.stet makes the walk-ins', and ids.stet says who a saved id belongs to. |
| rules/proofs/ | This is only there to be proved, and the page runs none of it. |
| salon | It holds who is in the chair, and what has been done to her hair. |
| hands | It follows a press from start to end, by way of pointing, choice, drag, taps and double_press. |
| adjust, commands | They say what the buttons and the keys do. |
| progress, links, sound | They use the browser's storage, address and speaker. |
| paint/ | This paints the mirror's canvas. reflection.stet lists its layers. |
| views/ | This is the markup, each file with its styles. site/style.css describes the layouts. |
| helpers/ | This is what the tests share. |

Spec functions and slow models may look like copies of the code that they check. Keep them apart
from it, since one slip would otherwise change both.

The page uses Stet's look, icons, dialogs, toasts, tooltips, shortcuts and undo. It leaves out
extra/sortable, which puts rows in order, because a roller is dragged to a measured place.
