# Set the Curls

A salon puzzle. A customer brings the silhouette of an outrageous hairdo, and you put rollers along
her straight locks so that they spring into it when the dryer lifts. There are nine customers, and a
studio where you can invent a style and send it to a friend as a link.

It's a web page written in Stet, whose pages are experimental. It has been tried only in Chromium.

    stet run --watch    # serves it at http://127.0.0.1:8080, and needs Node 22.15 or later
    stet test           # the page tests need Chromium
    stet prove
    stet release        # writes the site to site/dist

## How to play

Count the notches along a lock in the picture to where it curls. Pick a size from the cart, and
press that lock on the bench at the same distance, or drag the roller over. Slide it, choose its
winding and its quarter turns, and press **Dry it**. A red ring marks where each lock first strays,
and the bench says what to change. **How to play** lists the keys.

- A quarter turn bends the hair by a right angle. It takes 1 cm on a small roller, 2 on a medium,
  3 on a large and 4 on a jumbo. A roller holds up to four, and all the locks share one cart.
- Only the shape is judged, so two rollers side by side may do the work of one.
- A right first drying earns three stars, a second or third earns two, and a later one earns one.
  **Peek** shows the curls as you set them, and limits you to two. **Set it again** starts the count
  afresh, and the book keeps your best.
- A correction stays while its bend is still the lock's first stray one, and otherwise goes until
  the next drying. **Fix it** makes the change, and takes out any rollers in its way. If the cart
  has run out of that size, you have to free one first.
- Rollers and stars are saved in the browser. If two tabs have the same customer, the rollers that
  were changed last are the ones that are kept.

## The rules that it keeps

These are proved, for any locks, cart and rollers. The claims are in site/src/rules.

| Rule | What's proved | Where |
|-|-|-|
| Each lock keeps its whole-number length | A lock's shape has one bend for each centimeter, and every roller is wholly on its lock. That the page hands a visit only locks of the picture's lengths, and the same cart, is checked on every call. | setting.stet, visit.stet |
| No stretch of hair is on two rollers | No setting can have two rollers on one centimeter, or more of a size than its cart holds. A new roller is refused only if it would break one of those rules or hang off its lock. | setting.stet |
| The correction concerns the first stray bend | Every dry lock that's wrong has a correction. It names a bend that's wrong in the lock as it is now, and every bend nearer the root is right. Its fix changes the roller on that bend or puts one there, and never puts the wrong curl there. | correction.stet, visit.stet |
| Every pictured style can be made from the cart | For any style, including one from a link, there are rollers that can be put into the straight locks one at a time, with none refused, and that give the picture's shape. | style.stet |
| Only the right hairdo wins | A visit is finished just when every lock is dry and matches the picture. | visit.stet |

These are only tested:

- That working out a correction never panics. The claims above are about calls that return.
- That following the corrections spoils no earlier bend and ends at the picture, and their wording.
- The geometry: that a lock is drawn at its own length, and that a bend swings the rest of it.
- What the mirror and the bench show. Tests read back positions and sample pixels, for the first
  customer. The numbers that are painted on the canvas were checked only by eye.
- Dragging, keys, Undo, stars, saving and links.

The sounds are run by the tests, but nobody has listened to them.

## The code

| In site/src | |
|-|-|
| rules/ | The game, with no vars or views. The styles are in customers.stet. |
| salon, hands, adjust, commands | The page's state, and what the pointer, the buttons and the keys do to it. |
| progress, links, sound | The browser's storage, address and speaker. |
| paint/ | The mirror's canvas, and the springs that move it. |
| views/ | The markup, each with its styles. |

It uses Stet's look, icons, dialogs, toasts, tooltips, shortcuts and undo. It leaves out
extra/sortable, which puts rows in order, because a roller is dragged to a measured place.
