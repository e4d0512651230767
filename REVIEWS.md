# Reviews

## 2027-01-09, at 68f2f05

One bug, in what a small screen shows. None was found in the grid's rules, the advice or the result.

### Bug: on a small phone held sideways, the list of places hides the helper's switch

- **Input.** Open `/?town=1` in a touch window of 667 by 375, and tap "Close it" three times. Or open
  `/?town=2` at 640 by 360, and do nothing.
- **Right answer.** The ring can be seen, and its switch can be tapped. README.md says that the helper
  "rings the switch", and the ticket that its ring, words and button mean the same one.
- **What it did.** In town 1 the helper names Drovers Way, but that switch and its ring are under the
  Hospital button, at (477, 256). A tap there closes nothing and aims the helper at the hospital, so
  the suggestion is lost. In town 2 the switch into Coopers Yard is under the Waterworks button, at
  (402, 220), and a tap aims at the waterworks. Choosing the switch with an arrow key leaves it hidden.
  Dragging the map uncovers it, but the next "Close it" slides the map back.
- **How often.** Pressing D until the helper said to wait, in towns 1, 2 and 7, the list hid 20 of 57
  suggestions at 640 by 360, and 2 at 667 by 375. Another 13 and 18 were dimmed under the title or the
  legend. The list hid none in the seven other windows tried, from 375 by 553 to 1280 by 600.
- **A place's sign is hidden too.** In `/?town=8` at 640 by 360, tap Waterworks in the list. README.md
  says that this brings the place into view. Its sign stays under the button that was tapped.

### For the owner to decide

These all look deliberate, but could hurt a player.

1. **The helper may cut the power to a place whose tank is empty.** In town 316, with the helper at
   work from the first tick, it opens the line from Birch End to Linden Square at 113.8 seconds. The
   hospital, which was back on the grid, is without power for 3 more minutes. The advice names the
   hospital, but doesn't say that its fuel is gone. In towns 0 to 499 it took a place off the grid in
   38, and one with no fuel in 10. Should it avoid that, or warn of it?
2. **The ring can still jump with no move,** though the ticket says "however long I take". In town 5,
   press Escape and wait. The first gust takes the power from the switch into Hatters Row, and "Close
   it" at once means Vine Street. The gust is announced, but the change of switch isn't. Should the
   button pause, or the helper say so?
3. **Reading previews doesn't count as a touch.** In town 1, only move the mouse over the map. At
   twelve seconds the helper sets to work and closes switches while you're still reading. Should a
   moving pointer hold it off?
4. **The helper is stuck in town 2283,** as README.md says, with 174 homes dark. No other such town
   turned up.

### What was tried

- **The proved rules,** against a separate flood of the grid, over 250 random taps, aims, waits and
  handovers in each of 200 towns. There was no loop, no live fault, and no overload or wrong count in
  34,940 suggestions. In Chromium, the lit homes were right after each of 160 random taps.
- **Whether the helper finishes,** in towns 0 to 199: begun 12, 60 or 180 seconds late, aimed at each
  place, and after 100 random moves. It won all 1,400 nights.
- **10,000 town numbers above 100,000.** Each town was connected, and began with no overload.
- **The page:** keys after clicking the checkbox and after the button turns to "Wait", a drag that ends
  on a panel, losing the GPU during the help and during the question, starting over, 150 random steps,
  and aiming at each place in twelve towns and eight windows.
- **Not tried:** a real GPU, a real phone, or any browser but Chromium.
