# Reviews

## 2027-01-09, at 68f2f05

One bug, in what a small screen shows. None was found in the grid's rules, the advice or the result.

### Bug: on a small phone held sideways, the list of places hides the helper's switch

- **Input.** Open `/?town=1` in a touch window of 667 by 375, and tap "Close it" three times. Or open
  `/?town=2` at 640 by 360, and do nothing.
- **Right answer.** The ring can be seen, and its switch can be tapped. README.md says that the helper
  "rings the switch", and the ticket that its ring, words and button mean the same one.
- **What it did.** In town 1 the helper names Drovers Way, but that switch and its ring are under the
  Hospital button, at (477, 256). A tap there closes nothing and aims the helper at the hospital, so
  the suggestion is lost. In town 2 the switch into Coopers Yard is under the Waterworks button, at
  (402, 220), and a tap aims at the waterworks. Choosing the switch with an arrow key leaves it hidden.
  Dragging the map uncovers it, but the next "Close it" slides the map back.
- **How often.** Pressing D until the helper said to wait, in towns 1, 2 and 7, the list hid 20 of 57
  suggestions at 640 by 360, and 2 at 667 by 375. Another 13 and 18 were dimmed under the title or the
  legend. The list hid none in the seven other windows tried, from 375 by 553 to 1280 by 600.
- **A place's sign is hidden too.** In `/?town=8` at 640 by 360, tap Waterworks in the list. README.md
  says that this brings the place into view. Its sign stays under the button that was tapped.

### For the owner to decide

These all look deliberate, but could hurt a player.

1. **The helper may cut the power to a place whose tank is empty.** In town 316, with the helper at
   work from the first tick, it opens the line from Birch End to Linden Square at 113.8 seconds. The
   hospital, which was back on the grid, is without power for 3 more minutes. The advice names the
   hospital, but doesn't say that its fuel is gone. In towns 0 to 499 it took a place off the grid in
   38, and one with no fuel in 10. Should it avoid that, or warn of it?
2. **The ring can still jump with no move,** though the ticket says "however long I take". In town 5,
   press Escape and wait. The first gust takes the power from the switch into Hatters Row, and "Close
   it" at once means Vine Street. The gust is announced, but the change of switch isn't. Should the
   button pause, or the helper say so?
3. **Reading previews doesn't count as a touch.** In town 1, only move the mouse over the map. At
   twelve seconds the helper sets to work and closes switches while you're still reading. Should a
   moving pointer hold it off?
4. **The helper is stuck in town 2283,** as README.md says, with 174 homes dark. No other such town
   turned up.

### What was tried

- **The proved rules,** against a separate flood of the grid, over 250 random taps, aims, waits and
  handovers in each of 200 towns. There was no loop, no live fault, and no overload or wrong count in
  34,940 suggestions. In Chromium, the lit homes were right after each of 160 random taps.
- **Whether the helper finishes,** in towns 0 to 199: begun 12, 60 or 180 seconds late, aimed at each
  place, and after 100 random moves. It won all 1,400 nights.
- **10,000 town numbers above 100,000.** Each town was connected, and began with no overload.
- **The page:** keys after clicking the checkbox and after the button turns to "Wait", a drag that ends
  on a panel, losing the GPU during the help and during the question, starting over, 150 random steps,
  and aiming at each place in twelve towns and eight windows.
- **Not tried:** a real GPU, a real phone, or any browser but Chromium.

## 2027-01-09, a second review, at 0a0f0ca

This one looked where the first didn't: at notices, previews, the browser's settings, odd input and
very fast play. It found three bugs, all of one thing covering another, and none in the rules. The
code hasn't changed, so the first review's bug still stands.

### Bug 1: on an upright phone, a notice hides the helper's switch and takes its tap

- **Input.** Open `/?town=2` in a touch window of 390 by 664. Tap the snow once, so that the helper
  doesn't set to work. When the hospital's warning comes, at 22.5 seconds, tap the ringed switch into
  Coopers Yard, at (293, 430).
- **Right answer.** The ring can be seen, and the tap lights 180 homes. README.md says that the helper
  "rings the switch", and that a tap closes one. The page chose this view itself.
- **What it did.** The warning covered the switch and nearly all of its ring. The tap did nothing, and
  675 homes stayed lit. Once the warning had gone, four seconds later, the same tap made it 855.
- **A newcomer meets it too.** Touch nothing in that town. At twelve seconds, "Tap any switch to take
  over" covers the ringed switch. A tap there doesn't take over.
- **How often.** Of the first twelve suggestions in towns 1 to 3, at 390 by 664, 360 by 640 and 390 by
  800, 19 of 108 lay where a notice of two lines appears.

### Bug 2: a switch's preview goes under the title, where it can't be read

- **Input.** Open `/?town=2` at 1280 by 720. Rest the mouse on the switch from Lantern Hill to Juniper,
  at (258, 148), which is itself clear of the panels.
- **Right answer.** The preview can be read. README.md says that resting the pointer on a switch shows
  what it would do.
- **What it did.** The title's panel lay over the preview's left half. Its heading, "Open", was all but
  invisible, and the count of homes and the average wait ran through its sentence. Only "wake together"
  was clear.
- **How often.** Of the 184 switches in towns 1 and 2, a panel covered a fifth or more of the preview
  for at least 4 at 1280 by 720, 5 at 1024 by 768 and 18 at 844 by 390. None turned up at 1920 by 950.

### Bug 3: with a large font, the helper's panel covers the care home in the list

- **Input.** Set the browser's font size to 24, which is Chromium's "Very large", and open `/?town=1`
  at 1366 by 650. Click the middle of the care home's entry, at (1180, 598).
- **Right answer.** The helper is aimed at the care home, and 896 homes stay lit. README.md says that a
  tap on a place aims the helper, and that aiming changes nothing on the grid.
- **What it did.** "Close it" lay over the entry, so the click closed the switch into Weavers Court,
  and 1,092 homes were lit. The care home's name and the start of its fuel were hidden, as was part of
  the legend. At 20, which is "Large", the panel still overlaps that entry, at 1280 by 720 too.

### For the owner to decide

1. **A double click on a dialog's button makes a move.** In town 1 at 1366 by 650, open the help and
   click "Back to the town" twice, at (960, 600). The second click presses "Close it". Two clicks on
   "Keep playing", at (727, 363), close the dark switch behind it. The result's buttons guard against
   a stray press. Should the map and the helper do so too, just after a dialog closes?
2. **Refusals pile up without limit.** Sixteen quick refused clicks gave sixteen notices, which ran
   off the bottom of a 1366 by 650 window, over the ring and the list. A notice also stays for as long
   as the mouse rests on it. Should a refusal replace the last one?
3. **A right click may leave the map stuck to the mouse.** After a right press on the map whose release
   never reached the page, moving the mouse with no button down dragged the map, and showed no preview.
   A browser's own menu can swallow that release. The events were replayed, with no real menu, so this
   isn't counted as a bug. It needs a try on a desktop.

### What was tried

- **Very fast play,** in towns 0 to 599: following the helper three times a tick, as when `D` is held,
  the same while kept aimed, and once every 0.4 seconds. All 1,800 nights were won. In Chromium,
  holding `D` won town 1, and no frame took over 52 ms, with the drawing turned off.
- **Keys:** Caps Lock, the number pad, a digit that needs Shift, Ctrl+D, and keys while the help is
  open, also after dismissing a notice there. None did harm.
- **Gestures:** two fingers on one spot, three fingers, a canceled touch, and enormous wheel steps.
- **Addresses:** a negative, huge, padded, repeated or malformed town number, and leaving and coming
  Back. The address always named the town that was shown, and Back kept the night.
- **Small windows:** the longest form of the result at four sizes from 320 by 568, and the help at 667
  by 375. The result's buttons stayed in the window, though at 568 by 320 the list then hides the count.
- **Not tried:** a real GPU, a real phone, a screen reader, or any browser but Chromium.
