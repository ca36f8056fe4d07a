# Reviews

## 2027-01-08, of e0fadd7

**No bug found.**

### What was tried

- 62 whole seasons on the built page in Chromium, alone and against a rival, mixing hints with
  random deals, subsidies, lockers, backing, setting aside, Undo and reloads. A separate model
  checked the fortunes, item totals, rent, its warning, the rival's holdings and the winner.
- A season against the rival in each of the 9999 ports, on the rules alone. None panicked or hung,
  and the rival's longest turn was six moves.
- Double clicks and double taps on the dialogs' buttons, at sizes from a phone to a desktop. Ten
  quick presses of Enter or Space on the deals, Undo, the bell and others.
- Two tabs, a frozen tab, Back to a cached page, and a list that's open while another tab ends the
  day. Storage that's full or blocked, damaged and edited saves, and odd port numbers.

### For the owner to decide

Each of these was seen on the page, and could be what you want.

1. **Should a good that's set aside outlast the money, when you're backing the money?** The ticket
   makes it dearer than the backed good, but the standing rule is that the money goes last, and
   that rule wins. Dock alone in port 2 with shells, and end four days. Give Murl 1 shell for 2
   spores, back spores, set feathers aside, and rent three lockers. The page warns of feathers, and
   the rent takes 2 shells and 1 feather, leaving both spores. It will come up often, since a player
   who's winning is backing the money.
2. **Should the warning allow for the market making a good money?** It goes by how things stand, so
   rent can take the good that's set aside with no warning of it. Dock alone in port 259 with
   shells, and follow the hints until day 5's is to call it a day. You hold 4 shells and 4 comet
   tears. Set comet tears aside, and the warning names shells alone. That market makes shells money,
   and the rent is 1 comet tear.
3. **Should docking say that it erases the game under way?** Press "New game" on day 10, and then a
   cargo. The old game is gone, and the page has no way to get it back. The only sign of that
   beforehand is the button "Keep my current game".
4. **Should the page say when a locker is taken back?** Dock alone in port 7 with shells, rent three
   lockers, and end two days. One locker has gone, and all that's said is "Last night's rent was 2
   shells."
5. **May a good that isn't money sit at the very center?** The guide says that money sits there.
   Dock in port 2230 with spores, against a rival, and only end days. The ending is "Still no
   money", with cogs at the center, though without the money's glow. Some such good got there in 35
   of the 9999 seasons.
6. **Should the page fit a phone that's 320 pixels wide?** There, the last 37 pixels of "End the
   day" are off the screen. It can still be pressed.

## 2027-01-08, of d65cdcb

**One bug found.** The six questions above are still open.

### The bug: on a slow phone, a double tap ends the day

The slow phone was Chromium with touch on and its CPU throttled six times, as DevTools does it
(`Emulation.setCPUThrottlingRate`). No real phone was tried. The two taps were 0.2 seconds apart, on
one spot. To repeat this from a script, send the second tap on time, without waiting for the page to
answer the first.

- **Input.** On a screen of 390 by 844, dock alone in port 42 with shells, and follow three hints.
  The next is "Give Quill 1 shell for 2 spores". Double tap "Do it".
- **The right answer.** The deal is made, and it's still day 1, with Undo enabled. README.md says
  that a repeated press ends no extra day, and that moves can be undone until the day ends.
- **What it did.** It made the deal and ended the day, which can't be undone. That happened in 15 of
  16 tries. Throttled four times, it was 2 of 10, and at full speed none of 10. With a mouse, it was
  none of 6, even throttled six times.

It can cost deals too, and it isn't only the hint's button:

- Dock in port 7 with shells, against a rival, and follow the hints until day 15 begins. Double tap
  "Do it", throttled four times. The day ended with two deals unspent in 5 of 9 tries.
- On that same morning, on a screen of 360 by 640, press "New game". Double tap the bottom right
  corner of "Keep my current game", at (250, 591), which lies over "End the day". Throttled six
  times, the day ended with all three deals unspent in 4 of 5 tries. At full speed it was none of 5.

Slow double taps on "New game" and "Play again" erased no game, and one on the bell ended one day.

### What else was tried

- 36 seasons on the built page, alone and against a rival, checked against a separate model after
  every move and every step of the rival's turn and the market, some 14,000 screens in all. It
  checked who accepted and witnessed each swap, the web's lines and shares, the berths, the
  dossiers, the race, the chart, Who's who, both selects, and every deal on offer with its lot and
  reason. Then it checked each day of the replay, in a random order. Nothing differed.
- Sorting Who's who both ways by every column, choosing goods by keyboard, and pressing Escape again
  and again at the opening dialog.
- Twelve screens from 320 by 568 to 2560 by 1440, including tablets and phones held sideways.
- Speed on day 20 against a rival. A move takes about 0.1 seconds, or 0.5 to 0.7 on the slow phone.

### For the owner to decide

7. **Should a run of clicks on "Do it" stop short of ending the day?** A run of Enters does. At the
   hint in port 42 above, at full speed, click or tap "Do it" three times, 0.3 seconds apart. The
   deal is made and the day ends, though "Call it a day" has only shown for about half a second.
8. **Should one Undo take back a choice that's made with the arrow keys?** Each good that's passed
   on the way is a move. Dock in port 7 with shells, focus "Set aside from the rent", and press Down
   twice to reach glass eyes. Undo then leaves shells set aside, and not nothing.
9. **Should the station fit a phone that's held sideways?** End a day at 844 by 390, or 667 by 375.
   The lowest berths, the line that tells each swap, and Skip are below the screen while the market
   plays. You can scroll to them.
