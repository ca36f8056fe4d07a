# Reviews

## 2027-01-08, of e0fadd7

**No bug found.**

### What was tried

- 62 whole seasons on the built page in Chromium, alone and against a rival, mixing hints with
  random deals, subsidies, lockers, backing, setting aside, Undo and reloads. A separate model
  checked the fortunes, item totals, rent, its warning, the rival's holdings and the winner.
- A season against the rival in each of the 9999 ports, on the rules alone. None panicked or hung,
  and the rival's longest turn was six moves.
- Double clicks and double taps on the dialogs' buttons, at sizes from a phone to a desktop. Ten
  quick presses of Enter or Space on the deals, Undo, the bell and others.
- Two tabs, a frozen tab, Back to a cached page, and a list that's open while another tab ends the
  day. Storage that's full or blocked, damaged and edited saves, and odd port numbers.

### For the owner to decide

Each of these was seen on the page, and could be what you want.

1. **Should a good that's set aside outlast the money, when you're backing the money?** The ticket
   makes it dearer than the backed good, but the standing rule is that the money goes last, and
   that rule wins. Dock alone in port 2 with shells, and end four days. Give Murl 1 shell for 2
   spores, back spores, set feathers aside, and rent three lockers. The page warns of feathers, and
   the rent takes 2 shells and 1 feather, leaving both spores. It will come up often, since a player
   who's winning is backing the money.
2. **Should the warning allow for the market making a good money?** It goes by how things stand, so
   rent can take the good that's set aside with no warning of it. Dock alone in port 259 with
   shells, and follow the hints until day 5's is to call it a day. You hold 4 shells and 4 comet
   tears. Set comet tears aside, and the warning names shells alone. That market makes shells money,
   and the rent is 1 comet tear.
3. **Should docking say that it erases the game under way?** Press "New game" on day 10, and then a
   cargo. The old game is gone, and the page has no way to get it back. The only sign of that
   beforehand is the button "Keep my current game".
4. **Should the page say when a locker is taken back?** Dock alone in port 7 with shells, rent three
   lockers, and end two days. One locker has gone, and all that's said is "Last night's rent was 2
   shells."
5. **May a good that isn't money sit at the very center?** The guide says that money sits there.
   Dock in port 2230 with spores, against a rival, and only end days. The ending is "Still no
   money", with cogs at the center, though without the money's glow. Some such good got there in 35
   of the 9999 seasons.
6. **Should the page fit a phone that's 320 pixels wide?** There, the last 37 pixels of "End the
   day" are off the screen. It can still be pressed.
