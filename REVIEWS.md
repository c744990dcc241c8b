# Reviews

## 2027-01-09, at 252906f

One bug, and it's a small one. No puzzle, mark, verdict or hint was wrong.

### The bug: a hint that you walk away from is counted, and can cancel your next hint or your Undo

It needs a hint that's slow enough to leave while "The archivist is searching the rolls…". The first hint of Chancellor 97 takes about 4 seconds, and that of Chancellor 5622 about 15. Each case is in Chromium, with one tab and nothing saved. They're worst first.

1. **Work is lost.** Open `?level=chancellor&dynasty=5622`. Tick "Milo, child of Dagmar", and press Undo. Press "Hint", and while it searches press "Following dynasty" and then "Previous dynasty". Straight away, tick Milo and Nesta as Dagmar's children, and press "Start over". Wait 20 seconds.
   - *Right:* Undo brings the two ticks back. README.md says that "Start over" doesn't ask because Undo is beside it, and that Undo is forgotten at a reload, on opening another puzzle, or when another tab saves. None of those happened after the ticks.
   - *Seen:* Undo is enabled, and then turns itself off, so the ticks are gone for good. Without the first tick and Undo, it stays on.
2. **A hint never comes.** Open `?level=chancellor&dynasty=97`. Press "Hint", and while it searches press "Following dynasty", "Previous dynasty" and "Hint" again.
   - *Right:* "You can work out Leofric's parent from just the chronicle and the word of the jester and the gardener."
   - *Seen:* after about 2 seconds of searching, the herald goes back to "10 royals still need a parent." No hint is shown, no reason is given, and one hint is counted.
3. **The score is wrong.** In Chancellor 97, press "Hint", and while it searches press "Following dynasty". Come back after 8 seconds, when no hint is showing, and solve it unaided.
   - *Right:* "Solved at the first try, with no hints." None was ever shown, and that's what it says if you reload during the search. A search that a tick cuts short isn't counted either.
   - *Seen:* "Solved at the first try, with 1 hint." The count is saved, and "Start over" keeps it.

### For the owner to decide

README.md names each of these limits. They were tried, and could hurt a player.

- **One press of "Start over" can lose a sheet for good,** even a solved one. It doesn't ask, and Undo is gone after a look at the next dynasty, or once a second tab on that puzzle so much as asks for a hint. Should it ask first, or should the wiped sheet be kept?
- **Some Chancellor hints take longer than the 10 seconds that README.md gives** for the first 1,000 dynasties. The first hints of 4932 and 5622 take 15. Opening 18837 freezes the page for 4 seconds, as it says, and 40842 for 3. Is that acceptable?

### What was tried

The released site was driven in Chromium by real clicks, keys and touches. It was compared with a separate solver that reads only the page's words.

- **300 puzzles,** at every level and with numbers from the whole range. Each has just one answer and the right count of trees, and fits at 1366 by 768 and at 390 wide.
- **50 random games,** with about 3,800 checks of the whole sheet after ticks, crosses, rankings, moves in the line, Undo, Redo, reloads and "Start over". The marks, the shading, 670 hints, 40 refusals and the final scores all matched.
- **598 random trees,** with each face chosen in turn. No line crossed a name or a label.
- **Two things at once:** Undo in mid-drag or with an explanation open, proclaiming with a sibling lifted, a second tab solving during a move, and changing the sheet or the puzzle during a slow hint.
- **Odd input:** held keys, keys while the help is open, bad addresses, full storage, and saved sheets that are cut short, have a loop or name people who don't exist.
- **Time,** in a native build: opening about 46,000 Chancellor dynasties, and following the hints through about 4,500. None panicked, and none was much slower than those above.
