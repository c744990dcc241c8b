# Reviews

## 2027-01-09, at 252906f

One bug, and it's a small one. No puzzle, mark, verdict or hint was wrong.

### The bug: a hint that you walk away from is counted, and can cancel your next hint or your Undo

It needs a hint that's slow enough to leave while "The archivist is searching the rolls…". The first hint of Chancellor 97 takes about 4 seconds, and that of Chancellor 5622 about 15. Each case is in Chromium, with one tab and nothing saved. They're worst first.

1. **Work is lost.** Open `?level=chancellor&dynasty=5622`. Tick "Milo, child of Dagmar", and press Undo. Press "Hint", and while it searches press "Following dynasty" and then "Previous dynasty". Straight away, tick Milo and Nesta as Dagmar's children, and press "Start over". Wait 20 seconds.
   - *Right:* Undo brings the two ticks back. README.md says that "Start over" doesn't ask because Undo is beside it, and that Undo is forgotten at a reload, on opening another puzzle, or when another tab saves. None of those happened after the ticks.
   - *Seen:* Undo is enabled, and then turns itself off, so the ticks are gone for good. Without the first tick and Undo, it stays on.
2. **A hint never comes.** Open `?level=chancellor&dynasty=97`. Press "Hint", and while it searches press "Following dynasty", "Previous dynasty" and "Hint" again.
   - *Right:* "You can work out Leofric's parent from just the chronicle and the word of the jester and the gardener."
   - *Seen:* after about 2 seconds of searching, the herald goes back to "10 royals still need a parent." No hint is shown, no reason is given, and one hint is counted.
3. **The score is wrong.** In Chancellor 97, press "Hint", and while it searches press "Following dynasty". Come back after 8 seconds, when no hint is showing, and solve it unaided.
   - *Right:* "Solved at the first try, with no hints." None was ever shown, and that's what it says if you reload during the search. A search that a tick cuts short isn't counted either.
   - *Seen:* "Solved at the first try, with 1 hint." The count is saved, and "Start over" keeps it.

### For the owner to decide

README.md names each of these limits. They were tried, and could hurt a player.

- **One press of "Start over" can lose a sheet for good,** even a solved one. It doesn't ask, and Undo is gone after a look at the next dynasty, or once a second tab on that puzzle so much as asks for a hint. Should it ask first, or should the wiped sheet be kept?
- **Some Chancellor hints take longer than the 10 seconds that README.md gives** for the first 1,000 dynasties. The first hints of 4932 and 5622 take 15. Opening 18837 freezes the page for 4 seconds, as it says, and 40842 for 3. Is that acceptable?

### What was tried

The released site was driven in Chromium by real clicks, keys and touches. It was compared with a separate solver that reads only the page's words.

- **300 puzzles,** at every level and with numbers from the whole range. Each has just one answer and the right count of trees, and fits at 1366 by 768 and at 390 wide.
- **50 random games,** with about 3,800 checks of the whole sheet after ticks, crosses, rankings, moves in the line, Undo, Redo, reloads and "Start over". The marks, the shading, 670 hints, 40 refusals and the final scores all matched.
- **598 random trees,** with each face chosen in turn. No line crossed a name or a label.
- **Two things at once:** Undo in mid-drag or with an explanation open, proclaiming with a sibling lifted, a second tab solving during a move, and changing the sheet or the puzzle during a slow hint.
- **Odd input:** held keys, keys while the help is open, bad addresses, full storage, and saved sheets that are cut short, have a loop or name people who don't exist.
- **Time,** in a native build: opening about 46,000 Chancellor dynasties, and following the hints through about 4,500. None panicked, and none was much slower than those above.

## 2027-01-09, a second review, at aed6f61

One new bug, which is small and only shows in a high-contrast theme. No explanation, label or procession was wrong. The code hasn't changed since the review above, so its bug is still open: leaving Chancellor 97 in mid-search still counts a hint.

### The bug: a high-contrast theme hides the tree's names and the grid's shading

Turn on forced colors, as a contrast theme in Windows does. This was seen by Chromium's emulation of `forced-colors: active`, and not on Windows itself. Open `?level=squire&dynasty=1`, tick "Joan, child of Wystan" and "Leofric, child of Joan", and choose Joan's face.

1. **In a light theme, the names in the tree can hardly be seen.**
   - *Right:* they can be read, as the text round them can. The tree is what SPEC.md has the player rebuild, and whoever chooses this theme needs more contrast, not less.
   - *Seen:* "Wystan", "Joan" and "Leofric" are cream on white (#f7edd3 on #ffffff, a contrast of about 1.2 to 1). The labels "father" and "son" are pale blue on white. In a dark theme, all of these are clear.
2. **In a light or a dark theme, no square is shaded.**
   - *Right:* six squares stand out, such as "Leofric, child of Ivo". README.md and "How to play" say that the grid shades each square whose parent stands behind its child in the line.
   - *Seen:* those six look just like the other blank squares, so the line tells the player nothing in the grid.

### For the owner to decide

- **On a phone, a red remark doesn't say whether the line or the tree is at fault.** In Squire 1, put Hilda between Ivo and Fulk. A mouse over the mark shows "Your line disagrees", as the ticket asks, and a screen reader is given those words. A tap or a long press shows nothing, and both kinds of red look the same. Finding out takes a hint, which is counted. Should a tap show the words, as it does for a red reign or place?
- **Some Chancellor dynasties freeze the page for 9 seconds as they open,** which is over twice the worst that README.md gives for the first 20,000. They're rare: 960070 and 997643 were the only two that slow in the last 100,000. The bare address resumes the last puzzle, so it then freezes for as long. Is that acceptable?

### What was tried

These are things that the review above doesn't list. The released site was driven in Chromium, and all of it was right but for what's noted above.

- **The words,** against a separate model, on random sheets in 174 puzzles: 741 explanations of a red reign or place, and 2,745 labels for relatives. Each puzzle was then solved, and its procession was checked at every step for the sentence, the crown, the dead and the chronicle's highlight.
- **Other screens:** 12 sizes from 320 to 1920 wide, with a refusal, the explanations and the help. Nothing scrolled sideways, and no explanation was cut off. The first 1,000 dynasties of Squire, Herald and Chancellor all fit at 1366 by 768 as they open. Dark mode and reduced motion work.
- **The line:** 75 drags, by mouse and by finger, where it wraps onto several rows. Each landed where its gap was. Dragging a red place works, and so does lifting someone and then pressing Back, "Start over", the help, a square or another dynasty.
- **The browser:** serving from a subfolder, going offline after loading, blocked storage (which gets a notice), and coming Back to a cached page that another tab has since solved. Caps Lock does no harm. On a Russian keyboard Ctrl+Z works, though the H and X keys don't.
- **Time,** in a native build: about 57,000 hints in the first 5,700 Chancellor dynasties, with up to five right ticks chosen at random, and opening dynasties 900,000 to 999,999. None panicked. One right tick can turn an instant hint into one of 10 seconds in Chromium (Chancellor 937, with Cecily as Osric's child), which is about README.md's limit. Cutting eight slow hints short didn't lose or miscount the ninth.
