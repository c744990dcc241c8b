# The Order of the Crown

A deduction puzzle in a web page. A royal family tree has been lost, and you rebuild it from who reigned, who died and a few scraps of court gossip.

Tick each royal's parent in the grid, drag siblings into order of birth, and proclaim your tree. If it's right, the crown hops through it. If it isn't, the herald names the living person who had the better claim, or else the remark that it contradicts. A hint points to a mistake, or to a row that you can work out and the gossip that settles it. Choose a face in the tree to see what everyone is to them.

There are four levels, of 5, 7, 9 and 11 royals. Each puzzle has its own address, such as `?level=herald&dynasty=3`, and your work on it is saved in the browser.

    stet run --watch    # serves it at http://127.0.0.1:8080
    stet test           # runs the tests, some of them in Chromium
    stet prove          # proves the claims
    stet release        # writes the site to site/dist

It's written in Stet, whose pages are experimental. It has only been tried in Chromium.

## The rules

- Everyone but the founder has exactly one royal parent, and nobody is their own ancestor.
- The crown passes to the eldest child's whole line before any younger sibling's, skipping the dead.
- All gossip is true, and is added until one tree remains.

The brief leaves these open, so they were decided here:

- Daughters and sons count alike, and a dead person's children keep their claim.
- Births aren't in the chronicle. Anyone who hasn't died yet counts as living.
- A tree includes the order of its siblings. An only child is also a firstborn.
- Names and faces are drawn by lot, and are no clue.

## The marks beside the gossip

Each remark is marked "doesn't say yet", "agrees so far" (green) or "disagrees" (red).

**A red mark means that your sheet has a mistake:** a wrong tick, or siblings in the wrong order. A sheet that's only unfinished never gets one. A green mark can still turn red as you go on. Once everyone has a parent, each remark is green if it's true of your tree, and red if it isn't.

A remark that someone was a firstborn, second, third or fourth child goes by their elder siblings on your sheet:

| They have | The mark |
|-|-|
| no parent | doesn't say yet |
| just as many elder siblings as it says | agrees so far |
| more | disagrees |
| fewer | doesn't say yet while any royal still needs a parent, and disagrees once none does |

## Hints

"Do it for me" never adds a mistake. When it ticks a parent, it also puts that parent's children so far in their true order. A tick of your own always makes the child the youngest.

## What's proved

These hold for every puzzle that the page makes.

- **Exactly one tree fits.** The answer fits the chronicle and every remark, and no other tree of those people does. The puzzle maker keeps searching until that's so, and the search is proved to miss no tree (`Puzzle`, `find_rival`).
- **A tree is accepted if it's the answer, and only then** (`judge`).
- **In any tree, everyone but the founder has exactly one parent,** who is ahead of them in line (`has_exactly_one_parent`).
- **The heir is alive, and has a better claim than anyone else who is** (`heir`, `heir_has_the_best_claim`).
- **A wrong succession is reported at the first place that it goes wrong,** and names the heir that the player's own tree gives then (`Chronicle.first_dispute`).
- **On the player's sheet, the founder has no parent and nobody is their own ancestor.** A tick is refused just when it would break that, and otherwise changes that child's parent alone (`Sheet`). A saved sheet is checked against this as it's read.

## What's only tested

- That each kind of remark means what its words say, and that the proofs' idea of a tree leaves no family out. A plain model (`rules/model.tests`) tries every family of 5 and of 7, and has to find the same single answer.
- That the puzzle maker always finishes, and that no remark is needless. The proofs are about calls that return.
- Reading the player's sheet as a tree, which is what's then judged, and reading the list of monarchs from the chronicle.
- Hints, the mark beside each remark, and the count of trees that the chronicle allows. These are compared with the model too.
- That a sheet with no mistake gets no red mark. Random families of every level are ticked in a random order, and every true remark is tried after each tick.
- That an address keeps opening the same puzzle. A test has fingerprints of some dynasties at each level.
- All of the wording, the drawing, the controls and the saving. Page tests play a puzzle that was solved by hand, and read back what's shown. The animations were only looked at.

## The code

In site/src, rules/ has the puzzle, with no page in it, words/ has the names and sentences, and views/ draws. game.stet has the state of the open puzzle.

A puzzle is made afresh from its level and number. So a change to how they're made changes what old links and saved sheets refer to.

The page uses Stet's look, icons, tabs, dialog, toasts, tooltips, shortcuts, list_keys, extra/sortable and extra/undo. It leaves three parts that might seem to fit:

- extra/data_table and its grid are for records to sort, filter and edit as text. The grid here is a fixed square of toggles, with people along both edges.
- extra/tree_view draws an outline that folds, and not a family tree that a crown can hop across.
- extra/zoomable isn't needed, since the tree is always scaled to fit.
