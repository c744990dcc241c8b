# The Order of the Crown

This is a deduction puzzle in a web page. A royal family tree has been lost, and you rebuild it from who reigned, who died and a few scraps of court gossip. You tick each royal's parent in a grid, drag siblings into order of birth, and proclaim your tree. If it's right, the crown hops through it.

## Running it

The page is written in Stet. Run these from the project's top folder.

    stet run --watch    # serves it at http://127.0.0.1:8080
    stet test           # runs the tests, some of them in Chromium
    stet test --scripts # also measures the page with forced colors
    stet prove          # proves the claims
    stet release        # writes the site to site/dist

## Solving a first puzzle

Open <http://127.0.0.1:8080/?level=page&dynasty=1>, which is the House of Goldwick. The monarchs were Jasper, Aldith, Yorick and Edith. The deaths, in order, were Leofric, Jasper, Aldith and Yorick. The gossip says that "Leofric was Edith's nephew" and that "Yorick was Leofric's uncle".

Jasper reigned first, so he's the founder. Yorick and Edith are both siblings of Leofric's parent, who can only be Aldith. Those three are Jasper's children, and they reigned eldest first.

1. In the rows for Aldith, Yorick and Edith, in that order, tick Jasper's column.
2. In Leofric's row, tick Aldith's column.
3. Press "Proclaim this tree", and then "Skip" to pass over the procession.

The herald says "Long live Queen Edith!" and "Solved at the first try, with no hints."

## What's proved

Your *sheet* is your ticks, crosses, order of siblings and line of succession. The *answer* is the true tree. These statements hold for every puzzle that the page makes and for every sheet, even one that's read from storage. The names in parentheses are where the claims are, and [the rules](#the-rules) explain the other terms.

- **Exactly one tree fits what you're shown.** The answer fits the chronicle and the gossip, and no other tree does, since the search for one misses none (`Puzzle`, `what_is_shown_settles_it`, `find_other_tree`).
- **The chronicle's lists agree, and leave nobody out.** Nobody dies twice, each monarch reigns until they die, and the reigns have no gaps. The survivors are just those who haven't died, and the grid lists everyone once (`Chronicle`, `reigns`, `monarchs`, `survivors`, `roll`).
- **Every tree obeys the law.** Everyone but the founder has exactly one parent, who comes before them. The heir is alive, and has a better claim than anyone else who is (`has_exactly_one_parent`, `heir`, `heir_has_the_best_claim`).
- **No sheet gives the founder a parent, or makes anyone their own ancestor.** A tick is refused just when it would, and a saved sheet is checked as it's read (`Sheet`).
- **An edit changes only what it should.** A tick gives one child a parent and makes them the youngest. Everyone else keeps their order, as they do when a tick is rubbed out. Ranking puts one family in just the order given (`Sheet.link`, `Sheet.unlink`, `Sheet.rank`, `Sheet.children`). A move in the line puts one person just where it's asked to, or takes them out (`put_in_line`, `take_out_of_line`). The line and the rest of the sheet never change each other.
- **Your line starts at the founder, has the monarchs in order of reign, and has nobody twice.** Everyone else waits. While the line is right, no true parent is shaded (`line_on`, `waiting`, `no_true_parent_is_shaded`).
- **A sheet is accepted just when it has the answer's parents and order of siblings.** It gets a verdict just when everyone has a parent, and is then read as the one tree that has your parents and your order (`judge_sheet`, `Sheet.branch`, `shows_only_one_tree`).
- **A refusal is true.** It names the heir that your own tree gives where the succession first goes wrong, or else a remark that your tree breaks (`judge`, `Chronicle.first_dispute`).
- **A red mark means a mistake** (`mark_remark`, `red_reign_means_a_mistake`, `red_place_means_a_mistake`). A red reign means a wrong tick or a wrong order, and "Your line disagrees" means that the line itself is wrong. On an unfinished sheet, a wrong order turns a remark red only if it's among the remark's first person and their siblings.
- **Remarks are marked as the rules say** on a finished sheet, for a birth rank, and wherever your line has a say (`mark_remark`, `remark_standing`). On a finished sheet this leaves out a birth rank for the founder, which is never gossip.
- **Reigns and places are marked as the rules say,** and the reason that's found for a red one is true (`Sheet.puts_ahead`, `reign_standing`, `reign_dispute`, `clash`). On a finished sheet, some reign is red just when the herald would refuse your succession, and the earliest has the monarch and the claimant that he'd name (`herald_refuses_if_any_is_red`, `herald_names_the_earliest`).
- **What a hint says is true** of the sheet that it was found for (`next_hint`). What it calls wrong is wrong, and "nothing left to mend" means that you have the answer. A parent to work out is the true one in every tree that fits the chronicle, your ticks and the remarks that it cites.
- **A hint doesn't pass over a wrong place or a red mark.** While your line is wrong, it's about a wrong tick, cross or place, and while any mark is red, it points to a real mistake. If it explains a red mark, your ticks are all right, the mark is the first in the rules' order, and the family that it names is out of order. That's the family of the remark's first person, or one that makes the reign or the place red.
- **"Do it for me" never leads away from the answer** (`Hint.apply`). It mends what the hint pointed to, keeps every right tick and cross, and adds no wrong tick, no cross and no wrong order. At most it changes one square and the order of one family, or else it takes one person out of the line.

The proofs say that a result is right, and not that one always comes. They take a few definitions on trust: what a remark means (`Remark.fits`), how people are related (`kinship`, `is_parent`, `is_elder_sibling`), the law (`has_better_claim`), and what it is to be ahead in your line or out of it (`line_puts_ahead`, `without`).

A few things are checked as the page runs instead. A sheet has to be the size of its puzzle, a person has to be on the sheet, only the uncrowned may be moved, a solved sheet may only be wiped, and a wiped sheet can't be kept beside a newer one.

## What's only tested

- **Making a puzzle, judging, marking and finding a hint always finish,** and never panic.
- **The remarks and the law mean what their words say.** A plain model (`rules/model.tests`) tries every family of 5 and of 7, and has to find the same single answer. A search on top of it (`rules/large_model.tests`), which is checked against those full lists, does so for 100 Herald and 15 Chancellor dynasties. They also check that no remark is needless at any level, and up to Herald they check the count of trees that the chronicle allows.
- **An address keeps opening the same puzzle.** A test has fingerprints of some dynasties at each level.
- **The rest of the marks' rules hold.** That covers when your tree marks the other kinds of remark on an unfinished sheet, and whom a red place names when it clashes with several people. If a finished tree bears out a remark that your line goes against, a red place shows the mistake.
- **The rest of the hints' rules hold.** That covers the order of hints, which tick, place or family is named when several are wrong, and that a hint cites as few remarks as it can. A red mark goes once its hint is followed, and following hints reaches the answer. The proofs use the hints' own test for a red remark (`is_red`), and only tests show that it matches the mark that you see.
- **The page does what the rules say.** Nothing is proved about the words, the drawing, the controls, Undo, saving or the counts. Page tests play a puzzle at each level and read back what's shown. Undo, Redo, "Start over" and the count of hints are compared with plain models through random steps in two tabs. The animations and the ring round the focus were only looked at.
- **The page fits, and can be read.** Chromium measures a dynasty or two at each level, and the labels of eleven trees and the help's sample. `test/forced_colors.mjs` measures the pixels of Squire 1 and the help in both high-contrast themes.

## The rules

### The puzzle

The levels are Page, Squire, Herald and Chancellor, with 5, 7, 9 and 11 royals. Each has dynasties 1 to 999999, and each puzzle has its own address. Any other address opens the puzzle that you last had open, or else the first.

- Everyone but the founder has exactly one royal parent, and nobody is their own ancestor. A tree includes the order of its siblings.
- The crown passes to the eldest child's whole branch before any younger sibling's. Daughters and sons count alike. The dead are skipped, but their children keep their claim.
- Births aren't in the chronicle, so anyone who hasn't died yet counts as living. A monarch's *rivals* are everyone else who was alive when they were crowned.
- All gossip is true, and is added until one tree remains. An only child counts as a firstborn, and someone who never had a grandchild may have had no children.
- Names and faces are drawn by lot, and are no clue.

### Your sheet

Your own tick makes the child the youngest of that family, and choosing the square again rubs it out. A cross is your note that a square is ruled out. A tick and a cross replace each other in a square. Choosing a face in the tree labels what everyone is to them. One press of a key changes a square, or chooses a face, just once, however long it's held.

Your *line* is where you note the order of succession, for the living and the dead alike. It starts with the monarchs, fixed in order of reign, and the uncrowned wait beside it in the grid's order. You can put one anywhere after the founder, move them, or take them out by moving them past "Waiting". Drag them, or tap their handle and then a place, or use Space and the left and right arrows. The grid shades each square whose parent stands behind its child in your line, though you can still tick or cross there.

The sheet is *finished* once everyone has a parent, and you can then proclaim it. The herald ignores your line. If he refuses your tree, he names the living person who had the better claim, or else the remark that it contradicts. A solved sheet shows the true line, and is sealed, so that only "Start over" changes it.

### The marks

A mark "agrees so far" (green), "disagrees" (red) or "doesn't say yet". Red means a wrong tick, siblings in the wrong order or a wrong place in the line, and never just an unfinished sheet. Green can still turn red. Choosing a red mark, by tap, click or key, opens its explanation beside it. That's neither a try nor a hint, and leaves any hint or verdict as it is.

**A remark** on a finished sheet is green if it's true of your tree, and red if it isn't, whatever your line has. Until then it's marked once your tree has enough to judge it by. A remark that someone was a firstborn, second, third or fourth child is green if they have just the elder siblings that it implies, and red if they have more. If they have fewer, or no parent, it doesn't say yet.

On an unfinished sheet, a remark is also red if it says who stands ahead, and both people are in your line the wrong way round. Its mark then reads "Your line disagrees", or "Your tree disagrees" if your tree does too. Your line never turns a remark green, and only these remarks say who stands ahead:

- A mother or father is ahead of their daughter or son, with any "grand" or "great" added, and whichever of the two is named first.
- Someone who "was descended from" another is behind them.
- An elder sister or brother is ahead of the younger.

**A reign** is red if your tree puts any rival ahead of the monarch, green if it puts the monarch ahead of every rival, and otherwise doesn't say yet. Your tree puts one royal *ahead* of another if the first is the second's ancestor, or if their branches part at two siblings and the first's is the elder. That holds even before they're joined to the founder. The founder, and a monarch with no rivals, get no mark. A red reign is explained in the herald's words, and names the rival whom your tree puts foremost.

**An uncrowned royal's place** is red if they stand ahead of a monarch whose rival they were, or if your tree puts them and anyone in the line the other way round. Otherwise it has no mark, whether it's right or wrong. Its explanation names the foremost such monarch, or else the foremost such person in your line.

### Hints

A hint is about the first of these that there is, and "Do it for me" carries it out.

1. A wrong tick, taken in the grid's order, is rubbed out.
2. A wrong cross is rubbed out.
3. Someone who's in a wrong place, red or not, is taken out of the line. That's the foremost uncrowned royal who's on the wrong side of a monarch, or failing that, of anyone in the line.
4. On an unfinished sheet, the family behind a red mark is put in order. The hint highlights the topmost red remark, or else the earliest red reign, or else the foremost red place. For a remark, it names the first person's parent. If several families make a reign or a place red, it names the parent nearest the founder.
5. A parent that you can work out is ticked. The hint points to the row and to the gossip that settles it, and never relies on your line. "Do it for me" also puts that parent's children so far in their true order, even if that gossip doesn't settle it.
6. On a finished sheet, a family that's out of order is put in order. No mark is highlighted.

A hint is counted only as it's shown. Leaving the puzzle, by any route, ends a search and changes nothing, and a hint that's found in a hidden tab waits until you're back. Any change to the sheet puts a hint or a refusal away.

### Saving and Undo

- Your sheet, its verdict and your counts of tries and hints are saved in the browser. A saved sheet that has no line, or one that can't be this puzzle's, opens with just the monarchs in it.
- Each change to the sheet, its line included, is one step for Undo. A tab keeps its last 1,000 steps. It forgets them at a reload, on opening another puzzle, on solving this one, and whenever another tab saves it.
- "Start over" wipes the whole sheet and keeps the counts. It doesn't ask first, since what it wipes is saved, as it is by a Redo of it. Until the sheet next changes, Undo brings that back in any tab and on any visit, with your own line and not yet proclaimed. Asking for a hint isn't a change.
- Tabs share a puzzle's sheet. If one hasn't yet heard of another's save, it drops your press and shows that work instead.
- A solved dynasty gets a crown, and is counted once. If the crown couldn't be saved, it comes back when you next open that dynasty.

### The screen

At 1366 by 768, the chronicle, the line, the whole grid and "Hint" are on screen together at every level. The tree shrinks a little while the herald has a long message. At 390 wide, nothing scrolls sideways.

The lines that join the tree never cross a name or a label. A label is as large as the names where there's room, and takes two rows if that makes it larger. A face shrinks while it has a label, so that the tree can keep its shape.

With forced colors, in a light theme or a dark one, the tree is drawn in the theme's colors, and every word in it has a contrast of at least 4.5 to 1. A shaded square is filled with the theme's highlight, and no other square is filled. A tick is boxed, a square that would make a loop is hatched, and the diagonal is struck through. Whatever a hint or the herald points to is outlined. The red and green marks keep their colors.

## Known limits

- A few Chancellor hints are slow. The first hints of dynasties 4932 and 5622 take about 15 seconds in Chromium, and the slowest in the first 1,000 takes about 10 (dynasty 312). One right tick can make a quick hint that slow too, as "Cecily, child of Osric" does in 937.
- A few Chancellor puzzles freeze the page as they open, and again when the bare address resumes them. The worst of the first 20,000 takes about 4 seconds (18837), and 960070 and 997643 take about 9.
- H asks for a hint and X crosses a square, but not on a keyboard that lacks those letters, such as a Russian one.
- A label's width is estimated from its count of letters, so in a much wider font, neighbors could touch.
- Stet's pages are experimental, and this one has only been tried in Chromium. Forced colors were tried in its emulation, and not on Windows.

## The code

It's all in `site/src`, and a file's tests are beside it.

- `rules/` has the puzzle, with no page in it, and everything that's proved above. The marks are in `rules/marks/`, and the longer proofs are in the folders named `proofs/`. A puzzle is made afresh from its level and number, so a change to how they're made changes what old links and saved sheets refer to.
- `game.stet` has the open puzzle. It joins the saved work and its Undo (`work.stet`), the search for a hint (`hinting.stet`) and the procession (`procession.stet`).
- `words/` has the names and sentences, and `views/` draws.
- `court.tests` has the helpers for page tests, and `rules/samples.tests` has those for the rules. The plain models and the spec functions are kept apart from the code that they check, however alike they look.

In the code, a *branch* is someone and their descendants, a *line* is an order of succession, and a *rank* is a position among siblings. At the project's top, `proofs/found/` has the results of the prover's slow searches, and `saved/` records the form of what's saved.

The page uses Stet's look, icons, tabs, dialog, toasts, tooltips, the popover from menus, shortcuts, list_keys and extra/sortable. The line is one sortable list with a divider, since on a board of two lists only the up and down arrows cross between them. The page leaves four parts that might seem to fit:

- extra/data_table is for records to sort, filter and edit as text. The grid here is a fixed square of toggles, with people along both edges.
- extra/tree_view draws an outline that folds, and not a family tree that a crown can hop across.
- extra/zoomable isn't needed, since the tree is always scaled to fit.
- extra/undo keeps versions of a value, and can't tell a wipe from an edit or take back a step that another visit saved. `history.stet` keeps the steps themselves.
