# The Order of the Crown

A deduction puzzle in a web page. A royal family tree has been lost, and you rebuild it from who reigned, who died and a few scraps of court gossip.

Tick each royal's parent in the grid, drag siblings into order of birth, and proclaim your tree. If it's right, the crown hops through it. If it isn't, the herald names the living person who had the better claim, or else the remark that it contradicts. A hint points to a mistake, or to a row that you can work out and the gossip that settles it. Choose a face in the tree to see what everyone is to them. Each reign and each remark is marked as your tree grows, and you can note where the uncrowned stand in a line of succession, which the gossip checks too.

There are four levels, of 5, 7, 9 and 11 royals. Each puzzle has its own address, such as `?level=herald&dynasty=3`, and your work on it is saved in the browser.

    stet run --watch    # serves it at http://127.0.0.1:8080
    stet test           # runs the tests, some of them in Chromium
    stet test --scripts # also measures the page with forced colors
    stet prove          # proves the claims
    stet release        # writes the site to site/dist

It's written in Stet, whose pages are experimental. It has only been tried in Chromium.

## The rules

- Everyone but the founder has exactly one royal parent, and nobody is their own ancestor.
- The crown passes to the eldest child's whole line before any younger sibling's, skipping the dead.
- All gossip is true, and is added until one tree remains.

The brief leaves these open, so they were decided here:

- Daughters and sons count alike, and a dead person's children keep their claim.
- Births aren't in the chronicle. Anyone who hasn't died yet counts as living.
- A tree includes the order of its siblings.
- An only child counts as a firstborn, and someone who never had a grandchild may have had no children. "How to play" says both.
- Names and faces are drawn by lot, and are no clue.

## The marks beside the gossip

Each remark is marked "doesn't say yet", "agrees so far" (green) or "disagrees" (red).

**A red mark means that your sheet has a mistake:** a wrong tick, siblings in the wrong order, or a wrong place in the line. A sheet that's only unfinished never gets one. A green mark can still turn red as you go on. Once everyone has a parent, each remark is green if it's true of your tree, and red if it isn't, whatever your line has.

A remark that someone was a firstborn, second, third or fourth child goes by their elder siblings on your sheet:

| They have | The mark |
|-|-|
| no parent | doesn't say yet |
| just as many elder siblings as it says | agrees so far |
| more | disagrees |
| fewer | doesn't say yet while any royal still needs a parent, and disagrees once none does |

Some remarks say outright who stands ahead in the line of succession:

- A mother or father is ahead of their daughter or son, with any "grand" or "great" added, and whichever of the two the remark names first.
- Someone who "was descended from" another is behind them.
- An elder sister or brother is ahead of the younger.

While some royal still needs a parent, such a remark is red if both people are in your line the wrong way round, even if your tree agrees with it so far. Its mark reads "Your line disagrees", or "Your tree disagrees" if your tree does too. Your line never turns a remark green. It says nothing while either person waits, and nothing about any other kind of remark.

Choosing a red remark's mark, by tap, click or key, opens its words beside it. That's neither a try nor a hint, and leaves any hint or verdict as it is.

## The marks on the reigns

A monarch's rivals are everyone else who was alive when they were crowned. Your tree puts one royal ahead of another if the first is the second's ancestor, or if their branches part at two siblings and the first's is the elder. That holds even before they're joined to the founder.

| Your tree puts | The mark |
|-|-|
| any rival ahead of the monarch | disagrees |
| the monarch ahead of every rival | agrees so far |
| neither | doesn't say yet |

The founder, and a monarch with no rivals, get no mark. Choosing a red reign explains it in the herald's words, and names the rival whom your tree puts foremost. That's neither a try nor a hint.

## The line of succession

The line is for the living and the dead alike. It starts with the monarchs, fixed in order of reign, and the uncrowned wait beside it. You can put one anywhere after the founder, move them, or take them out by moving them past "Waiting". Drag them, or tap their handle and then a place, or use Space and the left and right arrows. The line and your tree never change each other, and proclaiming ignores the line.

An uncrowned royal's place is red if they stand ahead of a monarch whose rival they were, or if your tree puts them and anyone in the line the other way round. Otherwise it has no mark, whether it's right or wrong. Choosing a red place says whom they clash with, and why.

The grid shades each square whose parent stands behind its child in your line. You can still tick or cross there.

The ticket leaves these open, so they were decided here:

- An explanation opens beside its mark, since on a phone the herald is far down the page. It leaves any hint or verdict as it is.
- If a place clashes with several people, it names the foremost monarch whose rival they were, or else the foremost in your line whom your tree puts the other way round.
- Those who wait stay in the grid's order.
- A change to the line puts a hint or a refusal away, as any other change to the sheet does.

## Hints

**While any mark is red, a hint points to a mistake,** and never to a parent to work out. A hint is about the first of these that there is:

1. A wrong tick.
2. A wrong cross.
3. A wrong place in the line, whether or not it makes anything red. The hint names the foremost uncrowned royal in your line who's on the wrong side of a monarch, or failing that, of anyone in it. "Do it for me" just takes them out.
4. While some royal still needs a parent, the topmost red remark, or else the earliest red reign, or else the foremost red place. The hint highlights that mark, and says whose children are out of order. For a remark, that's its first person's parent. If several families make a reign or a place red, it's the parent nearest the founder. "Do it for me" puts that parent's children so far in their true order, and changes nothing else.
5. A parent to work out, which never relies on your line. A wrong order that no red mark shows isn't mentioned yet.
6. Once everyone has a parent, a family that's out of order. No mark is highlighted.

"Do it for me" never adds a mistake. When it ticks a parent, it also puts that parent's children so far in their true order, even if the remarks that it cited don't settle that order. A tick of your own always makes the child the youngest. "How to play" says both.

**A hint is counted only as it's shown.** Leaving for another puzzle, by any route, ends a search and changes nothing. A hint that's found while its tab is hidden waits until you're back.

## The labels in the tree

No line crosses a name or a label. A label is as large as the names where there's room, and takes two lines if that makes it larger. A face shrinks while it has a label, so that the tree can keep its shape.

## The screen

At 1366 by 768, the chronicle, the line, the whole grid and "Hint" are on screen together at every level. The tree shrinks a little while the herald has a long message. At 390 wide, nothing scrolls sideways.

## High contrast

With forced colors, in a light theme or a dark one, the tree is drawn in the theme's colors, and every word in it has a contrast of at least 4.5 to 1. A shaded square is filled with the theme's highlight, and no other square is filled. A tick is boxed, a square that would make a loop is hatched, and the diagonal is struck through. Whatever a hint or the herald points to is outlined. The red and green marks keep their colors.

## The keys

One press of a key changes a square, or chooses a face, just once, however long it's held.

## Saving

- The line is part of the sheet. Each change to it is one step for Undo, and "Start over" resets it. A sheet that was saved with no line, or with one that can't be this puzzle's, has just the monarchs in it.
- A solved sheet shows the true line, even if it was saved before there was a line. If you undo "Start over", you get your own line back.
- A solved sheet is sealed, and only "Start over" changes it. The counts of tries and hints carry on after that.
- "Start over" doesn't ask first, since what it wipes is saved. Until the sheet next changes, Undo brings that back, not yet proclaimed, in any tab and after a reload or a visit to another puzzle. Asking for a hint isn't a change. A Redo of "Start over" saves what it wipes too.
- Undo's other steps are forgotten at a reload, on opening another puzzle, and whenever another tab saves this one.
- Tabs share a puzzle's sheet. If one hasn't yet heard of another's save, it drops your press and shows that work instead.
- If a solved dynasty's crown couldn't be saved, it comes back when you next open that dynasty.

## A known limit

A few Chancellor puzzles are slow. Most hints come at once, but the slowest in the first 1,000 dynasties takes about 10 seconds in Chromium (dynasty 312), and the first hints of 4932 and 5622 take about 15. The slowest of the first 20,000 to open freezes the page for about 4 seconds (dynasty 18837), and opening 960070 or 997643 freezes it for about 9.

## What's proved

These hold for every puzzle that the page makes, and for every sheet, even one that's read from storage. Your *sheet* is your ticks, crosses, order of siblings and line. The *answer* is the true tree.

**The puzzle**

- **Exactly one tree fits what you're shown.** The answer fits the chronicle and every remark. Any tree in which the listed deaths crown the listed monarchs, and which bears out the gossip, is the answer (`Puzzle`, `what_is_shown_settles_it`). The puzzle maker keeps searching until that's so, and the search is proved to miss no tree (`find_other_tree`).
- **The chronicle's lists agree, and leave nobody out.** Nobody dies twice, and a monarch reigns until they die. The reigns follow one another with no gaps. The survivors are just those who haven't died, and the grid's list of royals has everyone once (`Chronicle`, `reigns`, `monarchs`, `survivors`, `roll`).
- **In any tree, everyone but the founder has exactly one parent,** who is ahead of them in line (`has_exactly_one_parent`).
- **The heir is alive, and has a better claim than anyone else who is** (`heir`, `heir_has_the_best_claim`).

**Your sheet**

- **The founder has no parent, and nobody is their own ancestor.** A tick is refused just when it would break that (`Sheet`). A saved sheet is checked against this as it's read.
- **A tick changes that child's parent alone, and makes them the youngest.** Everyone else keeps their order, as they do when a tick is rubbed out (`Sheet.link`, `Sheet.unlink`).
- **Ranking a parent's children puts them in just that order,** and changes no parent and no other family (`Sheet.rank`, `Sheet.children`).
- **A finished sheet is read as a tree, with just your parents and your order of siblings** (`Sheet.branch`). No other tree has those (`shows_only_one_tree`).

**The verdict**

- **A sheet is accepted if it has the answer's parents and order of siblings, and only then.** It gets a verdict just when everyone has a parent (`judge_sheet`).
- **A wrong succession is reported at the first place that it goes wrong,** and names the heir that your own tree gives then (`Chronicle.first_dispute`). Any other refusal quotes a remark that your tree breaks (`judge`).

**The marks** (`mark_remark`, and `remark_standing` for your tree's part)

- **A red remark means a mistake** in your ticks, your line or your order of siblings. While some royal still needs a parent, a wrong order turns a remark red only if it's among the remark's first person and their siblings.
- **Your line objects to a remark just when it has the two people the wrong way round, and some royal still needs a parent,** for the three kinds of remark listed above. If your tree disagrees too, or your line has no objection, the mark is your tree's. So the line turns no remark green.
- **If your line objects to a remark, the line itself is wrong,** whatever you've ticked.
- **Once everyone has a parent, a remark's mark is green if it's true of your tree, and red if it isn't, whatever your line has.** The one exception is a birth rank for the founder, which is never gossip.
- Your tree marks "was a firstborn, second, third or fourth child" as the table above says.

**The reigns**

- **Each reign is marked as its table says,** with rivals and "ahead" as they're defined there, and a red one names the foremost rival (`Sheet.puts_ahead`, `reign_standing`, `reign_dispute`).
- **A red reign means a wrong tick, or siblings in the wrong order** (`red_reign_means_a_mistake`).
- **Once everyone has a parent, some reign is red just when the herald would refuse your succession,** and the earliest has the same monarch and claimant as he does (`herald_refuses_if_any_is_red`, `herald_names_the_earliest`).

**The line**

- **Your line starts at the founder, has the monarchs in order of reign, and has nobody twice.** Everyone else waits (`line_on`, `waiting`).
- **A move puts that person just where it's asked to, or takes them out,** and changes no other place, and no tick, cross or order of siblings (`put_in_line`, `take_out_of_line`). Ticking, crossing and ranking leave the line alone.
- **A place is red just when the rule above says,** and the reason that's found for it is true (`clash`).
- **A red place means a mistake** in your line, your ticks or your order of siblings (`red_place_means_a_mistake`).
- **While your line is right, no true parent is shaded** (`no_true_parent_is_shaded`).

**The hints**

These are about a hint for the sheet as it stands. That a hint is put away when the sheet changes is only tested.

- **What a hint says is true** (`next_hint`). A tick, a cross, a place or an order that it calls wrong is wrong. A parent that it says you can work out is the true one, in every tree that fits the chronicle, your ticks and the remarks that it cites. "Nothing left to mend" means that you have the answer.
- **A wrong place is never passed over.** While your line is wrong, a hint is about a wrong tick, a wrong cross or a wrong place.
- **While a remark, a reign or a place is red, a hint points to a real mistake:** a wrong tick, a wrong cross, a wrong place or a wrong order. For remarks, the proof relies on the hints' own test of which ones are red (`is_red`). That this matches the marks that you see is only tested.
- **A hint that explains a red mark takes the first one:** the topmost remark, or else the earliest reign, or else the foremost place. Your ticks are then all right, and the parent whom it names has children out of order. That's the true parent of the remark's first person, or a parent whose children make the reign or the place red. Highlighting the mark is only tested.
- **"Do it for me" never leads away from the answer** (`Hint.apply`). It mends what the hint pointed to, keeps every right tick and right cross, and adds no wrong tick, no cross and no pair of siblings in the wrong order.
- **It leaves the rest of your sheet alone.** At most, it changes the square that the hint is about and the order of one parent's children. For a wrong place it just takes that person out, and no other hint changes the line.

## Where the proofs stop

- They say that a result is right, and not that one always comes. That making a puzzle, judging, marking and finding a hint always finish, and never panic, is only tested.
- They cover the rules in rules/, and not the page around them. Nothing is proved about the words, the drawing, what a click does, Undo, saving, or the counts of tries and hints.
- They take a few definitions on trust: what a remark means (`Remark.fits`), how two people are related (`kinship`, `is_parent`, `is_elder_sibling`), the law (`has_better_claim`), and what it is to be ahead in your line or taken out of it (`line_puts_ahead`, `without`).
- That a sheet is the size of its puzzle, that a person's number is on the sheet, that only the uncrowned are moved, that a solved sheet is only ever wiped, and that a wiped sheet isn't kept beside a newer one, are checked at run time.

## What's only tested

- That each kind of remark means what its words say, and that the law is the one in the brief. A plain model (`rules/model.tests`) tries every family of 5 and of 7, and has to find the same single answer. So does a search on top of it (`rules/large_model.tests`) for the first 100 Herald and 15 Chancellor dynasties. That search skips families that can't fit, and is compared with the full lists at 5 and 7.
- That no remark is needless, at every level.
- That a hint cites as few remarks as it can, that it names wrong ticks and crosses before anything else, that it takes wrong ticks in the grid's order, that a wrong order with no red mark waits until everyone has a parent, that a red mark goes once its hint is followed, and that following hints reaches the answer.
- Which wrong place a hint names, that it names the parent nearest the founder when several families are at fault, and whom a red place names when it clashes with several. These are compared with the plain model on random sheets.
- That the count of hints is the number that were shown, through random steps in two tabs, and that a search that's left saves nothing.
- That a red place shows your mistake when a finished tree bears out a remark that your line goes against.
- Undo, Redo and "Start over", which are compared with a plain model through random steps in two tabs.
- That a remark's mark follows each move, Undo, a reload and another tab.
- Which squares are shaded, that proclaiming ignores the line, and that a solved sheet shows the true one.
- That the page fits at 1366 by 768 and at 390 wide. Chromium measures a dynasty or two at each level, in one font.
- When your tree gives the other kinds of remark their mark on an unfinished sheet.
- The count of trees that the chronicle allows, which is compared with the model up to Herald.
- That an address keeps opening the same puzzle. A test has fingerprints of some dynasties at each level.
- That no line crosses a name or a label. Chromium measures the help's sample, and eleven trees at 1366 by 768. A label's width is estimated from its count of letters, so in a much wider font, neighbors could touch.
- That with forced colors the trees' words can be read, and the shading and the other signs stand out. test/forced_colors.mjs measures the pixels of Squire 1 and the help, in Chromium's emulation of both themes. Windows itself hasn't been tried.
- All of the wording, the drawing, the controls and the saving. Page tests play a puzzle that was solved by hand and one at each level, and read back what's shown. The animations and the ring round the focus were only looked at.

## The code

In site/src, rules/ has the puzzle, with no page in it, words/ has the names and sentences, and views/ draws. game.stet has the state of the open puzzle. The longer proofs are in rules/proofs/, and `stet prove` keeps the results of its slow searches in proofs/found/.

A puzzle is made afresh from its level and number. So a change to how they're made changes what old links and saved sheets refer to.

The page uses Stet's look, icons, tabs, dialog, toasts, tooltips, the popover from menus, shortcuts, list_keys, extra/sortable and extra/undo. It leaves three parts that might seem to fit:

- extra/data_table and its grid are for records to sort, filter and edit as text. The grid here is a fixed square of toggles, with people along both edges.
- extra/tree_view draws an outline that folds, and not a family tree that a crown can hop across.
- extra/zoomable isn't needed, since the tree is always scaled to fit.

The line is one sortable list with a divider in it, and not a board of two. On a board, only the up and down arrows cross from one list to the other, though these lie side by side.
