# The Balloon Sewing Room

This web page is for making a tissue model of a hot-air balloon, to hang from the ceiling. You shape
the balloon and give it colors and a short message. The page lays its panels flat, and prints a
pattern to cut and glue them by.

To start it, you need Stet and Node 22.15 or later. Run this in the project's folder, and open the
address that it prints.

    stet run --watch

## Your first balloon

1. The page opens on a balloon called Fiesta. Open the **Gallery** tab, and choose **First flight**,
   which is the easiest to make.
2. On the **Shape** tab, set **Model height** to 50 cm. The top of the page now says "A tissue model
   of 48 panels, 50 cm tall and 45 cm wide".
3. Open the **Make** tab. It says "48 pieces to cut, and the cap" and "Buy 4 sheets in all, 50 cm
   wide by 75 cm long". That's one sheet each of Cherry, Lemon, Cobalt and Ivory.
4. Press **Print**, and print at 100%. With the browser's usual fonts, that takes 10 pages of A4
   or 11 of US Letter. The cutting list has 25 lines, and the first says to cut 2 Cherry panels
   of row A, for segments 1 and 5. The cap is Lemon.
5. The last six pages are the templates, which begin with "Row A, cut 8". Check that the ruler on
   one of them is 50 mm long, and then follow the instructions on the first page.

## Designing your own

A balloon has upright *segments*, which are numbered from 1, and *rows*, which are lettered from the
mouth without I and O. Rows are shorter where the balloon is narrow. Each row of each segment is a
*panel*, and a *cap* closes the top. A *sheet* here is a sheet of tissue.

- On **Shape**, pull the pins on the outline, and choose 8 to 72 segments, 6 to 24 rows and a height
  of 30 to 150 cm.
- On **Colors**, pile up to eight layers of spirals, chevrons, diamonds, stripes, checks and bands.
  The brush paints single panels, by the pointer or by the arrow keys and Enter.
- On **Message**, each square of a letter is one panel, so 48 segments hold about five letters.
- On **Make**, give the size of your sheets, from 20 to 150 cm each way. **Cut strips** joins panels
  of one tissue up a segment, so that there's less to cut and glue.
- Look at the balloon **Aloft**, in a **Night glow** or **Laid flat**. Drag to turn it, and point at
  a panel to measure it. **Pattern** shows what will be printed.
- **Copy link** puts the whole design in a link. Ctrl+Z undoes, and Ctrl+Shift+Z redoes.

## What is proved, and what is only tested

What is proved holds for every design. What is only tested has been tried on some.

| Subject | Proved | Only tested |
|-|-|-|
| [Seams](#seams) | Edges that join have matching lengths. | They make your shape, and are drawn rightly. |
| [Pieces](#pieces-and-the-cutting-list) | The cutting list has every panel and the cap exactly once. | The totals and the chart are right. |
| [Tissue](#tissue) | All that fits a sheet is laid out once, with no overlap. | Each piece's box is the right size. |
| [Colors](#colors) | Each panel has one color, and repeats snap to the nearest count. | The motifs look right, and allow for narrow rows. |
| [Warnings about a layer](#warnings-about-a-layer) | Repeats that can't be seen are found. | The other warnings and the advice are right. |
| [The message](#the-message) | Print asks first if it's too wide or has lost a character. | The letters are right, and lost ones are found. |
| [Printing](#printing) | At least one part is ticked, and ticks never change the design. | Templates print at true size. |
| [Your design](#your-design) | Clearing the painting loses none that's off the balloon. | It's saved, and isn't replaced without a question. |

The proofs are about the answers that the page works out, and don't promise that it always reaches
one. It's only tested that the page works from your present design, and shows and prints each answer
correctly. The proofs about Print's question and about what a tick box does rest on Stet's
experimental model of pages.

## The rules

### Seams

- **Proved:** Each panel's right edge is exactly as long as its neighbor's left, step by step, and
  its top is exactly as long as the bottom of the panel above. Its two notches are the same number
  of steps up. That holds whether either panel is in a strip or is cut singly.
- **Only tested:** Those lengths make the balloon that you shaped, the cap fits the crown, and the
  allowance is 5 mm all round. Edges and notches still match on the templates, and each template has
  the right lines and marks.

### Pieces and the cutting list

A *piece* is one panel, or a strip of several that's cut whole. Its *box* is the smallest upright
rectangle round its cutting line, rounded up to whole millimeters. It fits if that's no wider and no
longer than a sheet, and it's never turned. The cap is in no count of panels or pieces.

- **Proved:** With Cut strips off, every panel is a piece. With it on, a piece goes up its segment
  from the mouth, and takes in the next panel just when that has the same tissue and the longer
  piece fits. So a piece has one tissue, and every strip fits.
- **Proved:** The cutting list has every panel in exactly one piece, under that piece's own rows and
  tissue. It has one more line, for one cap, and nothing else. No two lines have the same rows and
  tissue.
- **Proved:** The cap takes the tissue that most panels of the top row have, painting included. A
  tie goes to whichever comes first from segment 1.
- **Proved:** There's a template for the cap, one for each row that has a single panel, and one of
  the whole segment if there are strips, which all share it. No other row has one.
- **Only tested:** A box really holds its piece. The table shows every line, with the rows' letters
  and with segments written as "1–3, 7". The totals, the counts of pieces and of single panels, the
  chart's frames and the instructions are right. The cap's template and the instructions name its
  tissue.
- **Only tested:** Laid flat shows and names the strips. With Cut strips on, its rows aren't spread
  apart, so a strip keeps its shape and painting one moves no panel. A tissue that's about as dark
  as the mat has a pale rim there.

### Tissue

Each tissue's boxes are laid longest first, then widest, in lines across one sheet after another.
Identical sheets are drawn once, with how many to stack.

- **Proved:** Every piece or cap that fits is laid out exactly once, on its own tissue and wholly on
  a sheet. No boxes overlap, nothing else is laid out, no sheet is empty, and no two stacks are
  alike. Each tissue's line on the shopping list has as many sheets as are laid out.
- **Proved:** The tissue counts as enough only if all that's in the cutting list is laid out, and as
  too little only if something fits no sheet. Just what doesn't fit is set aside, and counts as left
  out.
- **Only tested:** A panel or cap that fits no sheet stays in the cutting list, with its template,
  but is in no drawing. The Make tab and the shopping list warn of it, and Print doesn't ask. Their
  total then drops "in all" and says that it isn't enough, naming the panels, the cap or both. The
  cutting list names them too, under its own total.
- **Only tested:** The boxes' sizes, which the proofs take on trust, are right, and so are the total
  and the drawings. No more sheets are used than laying the boxes in lines needs.
- **Only tested:** A layout is drawn at 1:10, or larger if its names need that to be in 7-point
  type. One that's then too large for a page is drawn in parts.

### Colors

- **Proved:** Each panel has one color. It's the first of these that the panel has: painting by
  hand, a letter's ink, the banner, each layer from the top down, and the base. A layer gives only
  its own tissues, on its own rows. The banner has the letters' rows, and one more above and below.
- **Proved:** A layer's repeats, and a message's copies, snap to the nearest count that divides the
  segments, and a tie goes to the smaller. A layer is drawn in that many repeats, which are all
  alike and meet at the closing seam. A spiral or stripe of one tissue, one panel thick, crosses a
  row at most once in each repeat.
- **Proved:** With compensation for narrow rows off, no letter is widened.
- **Only tested:** With it on, letters on narrow rows spread over two or three times the segments.
  Slanting patterns are laid out on a Mercator map of the balloon, so they keep their angle as
  nearly as whole panels can.
- **Only tested:** A layer remembers the count that you asked for, and snaps again when the segments
  change. Each motif colors the right panels, and you can count just the snapped number of repeats.
  The counting is tried with every count and number of segments, but only in one tissue, one panel
  thick, with a lean of 3 and no compensation.

### Warnings about a layer

These show beside a layer's controls. They don't make Print ask, and aren't on the pattern.

- **Proved:** A layer's repeats can't be seen just when each of its own rows is one color all the
  way round. It's judged alone, whatever covers it, and bare counts as a color. Bands never get this
  warning.
- **Only tested:** A spiral won't seem to wind the chosen way where it moves more than half a repeat
  sideways between two neighboring rows. Exactly half is fine. The warning names both rows of every
  such step, as runs of letters.
- **Proved:** That warning goes only to a spiral whose repeats can be seen, and names only its own
  rows.
- **Only tested:** A tissue that gets no panel is named too, beside either warning.
- **Only tested:** A warning can advise less thickness, fewer repeats, less lean or more rows. It
  names each only if some setting of that one control ends the warning and brings no other, so it
  may give no advice.

### The message

- **Proved:** A message is too wide exactly when it reaches more than 150° round the balloon, or
  comes closer than three segments to its next copy. Where more segments are offered, they're the
  fewest that fit all the copies, with the letters as wide as they are now.
- **Proved:** A message that isn't too wide has every square of its letters in every copy, unless
  you paint over them. Each copy is centered in its share of the balloon, and nothing else is inked.
- **Only tested:** One that's too wide can still be printed, with all its copies. If there's no room
  for its end, that's cut off, and the warnings say so.
- **Only tested:** Your text becomes the right letters, which the proofs take on trust. Accents are
  dropped. A character that the alphabet lacks is left out, and the page says so. Spaces and
  invisible characters, such as a zero-width space, don't count as left out. Zero is drawn as an O,
  and no other two characters look alike.
- **Proved:** Whichever parts are ticked, the page starts printing only if the message was checked
  and is neither too wide nor missing a character, or you've said yes to a question.
- **Only tested:** The question tells of the message's faults, and is asked again if another tab
  changes them meanwhile. Print doesn't ask about faint or painted-over letters, since the picture
  shows them.
- **Only tested:** The browser's own Print menu can't be stopped for a question, so the warnings
  also head the first page that's printed. They push that part down, which can take one more page.
  Templates have no room for them, so with only Templates ticked they get a page of their own.

### Printing

The pattern has five parts: instructions, an assembly chart, a cutting list, a shopping list with
drawings of where to cut each piece, and templates. To leave some out, untick them above the pages.

- **Proved:** All five start ticked, and at least one always is. Ticking or unticking a part changes
  no other, and is refused only for the last that's ticked. The list of parts to draw has just the
  ticked ones, once each and in order. No box edits the design or uses the browser's storage.
- **Only tested:** Each box ticks its own part, and the view and the printout have just those parts.
  Each begins a new page, and is printed in full, with the same figures and at the same size as in
  the whole pattern. No page is blank. The ticks last until a reload, and aren't saved, linked,
  undone or shared between tabs.
- **Only tested:** Print turns to the pattern, and prints it once. The browser's own menu prints
  just the pattern too, even while a question is open.
- **Only tested:** Each page of templates prints at true size on one page, with its heading and
  ruler. That holds on A4 and US Letter, whatever is ticked, with the browser's font size at 9 to
  32 px and any minimum font size up to 24 px. Those pages' words keep their size on paper. The
  other parts follow the minimum size, so they may take more pages, but they lose nothing. This is
  tried in PDFs, at the extremes of those sizes and at some between.
- **Only tested:** A template that's larger than the paper is spread over a grid of pages.
- **Only tested:** On the whole segment's template, dotted lines mark where a strip from or to each
  row is cut. They're the ends that the row's panel would have alone. In a row under 10.5 mm tall
  they have arrowheads but no words.

### Your design

- **Only tested:** The browser saves one design, which all its tabs share. To keep another, copy its
  link. Undo has 200 steps, and each tab has its own. They're lost when the tab is closed or
  reloaded, or when the design is changed in another.
- **Only tested:** A link or the Gallery asks before it replaces a design of your own. The question
  says that it's replaced in every tab, when Undo can't bring it back, and to copy its link to keep
  it. No single press of a button on the five tabs of controls changes more than one part of a
  design.
- **Only tested:** The Make tab's settings are part of the design. The Gallery's designs, and older
  ones that lack those settings, open with strips off and sheets 50 cm wide by 75 long.
- **Only tested:** A painted panel keeps its row and segment when their numbers change. While it's
  off the balloon, it isn't counted.
- **Proved:** Clearing the painting removes all that's on the balloon, and none that's off it.
- **Checked each time:** A link that's damaged or breaks a limit is refused, and the page says so.
  Such a saved design is refused too, and the page opens on Fiesta without a word.

### High contrast

- **Only tested:** In a light or dark high-contrast theme, every swatch has its tissue's color. The
  chosen layer, tissue, tool and Gallery balloon have the theme's highlight, and their names can be
  read. This is read from the screen's pixels, with Chromium's own two sets of forced colors.

## Limits

- Nobody has yet glued a model together from this pattern, or sent it to a real printer.
- Stet's pages are experimental, and this one has been tried only in Chromium.
- In a dark high-contrast theme, the Pattern view on screen hides the ruler, the templates'
  captions, and the chart's letters and numbers. The printout is unaffected.
- The shopping list may not have the fewest sheets that would do.
- With some settings you may not see as many repeats as the count says. Thin chevrons of two tissues
  with no gap can come out as checks, and get no warning.
- A message on the top rows may be out of sight, on top of the balloon, and gets no warning.
- A large template's corner pages may have just a heading, a ruler and an empty frame. They complete
  the grid that's taped together.
- Where eight segments curve most sharply, a strip's dotted lines can miss the template's edge by
  1.5 mm.
- No proof rules out a length or a slant that isn't a finite number, which would stop the
  calculation with an error. Tests on generated designs haven't met one.

## Working on the code

    stet prove           # proves the claims
    stet test --scripts  # runs the tests, which need Chromium
    stet release         # writes the site to site/dist

The code is in site/src, where studio.stet holds the design. rules/ has the calculations and most of
the claims, with no vars or views. scene/ paints the canvas, views/ has the controls, and pattern/
has what's printed.

| Subject | Where to look |
|-|-|
| Seams | rules/template.stet and rules/stencil.stet |
| Pieces | rules/plan.stet, rules/form.stet, rules/cutting.stet and pattern/lists.stet |
| Tissue | rules/layout.stet, rules/sketch.stet and pattern/shopping_list.stet |
| Colors and their warnings | rules/balloon.stet, rules/layer.stet, rules/repeat.stet, rules/narrowing.stet and rules/flaw.stet |
| The message | rules/message.stet, rules/font.stet, rules/message_fault.stet, printing.stet and app.stet |
| Printing | rules/paper.stet, rules/parts.stet, pattern/tick_boxes.stet and pattern/booklet.stet |
| Your design | rules/design.stet, opening.stet and sharing.stet |
| High contrast | site/style.css and views/controls.css |

The claims about printing cover calls of `Window.print()`. Nothing calls the browser module's
`window.print()`, and package.stet refuses it in all but two files.

A file's tests are beside it, and helpers.tests has what they share. Page tests read back the chart,
the lists, the canvas and the templates. The scripts in test/ press Print, make PDFs and read the
screen's pixels in Chromium, and share what's in test/helpers.

The page uses Stet's look, icons, tabs, menus, dialog, toasts, tooltips, shortcuts, range slider,
sortable, data_table and undo. It leaves three parts that might have fitted.
- It doesn't use zoomable, since a drag on the canvas already turns or paints the balloon, and the
  pattern is pages to scroll through.
- It doesn't use panes, since the controls gain nothing from more width, and go under the picture on
  a phone.
- It doesn't use data_table for the assembly chart, which is a drawing of squares that mustn't be
  sorted.
