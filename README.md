# The Balloon Sewing Room

Design a hot-air balloon, watch it come apart into flat panels, and print the pattern for a tissue
model to hang from the ceiling. It's a web page written in Stet. Stet's pages are experimental, and
this one has been tried only in Chromium.

    stet run --watch     # serves the page, and prints its address
    stet prove           # proves the claims
    stet test --scripts  # runs the tests, which need Node 22.15 or later and Chromium
    stet release         # writes the site to site/dist

## Using it

- **Shape.** Pull the pins on the outline, and choose 8 to 72 segments, 6 to 24 rows and a height of
  30 to 150 cm. Or start from the **Gallery**, where First flight is the easiest to make.
- **Colors.** Pile up to eight layers of spirals, chevrons, diamonds, stripes, checks and bands. The
  brush paints single panels over everything else, by the pointer or by the arrow keys and Enter.
- **Message.** Each square of a letter is one panel, so 48 segments hold about five letters.
- **Make.** Give the size of your tissue's sheets, 20 to 150 cm each way, and see how many to buy.
  **Cut strips** joins panels of one tissue up a segment, so that there's less to cut and glue.
- Look at it **Aloft**, in a **Night glow** or **Laid flat**. Drag to turn it, and point at a panel
  to measure it.
- **Print** the **Pattern** at 100%, on A4 or US Letter. It has instructions, an assembly chart, a
  cutting list, a shopping list, drawings of where to cut each piece, and true-size templates. All
  the single panels of a row share one template, and all the strips share one of a whole segment. A
  template that's larger than the paper is spread over several sheets.
- To print only some parts, untick the others above the pages. The ticks last until a reload, and
  aren't part of the design.

The design is saved in the browser, and **Copy link** puts all of it in a link. Ctrl+Z undoes, and
Ctrl+Shift+Z redoes.

## The rules that it keeps

The proofs are about the answers that the page works out, and don't promise that it always reaches
one. For all the rules below, it's only tested that the page works from your present design, and
shows and prints the answer correctly. Page tests read back the chart, the lists, the canvas and the
templates. The scripts in test/, which need `--scripts`, press Print and make PDFs in Chromium.

**Edges that join have matching lengths** (rules/template.stet and rules/stencil.stet).
- Proved: each panel's right edge is exactly as long as its neighbor's left, step by step, and its
  top is exactly as long as the bottom of the panel above. Its two notches are the same number of
  steps up. All of that holds whether either panel is in a strip or cut singly, so it doesn't
  matter how two neighboring segments are divided.
- Only tested: that those lengths make the balloon that you shaped, that the cap fits the crown, and
  that the allowance is 5 mm all round.
- Only tested: that edges and notches still match on the templates, that each has the right lines
  and marks.

**Each sheet of templates prints at true size on one page, with its heading and ruler**
(pattern/template_pages.css and pattern/booklet.css).
- That holds on A4 and US Letter, whatever is ticked, with the browser's font size at 9 to 32 px and
  any minimum font size up to 24 px.
- On paper, a sheet's own words keep their size whatever those settings are. The other parts follow
  the minimum size, so they may take more pages, but they lose nothing.
- All of this is only tested, in PDFs, at the extremes of those sizes and at some between.

**A piece is one panel, or a strip of several that's cut whole** (rules/plan.stet).
- With Cut strips off, every panel is a piece. With it on, a piece goes up its segment from the
  mouth, and takes in the next panel if that has the same tissue and the longer piece fits a sheet.
- A piece's box is the smallest upright rectangle round its cutting line, rounded up to whole
  millimeters. It fits if it's no wider and no longer than the sheet. Pieces are never turned.
- Proved: each segment is divided by just that rule, so a piece has one tissue and every strip's box
  fits. There's a template for each row that has a single panel, one of the whole segment if there's
  a strip, and one for the cap. No other row has one.
- Only tested: that a box really holds its piece, the counts of pieces and of single panels, the
  chart's frames, the instructions, and what Laid flat shows and names.

**The cutting list has every panel in exactly one piece, and the cap exactly once**
(rules/cutting.stet and pattern/lists.stet).
- The cap takes the tissue that most panels of the top row have, painting included. A tie goes to
  whichever comes first from segment 1. It's in no count of panels or pieces.
- Proved: every panel is in one listed piece, nothing else is listed, and each piece is under its
  own rows and color. No two lines have the same rows and color. There's one more line, for one cap,
  and its tissue follows that rule.
- Only tested: writing the segments as "1–3, 7", the rows' letters, the totals, that the table shows
  every line, and that the cap's template and the instructions name its tissue.

**The tissue on the shopping list is enough for all that fits a sheet** (rules/layout.stet,
rules/sketch.stet and pattern/shopping_list.stet).
- Each tissue's boxes are laid longest first, then widest, in lines across one sheet after another.
  That may not be the fewest sheets. Identical sheets are drawn once, with how many to stack.
- A panel or cap that fits no sheet stays in the cutting list, with its template, but is in no
  drawing or count of sheets. The Make tab and the shopping list warn of it, and Print doesn't ask.
  Their total then drops "in all" and says that it isn't enough, naming the panels, the cap or both.
  The cutting list names them too, under its own total.
- Proved: every piece in the cutting list whose box fits, and the cap if its box does, is laid out
  exactly once, on its own tissue, wholly on a sheet, and no boxes overlap. Nothing else is laid
  out, no sheet is empty, and no two stacks have the same layout. All that doesn't fit is set aside
  for the warning. Each tissue's line on the shopping list has as many sheets as are laid out.
- Proved: the tissue counts as enough only if all that's in the cutting list is laid out, and as too
  little only if something fits no sheet. The panels and cap that count as left out are just those.
- Only tested: the boxes' sizes, which those proofs take on trust. So are the total, the words of
  both lists, the drawings, and that no more sheets are used than laying the boxes in lines needs.

**A repeat snaps to the nearest count that divides the segments** (rules/repeat.stet and
rules/layer.stet).
- Proved: the count divides the segments, no count that does is nearer, and a tie goes to the
  smaller. A layer is drawn in that many repeats, which are all alike and meet at the closing seam.
  A spiral or stripe of one tissue, one panel thick, crosses a row at most once in each repeat.
- Only tested: what each motif looks like, and that you can count just that many repeats. That's
  tried with every count and number of segments, but only in one tissue, one panel thick, with a
  lean of 3 and no compensation.
- With other settings you may not see that many. A motif that comes out plain gets a warning. Thin
  chevrons of two tissues with no gap can come out as checks, and get none.

**A layer's controls have three warnings about its motif** (rules/layer.stet and rules/flaw.stet).
These warnings don't make Print ask, and aren't on the pattern.
- Its repeats can't be seen if each of its own rows is one color all the way round. The layer is
  judged alone, whatever covers it, and bare counts as a color. Bands never get this warning.
- A spiral won't seem to wind the chosen way where it moves more than half a repeat sideways between
  two neighboring rows of its own. Exactly half is fine. The warning names both rows of every such
  step, as runs of letters. A spiral whose repeats can't be seen doesn't get this warning too.
- A tissue that gets no panel is named too, beside either warning.
- A warning can advise less thickness, fewer repeats, less lean or more rows. It names each only if
  some setting of that one control ends the warning and brings no other, so it may give no advice.
- Proved: the rule for repeats that can't be seen. The warning about winding goes only to a spiral
  whose repeats can be seen, and names only its own rows.
- Only tested: that a spiral gets that warning when it should, and with the right rows. So are the
  warning of a tissue with no panel, and the advice.

**A message that's too wide to read, or has lost a character, is flagged before printing**
(rules/message.stet, rules/balloon.stet, printing.stet and app.stet).
- Proved: a message counts as too wide exactly when it reaches more than 150° round the balloon, or
  comes closer than three segments to its next copy. A message that isn't too wide has every square
  of its letters in every copy, unless you paint over them. Each of those copies is centered in its
  share of the balloon, and nothing else is inked. Where more segments are offered, they're the
  fewest that fit all the copies, with the letters as wide as they are now.
- Proved by Stet's experimental model of pages: the page itself starts printing only if the message
  was checked and had neither fault, or you've said yes to a question. That covers calls of
  `Window.print()`. Nothing calls the browser module's `window.print()`, and package.stet refuses it
  in all but two files.
- Only tested: each letter's shape, turning your text into those letters, and finding the characters
  that are left out (rules/font.stet). The proofs take these on trust.
- Only tested: that the question tells of the message's faults, and is asked again if another tab
  changes them meanwhile. So is that Print turns to the pattern, and prints it once.
- The browser's own Print menu can't be stopped for a question, so the warnings also head the
  first page that's printed, whichever parts are ticked. That's tested in a PDF, and so is printing
  while a question is open.

**Each panel has one color, compensating for narrow rows** (rules/balloon.stet and
rules/narrowing.stet).
- Proved: there's one color for each row of each segment. It's the first of these that the panel
  has: painting by hand, a letter's ink, the banner, each layer from the top down, and the base. A
  layer gives only its own tissues, on its own rows. The banner has the letters' rows, and one more
  above and below. With compensation off, no letter is widened.
- Only tested: which panels a motif colors, and the compensation. Slanting patterns are laid out on
  a Mercator map of the balloon, so they keep their angle as nearly as whole panels can. Letters on
  narrow rows spread over two or three times the segments.

**Just the ticked parts are shown and printed** (rules/parts.stet, pattern/tick_boxes.stet and
pattern/booklet.stet).
- They keep their usual order, and each begins a new page. Each is printed in full, with the same
  figures and at the same size as in the whole pattern. The last ticked box can't be unticked.
- Ticking never changes the design. The ticks aren't saved, linked, undone or shared between tabs.
- Proved: all five parts start ticked, and at least one always is. Ticking or unticking a part
  changes no other, and is refused only for the last. The list of parts to draw has just the ticked
  ones, once each and in order.
- Proved by Stet's experimental model of pages: no box makes an edit to the design, or uses the
  browser's storage.
- Only tested: that each box ticks its own part, that the view and the printout have just those
  parts, that each has the same figures and size as in the whole pattern, and that no page is blank.
  So is how long the ticks last, and that Undo and links leave them out.
- A large template can have corner sheets with just a heading, a ruler and an empty frame. They
  complete the grid that's taped together.

**A person's design isn't replaced without a question** (opening.stet and rules/design.stet).
- Only tested: that links and the Gallery ask first, and that no single press of a button on the
  five tabs of controls changes more than one part of a design.
- The question says that the design is replaced in every tab, and to copy its link to keep it. Undo
  brings it back only in the tab that asked, and not after that's closed or reloaded, or after a
  change in another. It's tested in two tabs that those words are true.
- Proved: clearing the painting removes all that's on the balloon, and none that's off it.

**In a high-contrast theme, the controls still show your tissues** (style.css and
views/controls.css).
- Every swatch has its tissue's color, in light and dark themes. The chosen layer, tissue, tool and
  Gallery balloon have the theme's highlight, and their names can be read.
- That's only tested, from the screen's pixels, with Chromium's own two sets of forced colors.

**Checked at run time:** a link that's damaged or breaks a limit is refused, and the page says so.
Such a saved design is refused too, and the page opens on Fiesta without a word. No proof rules out
a length or a slant that isn't a finite number, which would stop the calculation with an error.
Tests on generated designs haven't met one.

Nobody has yet glued a model together from this pattern, or sent it to a real printer.

## Choices that the brief left open

- Rows are shorter where the balloon is narrow. They're lettered from the mouth, without I and O.
- A layer remembers the repeat that was asked for, and snaps again when the segments change. The
  number of copies of a message snaps too.
- Accents are dropped. A character that the alphabet lacks is left out, and the page says so. Spaces
  don't count as left out, and nor do invisible characters, such as a zero-width space. Apart from O
  and zero, no two characters of the alphabet look alike.
- Zero is drawn as an O, so that no saved chart changes.
- Print doesn't ask about faint or painted-over letters, since the picture shows them.
- A message on the top rows may be out of sight, on top of the balloon, and gets no warning.
- A message that's too wide can still be printed, and loses its end if there's no room for that.
  It keeps all its copies, and the warnings say that it's cut off.
- Print asks about the message whichever parts are ticked. A sheet of templates has no room for the
  warnings, so with only Templates ticked, any warnings get a page of their own before the first.
  Above any other part they push it down, which can take one more page.
- A panel that was painted by hand keeps its row and segment when their numbers change. While it's
  off the balloon, it isn't counted or cleared.
- The Make tab's settings are part of the design. Older designs and the Gallery's have strips off,
  and sheets 50 cm wide by 75 long. So opening one from the Gallery resets them, after the usual
  question.
- On the whole segment's template, dotted lines mark where a strip from or to each row is cut. They
  are the ends that the row's panel would have alone, so where eight segments curve most sharply,
  they can miss the template's edge by 1.5 mm. In a row under 10.5 mm tall they have no words, just
  arrowheads.
- A layout is drawn at 1:10, or larger if its names need that to be in 7-point type. One that's then
  too large for a page is drawn in parts.
- Laid flat with strips on, the rows aren't spread apart. So a strip keeps its shape, and painting
  one moves no panel. A tissue that's about as dark as the mat has a pale rim there.
- One saved design is enough, since a link keeps any other. So a link or the Gallery asks before it
  replaces a design of your own.
- Undo has 200 steps, and isn't saved. Tabs share the design, and a change in one clears the others'
  Undo.

## The code

It's all in site/src. rules/ has no vars or views, scene/ paints the canvas, views/ has the controls
and pattern/ has what's printed. studio.stet holds the design.

It uses Stet's look, icons, tabs, menus, dialog, toasts, tooltips, shortcuts, range slider, sortable,
data_table and undo. It leaves these:
- zoomable, since a drag on the canvas already turns or paints the balloon, and the pattern is pages
  to scroll through.
- panes, since the controls gain nothing from more width, and go under the picture on a phone.
- data_table for the assembly chart, which is a drawing of squares that mustn't be sorted.
