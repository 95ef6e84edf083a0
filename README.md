# The Balloon Sewing Room

Design a hot-air balloon, watch it come apart into flat panels, and print the pattern for a tissue
model to hang from the ceiling. It's a web page written in Stet. Stet's pages are experimental, and
this one has been tried only in Chromium.

    stet run --watch     # serves the page, and prints its address
    stet prove           # proves the claims
    stet test --scripts  # runs the tests, which need Node 22.15 or later and Chromium
    stet release         # writes the site to site/dist

## Using it

- **Shape.** Pull the pins on the outline, and choose 8 to 72 segments, 6 to 24 rows and a height of
  30 to 150 cm. Or start from the **Gallery**, where First flight is the easiest to make.
- **Colors.** Pile up to eight layers of spirals, chevrons, diamonds, stripes, checks and bands. The
  brush paints single panels over everything else, by the pointer or by the arrow keys and Enter.
- **Message.** Each square of a letter is one panel, so 48 segments hold about five letters.
- **Make.** Give the size of your tissue's sheets, 20 to 150 cm each way, and see how many to buy.
  **Cut strips** joins panels of one tissue up a segment, so that there's less to cut and glue.
- Look at it **Aloft**, in a **Night glow** or **Laid flat**. Drag to turn it, and point at a panel
  to measure it.
- **Print** the **Pattern** at 100%, on A4 or US Letter. It has instructions, an assembly chart, a
  cutting list, a shopping list, drawings of where to cut each piece, and true-size templates. All
  the single panels of a row share one template, and all the strips share one of a whole segment. A
  template that's larger than the paper is spread over several sheets.
- To print only some parts, untick the others above the pages. The ticks last until a reload, and
  aren't part of the design.

The design is saved in the browser, and **Copy link** puts all of it in a link. Ctrl+Z undoes, and
Ctrl+Shift+Z redoes.

## The rules that it keeps

A proof is about calls that return, and none says what's drawn. So page tests read back the chart,
the lists, the canvas and the printed templates. Three scripts in test/ drive the built site in
Chromium, for what a page test can't see: print_button.mjs watches the call that starts printing,
and paper.mjs and ticked_parts.mjs print to PDFs. They run only with `--scripts`.

**Edges that join have matching lengths** (rules/template.stet and rules/stencil.stet).
- Proved: each panel's right edge is exactly as long as its neighbor's left, step by step, and its
  top is exactly as long as the bottom of the panel above. Its two notches are the same number of
  steps up. All of that holds whether either panel is in a strip or cut singly, so it doesn't
  matter how two neighboring segments are divided.
- The proof stops before a template is turned into millimeters and put on paper.
- Only tested: that edges and notches still match there, that those are the lengths that the round
  balloon needs, that the cap at the crown fits, and that the allowance is 5 mm all round. So is
  the printout: each template's lines, notches and place, and that every sheet comes out whole and
  at true size on a page of its own, on A4 and US Letter. So is the whole segment's template, with
  its notches and its marks for a strip's ends.

**A piece is one panel, or a strip of several that's cut whole** (rules/plan.stet).
- With Cut strips off, every panel is a piece. With it on, a piece goes up its segment from the
  mouth, and takes in the next panel if that has the same tissue and the longer piece fits a sheet.
- A piece's box is the smallest upright rectangle round its cutting line, rounded up to whole
  millimeters. It fits if it's no wider and no longer than the sheet. Pieces are never turned.
- Proved: each segment is divided by just that rule, so a piece has one tissue and every strip's box
  fits. There's a template for each row that has a single panel, one of the whole segment if there's
  a strip, and one for the cap. No other row has one.
- Only tested: measuring a box, the counts of pieces and of single panels, the chart's frames, the
  instructions, and what Laid flat shows and names.

**The cutting list has every panel in exactly one piece, and the cap exactly once**
(rules/cutting.stet and pattern/lists.stet).
- The cap takes the tissue that most panels of the top row have, painting included. A tie goes to
  whichever comes first from segment 1. It's in no count of panels or pieces.
- Proved: every panel is in one listed piece, nothing else is listed, and each piece is under its
  own rows and color. No two lines have the same rows and color. There's one more line, for one cap,
  and its tissue follows that rule.
- Only tested: writing the segments as "1–3, 7", the rows' letters, the totals, that the table shows
  every line, and that the cap's template and the instructions name its tissue.

**The tissue on the shopping list is enough** (rules/layout.stet, rules/sketch.stet and
pattern/shopping_list.stet).
- Each tissue's boxes are laid longest first, then widest, in lines across one sheet after another.
  That may not be the fewest sheets. Identical sheets are drawn once, with how many to stack.
- A panel or cap that fits no sheet stays in the cutting list, with its template, but is in no
  drawing or count of sheets. The Make tab and the shopping list warn of it, and Print doesn't ask.
- Proved: every piece in the cutting list whose box fits, and the cap if its box does, is laid out
  exactly once, on its own tissue, wholly on a sheet, and no boxes overlap. Nothing else is laid
  out, no sheet is empty, and no two stacks have the same layout. All that doesn't fit is set aside
  for the warning. Each tissue's line on the shopping list has as many sheets as are laid out.
- The proof starts from the boxes, and stops before the layouts are drawn.
- Only tested: that no tissue takes more sheets than those lines do, the total, the warning's words,
  and the drawings: their scale, and that each box is in its place and is legibly named.

**A repeat snaps to the nearest count that divides the segments** (rules/repeat.stet and
rules/layer.stet).
- Proved: the count divides the segments, no count that does is nearer, and a tie goes to the
  smaller. Every layer is drawn in repeats of just the width that this count gives, they all look
  alike, and they meet at the closing seam. A spiral or stripe that's one panel thick crosses a row
  at most once in each repeat.
- Only tested: what each motif looks like within a repeat, and so that the eye counts exactly that
  many. That's tried for each motif that repeats, with every number of segments and every count
  that the page offers, but only in one color, one panel thick, with a lean of 3 and on even rows.
  It doesn't hold for a cramped motif, which can come out plain, and then gets a warning.

**A layer's controls warn when its motif is lost** (rules/layer.stet and rules/flaw.stet). These
warnings don't make Print ask, and aren't on the pattern.
- Its repeats can't be seen if each of its own rows is one color all the way round. The layer is
  judged alone, whatever covers it, and bare counts as a color. Bands never get this warning.
- A spiral won't seem to wind the chosen way where it moves more than half a repeat sideways between
  two neighboring rows of its own. Exactly half is fine. The warning names both rows of every such
  step, as runs of letters. A spiral whose repeats can't be seen doesn't get this warning too.
- A tissue that gets no panel is named too, beside either warning.
- A warning can advise less thickness, fewer repeats, less lean or more rows. It names each only if
  some setting of that one control ends the warning and brings no other, so it may give no advice.
- Proved: a layer's repeats count as unseen in just those cases. Rows are named only for a spiral
  whose repeats can be seen, and only rows of its own.
- Only tested: which of its rows those are, the tissues with no room, the advice, and that the
  controls show the warnings.

**A message that's too wide to read, or has lost a character, is flagged before printing**
(rules/message.stet, rules/balloon.stet, printing.stet and app.stet).
- Proved: a balloon's lettering is the design's message, column for column. It counts as too wide
  exactly when it reaches more than 150° round the balloon, or comes closer than three segments to
  its next copy. No copy loses a column unless the message counts as cut off, and then it's too
  wide as well. Each copy that fits its share of the balloon is centered there, and only the squares
  of its letters are inked. Where more segments are offered, they're the fewest that fit all the
  copies at the present width of stroke.
- Proved by Stet's experimental model of pages: the page starts printing only after both checks of
  the message have passed or the person has said yes to a question, and after it has turned to the
  pattern. Each check is of the design as it is when the check is made.
- That proof is about calls of `Window.print()`, and wouldn't see the browser module's
  `window.print()`. Nothing calls that, and package.stet refuses it in all but two files.
- The proof starts from the columns that rules/font.stet spells, and the characters that it says are
  left out.
- Only tested: finding those characters, and turning text into those columns, with a picture of
  every character. So are the warnings' words, that one question tells of both faults, that it's
  asked again if another tab changes them meanwhile, and that Print does print, once and with the
  ticked parts drawn.
- The browser's own Print menu can't be stopped for a question, so the warnings also head the
  first page that's printed, whichever parts are ticked. That's tested in a PDF, and so is printing
  while a question is open.

**Each panel has one color, compensating for narrow rows** (rules/balloon.stet and
rules/narrowing.stet).
- Proved: there's one color for each row of each segment. It's the first of these that the panel
  has: painting by hand, a letter's ink, the banner, each layer from the top down, and the base. A
  layer gives only its own tissues, on its own rows. The banner has the letters' rows, and one more
  above and below. The switch decides which row heights the layers are given, and with it off, no
  letter is spread.
- The proof stops at which panels a motif picks, and at working out those heights.
- Only tested: the compensation. Slanting patterns are laid out on a Mercator map of the balloon, so
  they keep their angle as nearly as whole panels can. Letters on narrow rows spread over two or
  three times the segments. That the chart and the canvas show each panel's color is only tested too.

**Just the ticked parts are shown and printed** (rules/parts.stet, pattern/tick_boxes.stet and
pattern/booklet.stet).
- They keep their usual order, and each begins a new page. Each is printed in full, with the same
  figures and at the same size as in the whole pattern. The last ticked box can't be unticked.
- Ticking never changes the design. The ticks aren't saved, linked, undone or shared between tabs.
- Proved: all five parts start ticked, and at least one always is. Ticking or unticking a part
  changes no other, and is refused only for the last. The list of parts to draw has just the ticked
  ones, once each and in order.
- Proved by Stet's experimental model of pages: a box's handler never calls the function by which
  edits change the design, and doesn't use the browser's storage.
- Only tested: that each box ticks its own part, that the view and the printout have just those
  parts, that each has the same figures and size as in the whole pattern, and that no page is blank.
  So is how long the ticks last, and that Undo and links leave them out.

**A person's design isn't replaced without a question** (opening.stet and rules/design.stet).
- Only tested: that links and the Gallery ask first, and that no button on the drawer's tabs saves
  over more than one part of a design.
- Proved: clearing the painting removes all that's on the balloon, and none that's off it.

**Checked at run time:** a saved design or a link that breaks a limit is refused as it's read. A
length or a slant that isn't a finite number panics as it's rounded, and no proof rules that out.
Tests on generated designs haven't met one.

Nobody has yet glued a model together from this pattern, or sent it to a real printer.

## Choices that the brief left open

- Rows are shorter where the balloon is narrow. They're lettered from the mouth, without I and O.
- A layer remembers the repeat that was asked for, and snaps again when the segments change. The
  number of copies of a message snaps too.
- Accents are dropped. A character that the alphabet lacks is left out, and the page says so. Spaces
  don't count as left out, and nor do invisible characters, such as a zero-width space. Apart from O
  and zero, no two characters of the alphabet look alike.
- Zero is drawn as an O, so that no saved chart changes.
- Print doesn't ask about faint or painted-over letters, since the picture shows them.
- A message that's too wide can still be printed, and loses its end if there's no room for that.
  It keeps all its copies, and the warnings say that it's cut off.
- Print asks about the message whichever parts are ticked. A sheet of templates has no room for the
  warnings, so with only Templates ticked, any warnings get a page of their own before the first.
  Above any other part they push it down, which can take one more page.
- A panel that was painted by hand keeps its row and segment when their numbers change. While it's
  off the balloon, it isn't counted or cleared.
- The Make tab's settings are part of the design. Older designs and the Gallery's have strips off,
  and sheets 50 cm wide by 75 long. So opening one from the Gallery resets them, after the usual
  question.
- On the whole segment's template, dotted lines mark where a strip from or to each row is cut. They
  are the ends that the row's panel would have alone, so where eight segments curve most sharply,
  they can miss the template's edge by 1.5 mm. In a row under 10.5 mm tall they have no words, just
  arrowheads.
- A layout is drawn at 1:10, or larger if its names need that to be in 7-point type. One that's then
  too large for a page is drawn in parts.
- Laid flat with strips on, the rows aren't spread apart. So a strip keeps its shape, and painting
  one moves no panel. A tissue that's about as dark as the mat has a pale rim there.
- One saved design is enough, since a link keeps any other. So a link or the Gallery asks before it
  replaces a design of your own.
- Undo has 200 steps, and isn't saved. Tabs share the design, and a change in one clears the others'
  Undo.

## The code

It's all in site/src. rules/ has no vars or views, scene/ paints the canvas, views/ has the controls
and pattern/ has what's printed. studio.stet holds the design.

It uses Stet's look, icons, tabs, menus, dialog, toasts, tooltips, shortcuts, range slider, sortable,
data_table and undo. It leaves these:
- zoomable, since a drag on the canvas already turns or paints the balloon, and the pattern is pages
  to scroll through.
- panes, since the controls gain nothing from more width, and go under the picture on a phone.
- data_table for the assembly chart, which is a drawing of squares that mustn't be sorted.
