# The Balloon Sewing Room

Design a hot-air balloon, watch it come apart into flat panels, and print the pattern for a tissue
model to hang from the ceiling. It's a web page written in Stet. Stet's pages are experimental, and
this one has been tried only in Chromium.

    stet run --watch    # serves the page, and prints its address
    stet prove          # proves the claims
    stet test           # runs the tests, which need Node 22.15 or later and Chromium
    stet release        # writes the site to site/dist

## Using it

- **Shape.** Pull the pins on the outline, and choose 8 to 72 segments, 6 to 24 rows and a height of
  30 to 150 cm. Or start from the **Gallery**, where First flight is the easiest to make.
- **Colors.** Pile up to eight layers of spirals, chevrons, diamonds, stripes, checks and bands. The
  brush paints single panels over everything else.
- **Message.** Each square of a letter is one panel, so 48 segments hold about five letters.
- Look at it **Aloft**, in a **Night glow** or **Laid flat**. Drag to turn it, and point at a panel
  to measure it.
- **Print** the **Pattern** at 100%, on A4 or US Letter. It has instructions, an assembly chart, a
  cutting list and true-size templates. All the panels of a row share one template, and one that's
  larger than the paper is spread over several sheets.

The design is saved in the browser, and **Copy link** puts all of it in a link. Ctrl+Z undoes, and
Ctrl+Shift+Z redoes.

## The rules that it keeps

A proof is about calls that return, and none says what's drawn. So page tests read back the chart,
the lists, the canvas and the size of the printed templates.

**Edges that join have matching lengths** (rules/template.stet).
- Proved: each panel's right edge is exactly as long as its neighbor's left, step by step, and its
  top is exactly as long as the bottom of the panel above.
- Only tested: that those are the lengths that the round balloon needs, that the cap at the crown
  fits, and that the allowance is 5 mm all round.

**The cutting list has every panel exactly once** (rules/cutting.stet).
- Proved: every panel is listed once, nothing else is listed, and each is under its own row and
  color.
- Only tested: writing the segments as "1–3, 7", and that the table shows every line.

**A repeat snaps to the nearest count that divides the segments** (rules/repeat.stet and
rules/layer.stet).
- Proved: the count divides the segments, no count that does is nearer, and a tie goes to the
  smaller. Every layer meets itself at the closing seam.
- Only tested: that a layer draws that many repeats, and what each motif looks like.

**A message that's too wide to read is flagged before printing** (rules/message.stet and app.stet).
- Proved: a message counts as too wide exactly when it reaches more than 150° round the balloon, or
  comes closer than three segments to its next copy. If it isn't too wide, its first copy loses no
  column. No layer or banner covers a letter. The page starts printing only after its check of the
  message has passed or the person has said yes to a question, by Stet's experimental model of pages.
- Only tested: turning text into columns, that the check is of the current message, and the
  warnings' words.
- The browser's own Print menu can't be stopped for a question, so the warning also heads the
  pattern's first page.

**Each panel has one color, compensating for narrow rows** (rules/balloon.stet and
rules/narrowing.stet).
- Proved: there's one color for each row of each segment.
- Only tested: the compensation. Slanting patterns are laid out on a Mercator map of the balloon, so
  they keep their angle as nearly as whole panels can. Letters on narrow rows spread over two or
  three times the segments. A switch turns both off.

Nobody has yet glued a model together from this pattern.

## Choices that the brief left open

- Rows are shorter where the balloon is narrow. They're lettered from the mouth, without I and O.
- A layer remembers the repeat that was asked for, and snaps again when the segments change. The
  number of copies of a message snaps too.
- Accents are dropped. A character that the alphabet lacks is left out, and the page says so.
- A message that's too wide can still be printed, and loses its end if there's no room for that.
- A panel that was painted by hand keeps its row and segment when their numbers change. Painting
  needs a pointer.
- A link asks before it replaces a design of your own. Tabs share one design, and a change in one
  clears the others' Undo.

## The code

It's all in site/src. rules/ has no vars or views, scene/ paints the canvas, views/ has the controls
and pattern/ has what's printed. studio.stet holds the design.

It uses Stet's look, icons, tabs, menus, dialog, toasts, tooltips, shortcuts, range slider, sortable,
data_table and undo. It leaves these:
- zoomable, since a drag on the canvas already turns or paints the balloon, and the pattern is pages
  to scroll through.
- panes, since the controls gain nothing from more width, and go under the picture on a phone.
- data_table for the assembly chart, which is a drawing of squares that mustn't be sorted.
