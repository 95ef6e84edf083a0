# Reviews

## 2027-01-08, of commit 5e35b91

No bug was found. There are six things for the owner to decide.

### What was tried

All of it was on the released site, in Chromium. No other browser or real printer was used.
- 190 random designs, with random parts ticked, printed to PDFs on A4 or US Letter. No chart, layout
  or template sheet was lost or split, and every ruler was 50 mm.
- The largest balloon, painted in all 16 tissues, on sheets of 20 to 150 cm. Its cutting list has
  each panel once, its Pattern view opens in about a second, and its link opens the same design.
- The whole segment's template, for the 32 most extreme shapes at six sizes. The allowance is 5 mm
  or more, within rounding, and a strip's end marks miss the edge by 1.43 mm at most.
- 33 odd messages, Ctrl+P from seven places, and the browser's own printing from Aloft. The ticks by
  keyboard and all at once, on a phone's screen and in dark mode.
- Two tabs, Back, damaged links, a link that arrives during a question, and a damaged saved design.
- 2,400 random clicks, drags and keys, undone and redone after each hundred.

### For the owner to decide

Each of these was seen. None clearly breaks a rule, and some were chosen on purpose. Those that
could cost the most come first.

1. **Should the shopping list's total say that it's short?** First flight, 150 cm tall, says "Buy 12
   sheets in all". That leaves out 16 of its 48 panels, which fit no sheet. On sheets 55 cm wide,
   where they fit, it takes 28. A warning under the total names them, as was asked. But Print
   doesn't ask, so with Shopping list unticked, nothing that's printed says that they won't fit.
2. **Should the question say that Undo works only in this tab?** Change Fiesta to 21 rows. Open
   someone's link in a new tab, which says "Undo can bring yours back for now". Press "Open it", and
   close that tab. The first tab now has the link's balloon with Undo disabled, and the design is
   gone for good. The question does advise copying its link first.
3. **Should chevrons that come out as checks get a warning?** On Mesa, remove the layer, add
   Chevrons, and set Gap to 0. The page says "That makes 8 repeats of 6 segments", with no warning,
   but the balloon's upper half is a checkerboard. With compensation off all of it is, and it
   repeats 24 times. The rule warns only when every row is one color.
4. **Should a template's empty sheets be left out?** On First flight, remove the layer, turn strips
   on and make it 120 cm tall. Templates 1, 3, 22 and 24 of 25 have a heading, a ruler and an empty
   frame, with no part of the template. The ticket says that no page is blank, and a layout's bare
   parts are left out. But these do complete the grid that's taped together.
5. **Should Print ask when the letters can't be seen at all?** On Fiesta, make the letters Navy, as
   the banner is. The Message tab says that some are faint, but Print asks nothing and the pattern
   has no warning. That was chosen since the picture shows it, but with Instructions unticked no
   picture is printed.
6. **Should the page say when a saved design can't be read?** With the saved text cut short by hand,
   it opens on Fiesta and says nothing. After an edit the old text is still in the browser's storage,
   but the page offers no way to it. Nothing that the page does was seen to cause this.

## 2027-01-08, a second review, of commit d9576af

One small bug was found, and there are three more things for the owner to decide.

### The bug

**With a large font set in the browser, templates print too small on A4, and their size depends on
the ticks.**
- **Input.** Set Chromium's font size to Very large, which is 24 px (`default_font_size` under
  `webkit.webprefs` in a profile's Preferences). Open Fiesta, turn strips on, and print it on A4 at
  100%. Then print it again with only Templates ticked.
- **The right answer.** The templates are the same size both times. README.md says that they print
  at true size, and the ticket says that a ticked part must be printed "at the same size as in the
  whole pattern".
- **What it did.** The whole pattern came out 0.45% smaller, with no warning. Its ruler is 49.7 mm,
  which would pass a check by eye, and its frames are 179.1 by 221.0 mm in place of 180 by 222. Over
  the 1,063 mm of the whole segment's template, that's 4.7 mm. The templates are true to size
  when they're printed alone, or with just Cutting list unticked.
- **How much it matters.** One printout agrees with itself, so its balloon is only a little small.
  But pieces traced from it don't quite match those from templates that are printed again alone.
  Sweetheart and Montgolfier shrink alike, with or without strips. It's 0.1% at Large (20 px) and
  1.1% at 32 px. It doesn't happen at the usual 16 px, or at 24 px on US Letter.

### What else was tried

This looked where the first review didn't. It too used only the released site, Chromium and PDFs.
- 300 random designs, many at the limits, read back from the Pattern view. The chart, cutting list,
  layouts, sheet counts and templates agreed on each. So did the seam lengths, the allowance, the
  cap, the widest hoop and the size of each box, within rounding and 0.2 mm.
- Every repeat from 1 to 36 on every number of segments, counted on the chart.
- A tab brought back from the browser's cache or from being frozen, after another had changed the
  design. Full storage, which the page reports, and Copy link on a site without HTTPS.
- Undo in the middle of typing, painting or moving a layer, and with a tissue's menu open. Double
  clicks, drags that end outside their control, an input method, and Ctrl+P on a Russian keyboard.
- Painting and pulling pins by touch, two fingers at once, and 40 changes of view with motion on.
- Printing a sorted cutting list, and printing in dark mode, in high contrast and with large fonts.

### For the owner to decide

1. **Should a template's heading stay with it when the browser enlarges small type?** Set Chromium's
   minimum font size to 18, and print Fiesta with strips on and only Templates ticked, on US Letter.
   It takes 13 pages, where the ticket's case 3 has eight. Five have only a heading and a ruler, and
   the five frames that follow them have no number to tape them by. It's eight at 17, or on A4.
2. **Should a message that's out of sight get a warning?** On Sweetheart, change the message to "I",
   Copies to 1 and Position to "T to X". The page says "It fits", but the letter lies on top of the
   balloon, and Aloft shows none of it. Nobody under a hanging model could read it.
3. **Should tissues keep their colors in a high-contrast theme?** With forced colors emulated, the
   swatches beside "Tissues" and "Base tissue" are empty squares, and the menu of tissues shows only
   the chosen one's color. The chosen layer's name can't be seen either. The picture and the chart
   keep their colors.
