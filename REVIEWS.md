# Reviews

## 2027-01-08, of commit 5e35b91

No bug was found. There are six things for the owner to decide.

### What was tried

All of it was on the released site, in Chromium. No other browser or real printer was used.
- 190 random designs, with random parts ticked, printed to PDFs on A4 or US Letter. No chart, layout
  or template sheet was lost or split, and every ruler was 50 mm.
- The largest balloon, painted in all 16 tissues, on sheets of 20 to 150 cm. Its cutting list has
  each panel once, its Pattern view opens in about a second, and its link opens the same design.
- The whole segment's template, for the 32 most extreme shapes at six sizes. The allowance is 5 mm
  or more, within rounding, and a strip's end marks miss the edge by 1.43 mm at most.
- 33 odd messages, Ctrl+P from seven places, and the browser's own printing from Aloft. The ticks by
  keyboard and all at once, on a phone's screen and in dark mode.
- Two tabs, Back, damaged links, a link that arrives during a question, and a damaged saved design.
- 2,400 random clicks, drags and keys, undone and redone after each hundred.

### For the owner to decide

Each of these was seen. None clearly breaks a rule, and some were chosen on purpose. Those that
could cost the most come first.

1. **Should the shopping list's total say that it's short?** First flight, 150 cm tall, says "Buy 12
   sheets in all". That leaves out 16 of its 48 panels, which fit no sheet. On sheets 55 cm wide,
   where they fit, it takes 28. A warning under the total names them, as was asked. But Print
   doesn't ask, so with Shopping list unticked, nothing that's printed says that they won't fit.
2. **Should the question say that Undo works only in this tab?** Change Fiesta to 21 rows. Open
   someone's link in a new tab, which says "Undo can bring yours back for now". Press "Open it", and
   close that tab. The first tab now has the link's balloon with Undo disabled, and the design is
   gone for good. The question does advise copying its link first.
3. **Should chevrons that come out as checks get a warning?** On Mesa, remove the layer, add
   Chevrons, and set Gap to 0. The page says "That makes 8 repeats of 6 segments", with no warning,
   but the balloon's upper half is a checkerboard. With compensation off all of it is, and it
   repeats 24 times. The rule warns only when every row is one color.
4. **Should a template's empty sheets be left out?** On First flight, remove the layer, turn strips
   on and make it 120 cm tall. Templates 1, 3, 22 and 24 of 25 have a heading, a ruler and an empty
   frame, with no part of the template. The ticket says that no page is blank, and a layout's bare
   parts are left out. But these do complete the grid that's taped together.
5. **Should Print ask when the letters can't be seen at all?** On Fiesta, make the letters Navy, as
   the banner is. The Message tab says that some are faint, but Print asks nothing and the pattern
   has no warning. That was chosen since the picture shows it, but with Instructions unticked no
   picture is printed.
6. **Should the page say when a saved design can't be read?** With the saved text cut short by hand,
   it opens on Fiesta and says nothing. After an edit the old text is still in the browser's storage,
   but the page offers no way to it. Nothing that the page does was seen to cause this.
