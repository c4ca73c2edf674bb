# Reviews

## 2027-01-09, at c12b74f
I ran the built program on the ticket's cases, odd spellings of a limit, CRLF and a byte order mark,
saves without reloading, restored copies, and a recipe with 6 malts and 8 hops (4 s at most). I gave
the watcher files that were cut short, doubled, renamed into place, linked or oddly named, a pipe, 200
quick saves and a second copy. About 7,000 random sessions with limits and groups looked for panics,
drift, false conflicts and figures that move without need. They found bug 2. I saw no panic, drift or
lost save. I didn't try a power cut, a full disk or NFS.

Below, *scaling* is the recipe under "Scaling a recipe" in README.md, and *kettle* is the one under
"Limits". Each has been saved once and reloaded.

### Bugs
1. **Asking for a malt's share of a group wipes out the grain bill, with no note.** In scaling, add
   `Share: ?` and `Crystal = (Pale + Munich + Crystal) * Share / 100`, save and reload, for Share 3.33.
   Type Share 5 and save, or add `Share <= 3`.
   - Right: a conflict, and no number changes. No amount of that grist is 5% crystal, and README.md says
     that a recipe isn't made to seem solved by absurd numbers. The same formula written as
     `Share = Crystal * 100 / (Pale + Munich + Crystal)` does get the conflict.
   - Got: `Pale 5.20 -> 0.00, Munich 0.60 -> 0.00, Crystal 0.20 -> 0.00, OG 1.066 -> 1.000, IBU 54.4 ->
     98.4, SRM 9.02 -> 0.00`, and exit code 0. The formula does hold, as 0 = 0.
2. **Taking a group with a percentage to nothing scrambles the batch and the hops.** In scaling, add
   `Share: ?` and `Share = Crystal * 100 / (Pale + Munich + Crystal)`, save and reload. Type OG 1.000.
   - Right: the batch and the hops stay, by rule 5, since the grain can take the whole change. With
     Batch, Magnum and Citra locked, the program finds such an answer itself.
   - Got: the grain at 0.00, and also `Batch 20.0 -> 249.4, Magnum 25 -> 1.93, Citra 50 -> 3.86, Dry hop
     100 -> 7.7`, with no note. Typing OG 1.066 again doesn't bring them back, and gives Pale 64.87.
3. **Without reloading, a figure is still "just typed" after the recipe has balanced.** In kettle, type
   Batch 22.0 and save, which balances. Without reloading, make the last line `Batch <= 21` and save.
   - Right: Batch 21.0, OG 1.053 and IBU 38.6, as it is if he reloads. NOTES.md has a figure just typed
     only until the recipe balances, and the ticket brings one that's beyond a limit back to it.
   - Got: "Conflict: the formula on line 11 can't hold with Batch at 22.0 (just typed)."
4. **A limit with a label is ignored in silence.** In kettle, make the last line `Kettle: Batch <= 18`.
   - Right: a note. README.md says that any other line with `<=` or `>=` is a formula that can't be
     read, and `Kettle: Batch = 23` gets a note on its label. But the ticket has such lines "treated as
     today", so it may be README.md that should change.
   - Got: "balanced", with Batch at 20.0. `Batch: 20.0 L <= 23` is ignored too, and the batch can then
     go to 27.7.

### For the owner to decide
- **Should `Batch < 18` or `Batch ≤ 18` get a note?** Each is prose today, so kettle is "balanced" at
  20.0 L. The same goes for the formula in `Check: OG - 1 = 4 * Pale`, as README.md says.
- **Should two figures that can't take a change alone share it, or be passed over?** In kettle, add
  `IBU <= 50` and type Hops 40. Neither IBU nor Boil can take that, so by the ticket's "passed over for
  the next in turn" it would be Pale 7.89. The program keeps the newer Pale, as rule 5 would have it,
  and gives Boil 47 and IBU 49.3. That split is arbitrary: Boil 48 would do. So is Hops 19.4 with Boil
  55, which is what `Boil: ?` and IBU 25 give.
- **Without reloading, should removing a limit, or adding one that's met, change numbers?** The ticket
  says that it doesn't, and NOTES.md makes this exception. In kettle, type IBU 25 and save, for Hops 19.
  Without reloading, delete `Boil >= 45`: the file has Hops 30 and Boil 21.4. Or add `Hops <= 25`, which
  the file's 19 meets: it has Hops 20.7 and Boil 45.
- **Should `# not locked` lock a figure?** It does, as NOTES.md says. With that after kettle's hops,
  asking for 25 IBU takes Pale from 5.00 to 9.60.
- **Should a fixed figure bend past its limit?** `Batch: 23` with `Batch <= 23` and `Pale = Batch * 0.25`
  is "balanced" with Pale locked at 5.80, which takes 23.2 L. NOTES.md allows it.

## 2027-01-09, a second review, at e097956
The code is the same, so the bugs and questions above all stand. I looked where that review didn't:
- 20,000 saves of garbled recipes, with odd spaces, symbols and control characters. None panicked.
- About 20,000 random edits, many to full brew sheets of up to 51 figures, with malt shares, water and
  salts. In 4,000 of them I planted an answer inside random limits, and it never got a false conflict.
  In others I checked that a copy still balances and that a `?` gets its number back. None took 8 s.
- 2,700 saves without limits, beside the release before limits, and going on from its histories. The
  answers were the same, and so was the total time.
- A write that fails part way, by a limit on file size. Also a damaged history, a `.balance` that's a
  file or a link or is deleted, a file's owner and attributes, and very long or non-UTF-8 file names.
- The watcher with bad files among good ones, and a save and a restart during a slow recipe.

I saw no lost save. I didn't try a power cut or NFS. *Kettle* and *scaling* are as above, and *ale* is
examples/pale-ale.recipe, also saved once and reloaded.

### Bugs
1. **A division by zero is "solved" by taking away all the hops, with no note.** In kettle, add the
   usual bitterness ratio, as `Ratio: ?` and `Ratio = IBU / ((OG - 1) * 1000)`. Save and reload, for
   Ratio 0.71. Type Pale 0 and save, as he might while he swaps one malt for another.
   - Right: a conflict on lines 8 and 13, and no number changes. With no malt the OG is exactly 1, so
     the ratio has no value whatever the hops are, and an unsolvable recipe keeps all its numbers. It
     does get a conflict if the divisor is a figure, `Points = (OG - 1) * 1000`.
   - Got: `Hops 30 -> 0, OG 1.055 -> 1.000, IBU 39.5 -> 0.0, Ratio 0.71 -> 0.00`, and exit code 0, so the
     file says that 0.00 = 0 / 0. Typing Pale 5.00 again leaves the hops at 0. In scaling, the same two
     lines and SRM 0 take all six malts and hops to zero.
   - With Hops locked there's a conflict, but it blames Hops and the limit `Boil >= 45`, which it doesn't
     need. If he takes the hint and unlocks Hops, he loses them.
2. **An impossible target empties the batch, with no note.** This is like the first review's bug 1, but
   it has no group, so a cure for groups alone would miss it. Save and reload this, for Water 5.00:

       Points: 50 locked
       Volume: 20.0 L
       Target: 40
       Water: ? L
       Water = Volume * (Points / Target - 1)

   Then type Target 55 and save.
   - Right: a conflict, and no number changes, since adding water can't make wort stronger. Written as
     `Target = Points * Volume / (Volume + Water)`, it gets that conflict.
   - Got: `Volume 20.0 -> 0.0, Water 5.00 -> 0.00`, and exit code 0. Typing Target 40 again is
     "balanced", with the volume still at 0.0.

### For the owner to decide
- **Should a limit send a figure to a far-off solution, with no note?** In kettle, lock Pale, Hops and
  Boil, and type IBU 30. That takes more than the kettle's 23 L, so he may expect a conflict that names
  it. He gets Batch 4.3 and OG 1.257, which does fit the formulas, since very strong wort takes up
  little bitterness. Writing `?` for Batch and OG, with nothing more locked, gives the same.
- **Should a formula that's wrapped onto a second line get a note?** If the first line is a whole
  formula, the second is prose. In scaling, end the IBU line with `/ 4.15 * Magnum * 118 / Batch`, and put
  `+ 1.65 * 0.000125^(OG - 1) / 4.15 * Citra * 40 / Batch` under it. The IBU goes from 54.4 to 32.4 with
  no note, as if there were no Citra.
- **Should deleting the version line let a typed number be changed?** README.md admits this, but SPEC.md
  says never. In ale, type IBU 40, for Cascade 65, and reload. Delete the version line, type Cascade 40
  and save: it's put back to 65.
- **Should a copied or renamed recipe keep its history?** It counts as new, as NOTES.md says. In ale,
  type IBU 40, and then Batch 25.0: the IBU stays and Cascade is 74. In a copy made between the two, the
  IBU that he asked for drops to 35. And "save as" with Batch 25.0 already typed gives two conflicts.
- **Should one slow recipe hold up the others?** While the batch gave way in a recipe with 50 locked
  hops, a save of kettle waited 10 to 16 s for its answer, with no message.
