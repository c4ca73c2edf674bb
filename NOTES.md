# Notes

## Open questions
- **How long is a figure "just typed"?** Here, until the recipe balances or he types another figure.
  So saving a conflict again changes nothing, and retyping one of its figures says which one wins.
  But typing an unrelated figure also lets the earlier ones give way, after all the others.
- **What did he edit in a recipe that the watcher has never seen?** It can't know, so every number
  counts as just typed. He can write `?` for the ones that he wants worked out.
- **May the watcher add a line that isn't a note?** It adds a version line. Without one, a save from
  an editor that hasn't reloaded looks just like typing the old numbers back in.
- **May a figure go below zero?** Only if it's written with a sign, since no recipe can use -2 kg.

## Rules that must always hold
1. A figure that I just typed, or marked as locked, is never changed.
2. The watcher never takes its own numbers for my edits, so saving again and again changes nothing.
3. If my recipe can't be solved, it keeps all its numbers, and a note names the figures that conflict.
4. When there's no note, my formulas hold, to within the rounding of the figures.
5. The figures that I touched least recently give way first, and none gives way without need.
6. I never lose a save or a word of my text, even if I save while the watcher writes or the power fails.
