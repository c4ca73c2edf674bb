# Notes

## Open questions
- **Should a number that the watcher rounds get more places, rather than show a divisor as zero?** Here
  it doesn't. With `Ratio = IBU / ((OG - 1) * 1000)`, Pale 0.01 gives an OG of 1.0001, which is written as
  1.000 beside Ratio 586.30. Rule 14 goes by the unrounded value. An OG that he types as 1.000 is a conflict.
- **Should a zero of his take a whole group, or a volume, with it?** Here it does, since his numbers call
  for it. With `Crystal = (Pale + Munich + Crystal) * Share / 100` and the malts in a group, Share 0 takes
  all the grain, and so does Crystal 0 if Share is locked. The alternative is a conflict.

## Rules that must always hold
1. A figure that I just typed, or marked as locked, is never changed.
2. The watcher never takes its own numbers for my edits, so saving again and again changes nothing.
3. If my recipe can't be solved, it keeps all its numbers, and a note names the figures that conflict.
4. When there's no note, my formulas hold, to within the rounding of the figures.
5. The figures that I touched least recently give way first, and none gives way without need.
6. I never lose a save or a word of my text, even if I save while the watcher writes or the power fails.
7. A number that a conflict names isn't changed just because I typed some figure that it doesn't name.
8. Renaming figures in a balanced recipe, with no other edit, changes no number.
9. The watcher deletes no line but its own.
10. The watcher never changes the proportions among a group's free members, however many times I scale
    it up and down.
11. Being in a group never changes a figure that I locked or just typed.
12. When there's no note, every number in the file is within its limits.
13. No formula is met just by zeroing figures on both its sides.
14. When there's no note, no formula divides by zero.
15. A figure comes back to its limit in its own turn. No newer one gives way just to hold it there.

## Other rules that a user would notice
- A figure stays just typed until the recipe balances or he types another. But one that a conflict
  names stays so until he types a figure of that conflict, locked or not, and of every other that
  names it. Unlocking, a `?` or a mended formula can also end a conflict, which then holds nothing.
- Once a save has balanced, what he typed in it is free and keeps its turn, whether or not he reloads.
  Only that same save again, under any names and with any prose, has it fixed once more. If an earlier
  release balanced it and he hasn't reloaded, it stays fixed until the recipe next balances.
- A conflict keeps its note while it stands. If what he types meanwhile conflicts with the same
  formulas, that gets no note of its own. "For any amounts of a and b" names a and b too.
- Pasting a figure that he cut in an earlier save counts as typing it, and so answers its conflict.
- In a recipe that the watcher has never seen, every number counts as just typed.
- The watcher adds a version line when it changes a number.
- Only a figure that's written with a sign may go below zero.
- A locked figure may bend within its rounding if nothing else can, and later saves build on that.
- A new number keeps the decimal places that he typed. It gets more, up to six, if it would otherwise
  be off by over 1%, or by over 0.0005 between 0.9 and 1.2, where it may be a gravity. It gets as many
  as it takes not to be rounded past a limit.
- Numbers that he just typed may disagree by that same rounding without being a conflict. A zero is exact.
- A figure that's fixed keeps the unrounded value behind its number. If that leaves no solution, it
  may be anything from there to the number itself, so that a note is true of the numbers it quotes.
- A divisor is zero if it's no more than the arithmetic's own error, and so is the base of a negative
  power or what a logarithm is taken of. A fixed figure doesn't bend just to keep one from zero.
- A recipe that an earlier release emptied, or left at 0 / 0, counts as balanced until he edits it.
- A formula's sides may also differ by the arithmetic's own error, which README.md bounds. That only
  shows in numbers of over nine digits.
- A `?` gets the places that the figure had when the recipe last balanced, or else three digits, and
  becomes the first to give way. It may go below zero if the figure had a sign then. If the formulas
  don't settle it, the recipe gets a note.
- Spelling a number differently, as 20.0 for 20, counts as typing it. Locking or unlocking doesn't.
- A renamed figure keeps its unrounded value, its places, its turn and its part in a conflict. A `?`
  can be renamed too.
- The word `locked` counts anywhere after the number, even in a comment.
- Only a plain decimal is a figure's number, and not 20,5 or 1 1/2 or 1½ or 4–5 or 2e9.
- A formula with a label counts as one that can't be read. But `Check: 2 * OG = FG` is a figure.
- A formula that can't be read gets a note, and no number changes. Figures that were typed meanwhile
  all stay fixed until it's mended. An earlier conflict stands too, unless he answers it meanwhile.
- If no one figure can give way without going below zero, several do.
- A figure grows at most a millionfold in one save, or to a million if that's more. A `?` is at most
  10^15.
- A line with the exact wording of a note or a version line is the watcher's, whoever typed it and
  whatever spaces are at its ends. A version line that he has written on is his, and gives no version.
- A note that would begin with "version" begins with "Version", so as not to look like that line.
- A save with no version line is the text that the watcher left if it has all the same numbers, and
  a new recipe if it has just some that the watcher wrote. With none of those, it's from an editor
  that hasn't reloaded since before the first version, or else a new recipe.
- A recipe's history goes by its file name and covers 50 versions. A renamed or copied recipe, or an
  older version, counts as new. So does one whose history is damaged, with a message.
- Once a recipe has been missing for 2 s, or at `--once`, the next file of its name counts as new,
  unless it has one of the old one's version lines. One that's replaced sooner, or while the program
  isn't running, is taken to be edited.
- Subfolders and hidden files are ignored. A recipe that's a symbolic link, isn't UTF-8 or is
  read-only is left alone, with a message. One that's open for writing waits until it's closed.
- Writing a recipe keeps its permissions, but parts it from its other hard links.
- An interrupted write can leave a copy of the recipe in `.balance/recovered-….txt`, with a message.
- Only one copy of the program can use a folder. It exits with 2 if the folder is moved or removed,
  but doesn't notice the removal of one that's already empty, and then has to be started again.

### Groups
- A line that begins with `Together:`, in any case, and isn't a figure, makes a group. It may be spaced
  like a figure's line. Adding, editing or removing one in a balanced recipe changes no number.
- A member is free unless it's locked, just typed or a `?`. The free members all keep their unrounded
  values, or are all multiplied by one factor, which is never negative. So even a lone free member
  can't cross zero. None may grow by more than a figure may.
- They give way as one figure, with the turn of the free member that was touched least recently,
  even if no formula uses that member.
- Typing a member, or working out its `?`, gives the group new proportions. A `?` that no formula uses
  stays a `?`.
- A member at zero stays there, unless all the free members are. Then those that the watcher took to
  zero grow back, in proportion to the values that they had before, even if they weren't in a group
  then. One that he typed as zero stays zero, and so does one that an earlier release took there.
- If he hasn't reloaded, the free members go on from the numbers that he sees, unless the watcher has
  since left them all in other proportions. Then they go on from the watcher's values.
- A group is never broken up. A conflict's note has its line if the conflict needs it, and "for any
  amounts of" then names all its members. One group can be in several notes. Editing the line is mending
  a formula.
- A Together line with a mistake counts as a formula that can't be read. One that isn't a list of two
  or more names gets the note on that, whether or not any figure has those names.

### Limits
- A limit is a line with a name, `<=` or `>=`, and a plain number, which may have a sign. One on a name
  that no figure has, or that two have, counts as a formula that can't be read.
- So does a line that only looks like a limit. `Together:` counts as a label there, and the start of
  20,5 or 2 * Pale as a number. A figure whose own line gets that note is still a figure.
- Figures give way, and a `?` is worked out, only within their limits. A group stops when any of its free
  members would pass one.
- A figure that's beyond a limit is brought back to it in its own turn, or as near inside as the formulas
  and the newer figures allow. That isn't typing it. Its group comes along. If there's no nearest value,
  as when an ever longer boil adds ever less bitterness, it gives way like any figure that can't stay.
- One that's locked or just typed gets a conflict instead, even if it's only beyond by its rounding.
- A limit is met if the number in the file meets it. The unrounded value may then stay beyond it, and a
  fixed figure may still bend. If only the unrounded value meets it, the number just gets more places.
- In a balanced recipe, removing a limit changes no number, and nor does adding one that's met. If he
  hasn't reloaded, the save is balanced afresh from the numbers that he sees, under its own limits.
- A limit doesn't let a figure without a sign go below zero, or any figure grow by more than it may.
- A `?` that no formula uses stays a `?`, whatever its limits are.
- In a conflict, a limit counts as a formula, and is only named if the conflict needs it. Editing it is
  mending a formula.
