# Notes

## Rules that must always hold
1. A figure that I just typed, or marked as locked, is never changed, even if it's in a group.
2. The watcher never takes its own numbers for my edits, so saving again and again changes nothing.
3. If my recipe can't be solved, it keeps all its numbers, and a note names the figures that conflict.
4. When there's no note, my formulas hold, to within the rounding of the figures, and none of them
   divides by zero.
5. The figures that I touched least recently give way first, and none gives way without need. One that's
   beyond a limit comes back to it in its own turn, and no newer one gives way just to hold it there.
6. I never lose a save or a word of my text, even if I save while the watcher writes or the power fails.
   The watcher deletes no line but its own.
7. A number that a conflict names isn't changed just because I typed some figure that it doesn't name.
8. Renaming figures in a balanced recipe, with no other edit, changes no number.
9. The watcher never changes the proportions among a group's free members, however many times I scale
   it up and down.
10. When there's no note, every number in the file is within its limits.
11. No formula is met just by zeroing figures on both its sides.

## Other rules that a user would notice
These are the ones that neither SPEC.md nor README.md gives.

### Typing
- Only a plain decimal is a figure's number, and not 20,5 or 1 1/2 or 1½ or 4–5 or 2e9.
- Spelling a number differently, as 20.0 for 20, counts as typing it. Locking or unlocking doesn't.
- A figure that no conflict names stays just typed until the recipe balances or he types another.
- Once a save has balanced, what he typed in it is free and keeps its turn, whether or not he reloads.
  Only that same save again, under any names and with any prose, has it fixed once more.
- A `?` gets the places that the figure had when the recipe last balanced, or else three digits, and
  becomes the first to give way. It's at most 10^15, and may go below zero if the figure had a sign then.
- If the formulas don't settle a `?`, the recipe gets a note. But one that no formula uses stays a `?`,
  even in a group or with limits. A `?` can be renamed like any figure.

### Numbers
- A new number keeps the decimal places that he typed. It gets more, up to six, if it would otherwise
  be off by over 1%, or by over 0.0005 between 0.9 and 1.2, where it may be a gravity.
- Numbers that he just typed may disagree by that same rounding without being a conflict. A zero is exact.
- A figure that's fixed keeps the unrounded value behind its number. If that leaves no solution, it
  may be anything from there to the number itself, so that a note is true of the numbers it quotes.
- If no one figure can give way without going below zero, several do.
- A divisor is zero if it's no more than the arithmetic's own error, and so is the base of a negative
  power or what a logarithm is taken of.
- A formula's sides can differ by the arithmetic's own error, but that only shows in numbers of over
  nine digits.

### Conflicts and mistakes
- If what he types while a conflict stands conflicts with the same formulas, that gets no note of its own.
- A note that says "for any amounts of a and b" names a and b, just as one that quotes their numbers does.
- Pasting a figure that he cut in an earlier save answers its conflict. A conflict that has ended holds
  nothing.
- A formula that can't be read gets a note, and no number changes. Figures that were typed meanwhile
  all stay fixed until it's mended. An earlier conflict stands too, unless he answers it meanwhile.
- The same goes for a formula with a label, a Together line with a mistake, a line that only looks like
  a limit, and a limit on a name that no figure has or that two have.

### Groups
- A line that begins with `Together:`, in any case, and isn't a figure, makes a group. It may be spaced
  like a figure's line. Adding, editing or removing one in a balanced recipe changes no number.
- A Together line that isn't a list of two or more names gets the note on that, whether or not any
  figure has those names.
- Even a lone free member can't cross zero, and no member may grow by more than a figure may.
- A free member counts toward its group's turn even if no formula uses it.
- Working out a member's `?` gives the group new proportions, as typing the member does.
- Members that the watcher took to zero grow back even if they weren't in a group then. One that he typed
  as zero stays zero.
- If he hasn't reloaded, the free members go on from the numbers that he sees, unless the watcher has
  since left them all in other proportions. Then they go on from the watcher's values.
- A conflict's note has a group's line only if the conflict needs it, and "for any amounts of" then names
  all its members. One group can be in several notes. Editing the line is mending a formula.

### Limits
- A limit's number may have a sign, but that doesn't let a figure without one go below zero.
- In a line that only looks like a limit, `Together:` counts as a label, and the start of 20,5 or 2 * Pale
  as a number. A figure whose own line gets that note is still a figure.
- A figure that's brought back to its limit takes its group along. If there's no nearest value, as when
  an ever longer boil adds ever less bitterness, it gives way like any figure that can't stay.
- A figure that's locked or just typed gets a conflict even if it's only beyond its limit by its rounding.
- If the number in the file meets a limit, the unrounded value may stay beyond it, and a fixed figure may
  still bend past it. If only the unrounded value meets it, the number just gets more places.
- If he edits a limit and hasn't reloaded, the save is balanced afresh from the numbers that he sees,
  under its own limits.

### The watcher's lines
- The watcher adds a version line when it changes a number.
- A line with the exact wording of a note or a version line is the watcher's, whoever typed it and
  whatever spaces are at its ends. A version line that he has written on is his, and gives no version.
- A note that would begin with "version" begins with "Version", so as not to look like that line.

### Histories
- A recipe's history goes by its file name and covers 50 versions. A renamed or copied recipe, or an
  older version, counts as new. So does one whose history is damaged, with a message.
- A save with no version line is the text that the watcher left if it has all the same numbers, and
  a new recipe if it has just some that the watcher wrote. With none of those, it's from an editor
  that hasn't reloaded since before the first version, or else a new recipe.
- Once a recipe has been missing for 2 s, or at `--once`, the next file of its name counts as new,
  unless it has one of the old one's version lines. One that's replaced sooner, or while the program
  isn't running, is taken to be edited.
- Early releases remembered less. If one of them balanced a save and he hasn't reloaded, what he typed
  stays fixed until the recipe next balances. A member that one took to zero stays zero. A recipe that
  one emptied, or left at 0 / 0, counts as balanced until he edits it.

### Files
- Subfolders and hidden files are ignored. A recipe that's a symbolic link, isn't UTF-8 or is
  read-only is left alone, with a message. One that's open for writing waits until it's closed.
- Writing a recipe keeps its permissions, but parts it from its other hard links.
- An interrupted write can leave a copy of the recipe in `.balance/recovered-….txt`, with a message.
- Only one copy of the program can use a folder. It exits with 2 if the folder is moved or removed,
  but doesn't notice the removal of one that's already empty, and then has to be started again.
