# Notes

## Open questions about the spec
None.

## Rules that must always hold
1. `search` and `guide` give me exactly what a full scan by their rules would: the brightest stars, with a
   tie going to the lower number. So `guide` never offers a marked or crowded star, whichever triangle
   the neighbor is in.
2. A search skips a triangle only if no star in it could improve my answer.
3. Each star is in exactly one triangle, even on an edge or at a pole, and no two stars have the same
   number.
4. Splitting and rejoining pages never loses, repeats or alters a star, and each branch knows its
   brightest star after every change.
5. A change that I was told is saved survives a crash or a power cut. One that was interrupted
   happened completely or not at all.
6. A refused change changes nothing, and what it tells me about the catalog is true.
7. `load` never takes a star from a line that didn't end. After `load --replace` succeeds, each star in
   the file is in the catalog once, with its line's position and magnitude. No search finds it at a
   place that it has left, and no other star has changed.
8. A mark stays with its star, and no other, until I unmark or remove that star. So `load --replace`
   never takes a mark off, even if the star's line doesn't say `unsteady`.
9. Operators who work at the same time never lose each other's changes, or see half of one. A read sees
   every successful change that was already waiting when the read began, however many are in the queue.
   Reads still get their turn while changes keep coming, and a killed command holds nobody up.
10. If a page that my answer needs is damaged or out of date, I'm told so, and not given a wrong answer.
    A whole lost change, or a page or log from another catalog with as many changes, needn't be noticed.
11. A change that's meant for one catalog never gets into another, and never undoes a saved change
    there. If the folder is moved, deleted or replaced while a command runs or waits, that command
    works on one catalog throughout, or else fails with a message and changes nothing.
12. A backup that's taken as README.md says is sound, and has every change that was saved before it began.

## Other rules
### Numbers
- A star's number is from 0 to 2^63 - 1, and can't be corrected. It's free again once it's removed.
- A right ascension is at least 0 and less than 360, a declination is from -90 to 90, a radius is from
  0 to 180, and a magnitude is above -100 and below 100.
- A number with too many decimal places is refused, and never rounded, unless the extra ones are zeros.
- `load`, `remove`, `mark` and `unmark` refuse a star's number that's given twice, and say so. The first
  number that's at fault decides the message, so `remove sky 9 9` with no star 9 says that there's none.
  With `--replace`, a number is at fault only where it's repeated, whether or not the catalog has it.

### Searches and guides
- A star on a circle's rim is inside it, so a radius of 0 finds the stars at exactly that position. So
  that rounding never drops one, a circle may take in a star that's up to about a millionth of an
  arcsecond beyond it. The same goes for both rims of `guide`'s ring, and for the rim of `--clear`.
- A position angle that's exactly halfway between two tenths of a degree may be rounded either way.
- A circle with a radius of 60 degrees or more skips triangles only for being too faint, so it may read
  the whole catalog if it holds few stars.
- `guide` may read the triangles within its inner rim, and those whose stars are all marked or too
  bright. Its `--explain` counts a page each time that it's read, and only the ring's skipped triangles.
- To clear a star that nothing near it crowds, `guide` reads each page on the rim of `--clear` that has a
  bright enough star. So it can be slow to clear a whole cluster of equal stars, with `--margin 0`, if
  brighter ones line that rim, or are heaped within an arcsecond of it.

### Loading
- `load` skips blank lines, those that begin with `#`, and a byte-order mark at the start. An input that
  has only that mark isn't empty, so it's refused. So is a line with a CR in the middle, even a comment.
- A line's fifth field has to be `unsteady`, in lower case. Any other, or a sixth, is malformed.
- `load` reports the first malformed or unended line, and only if there's none, the first line whose
  number is at fault. It counts lines from 1, with blank lines and comments. On a last line with no
  ending, a CR in the middle is reported as that, and any other fault as the missing ending.

### Waiting
- Commands take turns in the order that they came, and reads share a turn. `load` joins the queue only
  once it has read all of its input.
- A command waits with no limit. It says so after 10 s, but not which command it's waiting for. So once a
  change is waiting, a slow or suspended command ahead of it, even a `check` or one that's only waiting
  itself, holds up all that come later.

### The folder
- A command's catalog is the one that DIR names when it starts, before `load` reads its input. If that
  has gone by the time of its turn, or of its commit, it exits with 2. Past that point it finishes in the
  catalog that it began in, wherever that now is.
- DIR may be a symbolic link, but `DIR/pages` and `DIR/redo` may not.
- If operators have separate accounts, each has to be able to write the folder and its pages, and to read
  a log that another leaves. A log gets its mode from its operator's umask, and not from the pages, so
  with a umask of 077, a leftover log stops everyone else's commands.

### Pages and space
- A star on an edge goes to the lowest-numbered quarter that touches it. Between faces, a coordinate
  of 0 counts as positive, so the equator belongs to the north, and the poles to N0 and S0.
- With a capacity of 1, half a page is no stars, so a branch goes only once it's empty.
- Freed pages are used again, but the file never shrinks.
- A change is held in memory until it commits, and needs room on the disk for its log, even if it only
  removes stars. `list` and `check` hold every star in memory.
- A change is saved once its log fits. If its pages can't be written yet, the command warns and
  succeeds. Later changes, even removals, fail until the pages can be written.

### Damage
- Damage is reported, and never repaired.
- Every command needs the top page of the index, or the first free page if there are no stars, since
  that shows whether the header is up to date. So damage there stops searches too.
- A file with more pages than the header counts is damage. So is a redo log beside pages that aren't
  from just before or after its change, and then nothing is written.
