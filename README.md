# Paged Sky Catalog

`skycat` keeps a catalog of stars in a folder, and finds the brightest few near a target, for use as
guide stars. Build it with `stet build -o tmp/skycat`, and put that on your PATH.

    $ skycat create sky
    $ skycat invent 1000000 | skycat load sky -
    $ skycat add sky 2000001 83.82 -5.39 9.5
    $ skycat correct sky 2000001 --magnitude 8.75
    $ skycat search sky 83.8 -5.4 0.5 -n 3
    2000001 83.8200000 -5.3900000 8.750 0.0222815
    463994 83.8066599 -5.0703735 14.890 0.3296932
    597030 83.9461858 -5.2750923 15.950 0.1918001
    $ skycat guide sky 83.82 -5.39 0.1 0.5 --bright-limit 10 --clear 0.01 -n 2
    463994 83.8066599 -5.0703735 14.890 0.3199025 357.6
    597030 83.9461858 -5.2750923 15.950 0.1702619 47.6
    $ skycat mark sky 463994
    $ skycat show sky 463994
    463994 83.8066599 -5.0703735 14.890 unsteady
    $ skycat guide sky 83.82 -5.39 0.1 0.5 --bright-limit 10 --clear 0.01 -n 2
    597030 83.9461858 -5.2750923 15.950 0.1702619 47.6
    474957 83.5948589 -5.1335673 16.273 0.3406169 318.8
    $ echo 463994 83.81 -5.07 14.9 | skycat load sky - --replace
    $ skycat show sky 463994
    463994 83.8100000 -5.0700000 14.900 unsteady

A star is a line with its number, right ascension, declination and magnitude. A search adds its
distance from the center. Angles are in degrees, with up to 7 decimal places, and magnitudes have up
to 3. A lower magnitude is brighter.

| Command | What it does |
|-|-|
| `create DIR [--capacity N]` | Makes an empty catalog, with up to N stars in a page (144 at most, and by default) |
| `add DIR NUMBER RA DEC MAGNITUDE` | Adds a star |
| `load DIR FILE [--replace]` | Adds all of a file's stars, or none. `-` is standard input. With `--replace`, a line whose number is taken replaces that star, and isn't refused |
| `correct DIR NUMBER [--ra N] [--dec N] [--magnitude N]` | Changes a star |
| `remove DIR NUMBER...` | Removes all of these stars, or none |
| `mark DIR NUMBER...`, `unmark DIR NUMBER...` | Marks all of these stars as unsteady, or takes their marks off, or changes none |
| `search DIR RA DEC RADIUS [-n N] [--explain]` | Prints the brightest N stars in a circle (5 by default). `--explain` counts the pages read and skipped |
| `guide DIR RA DEC INNER OUTER [-n N] [--bright-limit M] [--faint-limit M] [--clear ANGLE] [--margin M] [--explain]` | Prints the brightest N usable guide stars in a ring (5 by default). `--explain` includes the pages read for neighbors |
| `show DIR NUMBER`, `list DIR` | Prints one star, or all of them |
| `triangles DIR` | Prints each triangle's name, kind, count of stars and brightest star |
| `check DIR` | Reads every page, and looks for damage |
| `invent COUNT [--seed N]` | Prints made-up stars |

A star is usable as a guide if all of these hold:
1. It's from INNER to OUTER degrees from the target, rims included.
2. Its magnitude is at least the bright limit and at most the faint limit, where they're given.
3. It isn't marked.
4. With `--clear`, no other star within ANGLE of it (0 to 1 degree, rim included) has a magnitude less
   than its own plus the margin, which is 2 by default and can't be negative. Any star can crowd it,
   even one that's marked, outside the ring or beyond the limits.

`guide` prints a search's line and then the star's position angle at the target, from north through
east, to one decimal place. That's `-` if the target is a pole, or the distance prints as 0 or 180.

`show` and `list` end a marked star's line with `unsteady`, and `load` reads that back. A mark stays
through `correct`, and goes with `remove`. `search` and `triangles` take no notice of marks.

`load --replace` takes in a revised list as one change. Each star that it names gets its line's position
and magnitude, and the others stay as they are. A marked star keeps its mark, even if its line doesn't
say `unsteady`. A number that's in the file twice is refused, even if the two lines are the same.

What `load` reads has to be empty or end with LF or CR LF, whatever its last line holds. Otherwise it
may have been cut short, and nothing is added. A cut that falls just after a line ending, or before the
first byte, can't be noticed.

The exit code is 0 for success, 1 if the request is refused, 2 for a bad command line or a file that
can't be used, and 3 if the catalog is damaged. 4 means that the disk failed during a commit, so the
change is there completely or not at all: look before you repeat it. If it's there, a power cut may
still undo it until another change has succeeded. 101 means that output couldn't be written, or a bug.

Operators have to share one machine. NOTES.md says what access separate accounts need.

## Backups
**A plain copy, such as `cp -r sky backup`, is unsafe while anyone is working.** It can catch a change
halfway, and then it's damaged even though searches of it may work. Take a backup like this instead:

    mkdir backup &&
      (cd sky && flock -s . cp -R . "$OLDPWD/backup") &&
      sync backup/* backup . && skycat check backup

`flock`, from util-linux, waits for a change that's under way, and holds off others until the copy is
made. So the copy is sound, and has every change that was saved before it began. Searches go on
meanwhile, unless a change is waiting. The `cd` keeps the lock and the copy on one folder, even if `sky`
is replaced. Use a new folder each time, and keep it only if `check` says `sound`.

To restore it, put the whole folder in the catalog's place, with `mv sky old && mv backup sky`. Both have
to be on one disk, so copy the backup there first if it isn't. A command that was running or waiting
either finishes in `old`, or exits with 2 and changes nothing. **Never copy a backup's files over a
catalog's own,** which nothing can notice.

## How it works
- **Triangles** (sky, triangle, region). The sky starts as an octahedron's eight faces, and a triangle
  splits into four at the midpoints of its sides. Positions become integer points, so every test of a
  side is exact. After 20 splits, under an arcsecond, a triangle's pages split by star number instead.
- **Pages** (page, pager, tree, catalog). Each triangle with stars has a 4 KB page. A leaf that
  overflows becomes a branch where it is, and a branch that's down to half a page of stars becomes a
  leaf again. A branch has each quarter's count and brightest star. A second tree finds stars by number.
- **Search** (search, shortlist). It visits triangles in order of their brightest stars, and skips
  those that are outside the circle or too faint to matter.
- **Guide stars** (guide, criteria, crowding). A guide is the same search with more criteria. Before a
  leaf's stars go on the shortlist, one more walk from the top looks for all of their neighbors. It
  takes the quarter on their side first and the rest in order of number, and tries each one's brightest
  star before it reads its page.
- **Marks** (star). A mark is saved as part of its star, in both trees. A catalog from before marks opens
  with none, and its pages take the new layout as they're next written. After any change to its
  stars, the older `skycat` reports it as damaged.
- **The redo log** (page_file). A change saves its new pages in `DIR/redo`, then writes them into
  `DIR/pages`, and then removes the log. After a crash, readers use the log and the next writer redoes
  it, so never delete it or copy a catalog without it.
- **Turns** (queue, page_file). Commands wait in the order that they came, each holding a lock on one byte
  of `DIR/pages` as its place. A read waits for the changes ahead of it, and a change for everything
  ahead of it. Then it takes the folder's lock, which readers share.
- **The folder** (home). A command opens DIR once, and reaches every file through what it opened. When
  its turn comes, and again before it commits, it checks that DIR is still that catalog.
- **Stamps** (page_file, pager). Each page has the number of the change that wrote it, and so does the
  link to it, so a page whose write was lost is noticed. The header is checked against a page that any
  later change would have written. A catalog from before stamps still opens, and its pages get them as
  they're next written. The older `skycat` can't read it after that.

| Measured with | Load | Memory for the load | Disk | A search of half a degree | A guide from 0.1 to 0.5, with `--clear 0.01` |
|-|-|-|-|-|-|
| 1 million stars | 6 s | 210 MB | 175 MB | 7 pages, under 10 ms | 13 pages, under 10 ms |
| 10 million stars | 70 s | 2.2 GB | 2.1 GB | 23 pages, under 10 ms | 77 pages, under 10 ms |

In the middle of a cluster of a million stars, a ring from 0 to 0.3 took 0.4 s with `--clear 0.1`. Beside a
second cluster, with 400,000 stars in the two, a ring from 0 to 0.2 took 0.1 s with `--clear 0.5`.

Moving every star with `load --replace` took 0.1 s for 20,000 stars, 11 s for a million and 3 minutes for
ten million, in about as much memory as the load. A million lines that changed nothing took 14 s.

## What's proved
A catalog is *sound* if:
- each star is in exactly one leaf of the triangles, under the face and the quarters chosen for it
- no two stars have the same number, and the index has just the same stars as the triangles
- each branch has the right count and the right brightest star for each of its quarters
- each page is either free or in exactly one place in one tree, and no leaf has more than 144 stars

**Changes** (catalog, tree, pager; "sound" is defined in page_slots, layout and forest)
- A new catalog's header, with no other pages, is sound. Each add, correction, removal or change of a
  mark that succeeds leaves a sound catalog sound, whatever it splits, rejoins, frees or uses again.
- It adds, replaces or removes just the star that was named, and no other is lost, repeated or altered.
  Adding a number that's taken never succeeds, and nor does correcting or removing one that isn't there.
  None of them is refused for any other reason.
- A load or a removal of several stars that succeeds adds or removes just those. If it's refused for a
  number, the reason is true: the number was in the catalog already, or wasn't, or is given twice.
  That it names the first such number is only tested.
- After a `load --replace` succeeds, each of its stars is in the catalog once, with its line's position
  and magnitude, so no search finds it at a place that it has left. It keeps any mark, and gains one
  only if its line says so. The other stars are as they were.
- `load --replace` always refuses a repeated number, at the first line that repeats one and before
  anything has changed. It refuses no other number.
- A `mark` or an `unmark` that succeeds sets the marks of just the named stars, and changes nothing else
  about any star. If it's refused for a number, the reason is true in the same way. Applying a
  correction to a star keeps its number and its mark.
- A change succeeds only if it has committed, and a commit saves the header and just the changed pages
  in the catalog's log. A header, a leaf or a branch that's turned into bytes reads back the same.

**Answers** (search, guide, crowding, catalog, star, triangle)
- A search of a sound catalog gives exactly what a full scan would. Each star in the answer is in the
  catalog and the circle, and is there once. They're in order, there are no more than were asked for,
  and a star in the circle is left out only if the answer is full of stars that come before it.
- A guide in a sound catalog gives exactly what a full scan by the four rules would, in the same sense.
  So it never offers a marked or crowded star, wherever the neighbor is filed, and unusable stars never
  use up its places.
- Both put their answers in order of magnitude, and then of number, with the lower first.
- A search skips a triangle only if it can't improve the answer. Even in a catalog that isn't sound, it
  doesn't miss a star that could, so long as each triangle on the way down to that star covers it, and
  remembers a star that's at least as bright.
- In a sound catalog, looking up a number gives its star if there is one, and a list has each star
  once, in order of number.
- Every point is covered by the face that's chosen for it, and by the quarter that's chosen at each
  split, even on an edge or at a pole. Quarters stay inside their triangle, and no point is strictly
  inside a face or a quarter other than the chosen one.

**Files** (home, queue, page_file, pager, star, main)

For the log and the lock, what's proved is the order of the steps. That those steps keep a change whole
through a crash, and keep operators apart, is only tested.
- Reading a file of stars succeeds only if it's empty or its last byte is LF, so long as it doesn't
  change meanwhile.
- A leaf, a branch or a free page from the disk is used only if it has the stamp that its link has. A
  change's stamp is one more than that of the header it read.
- A commit succeeds only once its log is saved. Neither a commit nor a redo writes to `DIR/pages` until
  the log is safely on the disk. The log is removed only after each page that it names has been written
  and synced. That the right bytes are written there is only tested.
- A commit saves its log in the folder that the command opened, and only after a check that the catalog
  hasn't moved. That the check notices a move is only tested.
- A reader takes the folder's lock before it looks at the log, and a writer takes that same lock for
  itself alone. Every commit comes after a writer's lock. That the lock is held until the work is done
  is only tested.
- Whatever the files hold, nothing reads past the end of a list, and no sum overflows, in home, queue,
  page_file, pager, tree, catalog, search, guide, criteria, crowding, outline or audit. That leaves out
  simple tallies, such as the count of pages read.

### Where the proofs stop
- **At the disk.** The proofs of changes and answers suppose that the catalog was sound when it was
  opened, and that a page which passes its checks holds what was last committed there.
- **At commands that finish.** They don't rule out every panic, or a false report of damage in a sound
  catalog.
- **At points.** They take as given the turning of degrees into points and circles, including both
  rims of a ring, and the test of whether a point is in a circle.
- **At the command line.** They begin with stars that have already been read, and end before anything is
  printed. So they don't cover turning arguments or a file's lines into stars, counting those lines,
  printing stars, distances or messages, or that a command asks for just what its arguments name.

## What's only tested
- That pages and the log read back as they were committed, and that a full page fits in 4 KB.
- That a page, a header or a log that's damaged or out of date is reported. Each earlier version of
  each page is put back in turn, and then searched, listed, changed and audited. Each change's log is
  tried with each version of the pages.
- That a tree that's too deep, or a count at its limit, is reported as damage.
- That a change is all or nothing through a kill, a power cut or a failing disk at each file operation,
  that a refused one saves nothing, and that commands which overlap act as if they took turns.
- That a command keeps to one catalog, or fails and changes nothing, when its folder is moved, deleted,
  replaced or relinked before each of its file operations.
- That the backup above is sound and up to date. A script runs those very lines while stars are added.
- That marks follow their stars through whole commands, that a new star has none, that marking splits
  and rejoins nothing, and that a refused `mark` or `unmark` names the first number that's at fault.
- That older catalogs open with nothing marked, and that each star in a full page of one can be marked.
- Position angles, which are compared with spherical trigonometry, and how many pages a guide reads, in
  scattered sky and in clusters.
- That a refused load or removal leaves the pages as they were, and names the first number that can't be
  added or removed. Generated requests are compared with a plain list.
- That `load --replace` leaves the pages as they were for a faulty line, and that a line which corrects
  nothing splits and rejoins nothing. Generated lists are compared with a plain list, as are the messages.
- That a command waits for each earlier one, unless both only read, and for no later one. That's tried
  with generated lines of eight, and with commands that are killed or that stall in line.
- That fair requests succeed, that a page splits when it's over the catalog's capacity and rejoins at
  half, and that every free page can be used again. Generated changes are compared with a plain list,
  and audited as `check` does.
- Turning degrees into points and circles. It's compared with spherical trigonometry, and tried on the
  rim and one last decimal place beyond it.
- The whole program's answers, on a million stars against a separate scan in Python.
- Reading and printing stars and their marks, with generated files cut at every byte, and the commands `triangles` and
  `check`.

## What's checked at run time
Each time that a page is read from disk, its checksum and its stamp are checked, and a node's count and
brightest star are compared with what its branch remembers. The header is checked each time that a
catalog is opened, and each page's size before it goes in the log.

Stamps can't reveal everything. If the header and the top of the index both go back to the same earlier
change, as when a disk loses a whole commit, a command may answer as of that change. A page from another
copy of the catalog may pass if it has the same stamp, count and brightest star, and so may a log that
has the header's stamp or the next.
