# Paged Sky Catalog

`skycat` keeps a catalog of stars in a folder, and finds guide stars in it. A *guide star* is a steady
point of light near a telescope's target. The telescope watches it during an exposure, and corrects its
aim whenever the star drifts. A good one is bright, doesn't vary, and has no close neighbor to confuse
it with. Several operators can use one catalog at once, so long as they're all on the same machine.

## Getting started
Build the program with `stet build -o tmp/skycat`, and put that on your PATH. Then make a catalog called
`sky`, and fill it with a million made-up stars:

    $ skycat create sky
    $ skycat invent 1000000 > stars.txt && skycat load sky stars.txt
    $ skycat show sky 463994
    463994 83.8066599 -5.0703735 14.890

A star is a line with its number, right ascension, declination and magnitude. The two angles are its
place on the sky, like longitude and latitude, in degrees with up to 7 decimal places. A magnitude has up
to 3, and a lower one is brighter.

**Save a list to a file, and see that this succeeded, before you load it,** as the `&&` does above. If
the sender of a pipe dies, `load` can take in part of the list, or none of it, and still succeed. It
refuses an input whose last line doesn't end with LF or CR LF, but it can't notice a cut between lines.

Now ask for two guide stars from 0.1 to 0.5 degrees away from a target at 83.82, -5.39, with no troubling
neighbor within 0.01 degrees. If one turns out to be unsteady, mark it, and it won't be offered again:

    $ skycat guide sky 83.82 -5.39 0.1 0.5 --clear 0.01 -n 2
    463994 83.8066599 -5.0703735 14.890 0.3199025 357.6
    597030 83.9461858 -5.2750923 15.950 0.1702619 47.6
    $ skycat mark sky 463994
    $ skycat guide sky 83.82 -5.39 0.1 0.5 --clear 0.01 -n 2
    597030 83.9461858 -5.2750923 15.950 0.1702619 47.6
    474957 83.5948589 -5.1335673 16.273 0.3406169 318.8

The last two columns are the star's distance from the target, and its direction from north through east.
The direction is `-` if the target is a pole, or the distance prints as 0 or 180.

## Commands
| Command | What it does |
|-|-|
| `create DIR [--capacity N]` | Makes an empty catalog, with up to N stars in a page (144 at most, and by default) |
| `add DIR NUMBER RA DEC MAGNITUDE` | Adds a star |
| `load DIR FILE [--replace]` | Adds all of a file's stars, or none. `-` is standard input |
| `correct DIR NUMBER [--ra N] [--dec N] [--magnitude N]` | Changes a star |
| `remove DIR NUMBER...` | Removes all of these stars, or none |
| `mark DIR NUMBER...`, `unmark DIR NUMBER...` | Marks or unmarks all of these stars as unsteady, or none |
| `search DIR RA DEC RADIUS [-n N] [--explain]` | Prints the brightest N stars in a circle (5 by default), with their distances. `--explain` counts the pages read and skipped |
| `guide DIR RA DEC INNER OUTER [-n N] [--bright-limit M] [--faint-limit M] [--clear ANGLE] [--margin M] [--explain]` | Prints the brightest N usable guide stars in a ring (5 by default). `--explain` includes the pages read for neighbors |
| `show DIR NUMBER`, `list DIR` | Prints one star, or all of them |
| `triangles DIR` | Prints each triangle that the sky is divided into, with its kind, count of stars and brightest star |
| `check DIR` | Reads every page, and looks for damage |
| `invent COUNT [--seed N]` | Prints made-up stars |

A star is usable as a guide if it meets these four rules:
1. It's from INNER to OUTER degrees from the target, rims included.
2. Its magnitude is at least the bright limit and at most the faint limit, where they're given.
3. It isn't marked.
4. With `--clear`, no other star within ANGLE of it (0 to 1 degree, rim included) has a magnitude less
   than its own plus the margin, which is 2 by default and can't be negative. Any star can crowd it,
   even one that's marked, outside the ring or beyond the limits.

`show` and `list` end a marked star's line with `unsteady`, and `load` reads that back. A mark stays
through `correct`, and goes with `remove`. `search` and `triangles` take no notice of marks.

`load` refuses a number that's taken, unless you give `--replace`. Then that star gets its line's position
and magnitude, and a mark if the line has one. It never loses a mark, so loading an earlier list doesn't
undo a mistaken `mark`, and doesn't tell you so. A number that's in the file twice is always refused.

| Exit code | What it means |
|-|-|
| 0 | The command succeeded. |
| 1 | The request was refused. |
| 2 | The command line is wrong, or a file can't be used. |
| 3 | The catalog is damaged. |
| 4 | The disk failed while saving. The change is there completely or not at all, so look before you repeat it. If it's there, a power cut may still undo it until another change has succeeded. |
| 101 | The output couldn't be written, or there's a bug. |

NOTES.md has the finer rules and limits, including what operators with separate accounts need.

## Backups
**A plain copy, such as `cp -r sky backup`, is unsafe while anyone is working.** It can catch a change
halfway, and then it's damaged even though searches of it may work. Take a backup like this instead:

    mkdir backup &&
      (cd sky && flock -s . cp -R . "$OLDPWD/backup") &&
      sync backup/* backup . && skycat check backup

`flock`, from util-linux, waits for a change that's under way, and holds off others until the copy is
made. So the copy is sound, and has every change that was saved before it began. Searches go on
meanwhile, unless a change is waiting. The `cd` keeps the lock and the copy on one folder, even if `sky`
is replaced. Use a new folder each time, and keep it only if `check` says `sound`.

To restore it, put the whole folder in the catalog's place, with `mv sky old && mv backup sky`. Both have
to be on one disk, so copy the backup there first if it isn't. A command that was running or waiting
either finishes in `old`, or exits with 2 and changes nothing. **Never copy a backup's files over a
catalog's own,** which nothing can notice. Never delete `DIR/redo` either, since it holds a saved change.

## Catalogs from earlier releases
The first release saved pages without stamps (see below), and the releases before `mark` and `guide` saved
stars without marks. Catalogs from both still open, with nothing marked. But once this release has changed
a catalog's stars, both of those report it as damaged.

## What's proved, and what's only tested
What's *proved* holds for every input, and what's *tested* has been tried on many. The proofs suppose
that the catalog was sound when it was opened, and that a page which passes its checks holds what was
last saved there. *Sound* means that each star is filed once in its own triangle and once in the index,
no two share a number, each branch has its quarters' right counts and brightest stars, and each page is
either free or used once, for at most 144 stars.

The proofs are about commands that finish, so they don't rule out every panic or false report of damage.
Reading arguments and lines into requests, and printing answers and messages, are only tested.

### The answers are right
It's proved that `search` gives exactly what a full scan would, and that `guide` does by the four rules.
Both put the lower magnitude first, and then the lower number. Every point is covered by the triangle
that's chosen for it, even on an edge or at a pole, and a triangle is skipped only if it can't improve
the answer. Even in an unsound catalog, `search` misses no star so long as each triangle on the way down
covers it, and remembers one that's as bright. `show` finds a star if it's there, and `list` has each star
once, in order of number.

The proofs take as given the turning of degrees into points and circles, and whether a point is in a
circle. Tests compare those, and distances and directions, with spherical trigonometry. They also compare
answers on a million stars with a separate scan in Python, and limit how many pages are read.

### A change does just what I asked
It's proved that a new catalog's header is sound, and that each change that succeeds keeps a catalog
sound. It adds, corrects, removes or marks just the stars that it names, and no other is lost, repeated
or altered. A revised list gives each of its stars just its line's position and magnitude, and neither
that nor a correction loses a mark. A number is refused only if it's taken, missing or given twice, and
`load`, `remove`, `mark` and `unmark` give a true reason. `load --replace` refuses the first repeated
number and no other. A file is accepted only if it's empty or ends with LF, unless it changes meanwhile.

Tests compare generated changes with a plain list. Only they show that fair requests succeed, that a
refusal leaves the files as they were, and that the other commands name the first number at fault. They
also show that pages split when they overflow, rejoin at half and are used again, and that nothing splits
or rejoins for a mark, or for a revised line that corrects nothing.

### A saved change survives a crash
The order of the steps is proved. A change succeeds only once its header and changed pages are saved in
the log. No page is overwritten until the log is safely on the disk, and the log is removed only after
each page has been written and synced. A header, a leaf or a branch reads back the same from its bytes.

It's only tested that the right bytes reach the file, and that these steps keep a change whole. The tests
simulate a kill, a power cut and a failing disk at each file operation, and kill the real program too.
Nobody has tried a real power cut.

### Other operators and restores don't spoil my work
It's proved that a command takes the folder's lock before it reads the log, and that every change first
takes that lock for itself alone. A change is saved in the folder that the command opened, and only after
a check that the catalog hasn't moved.

It's only tested that the lock is held to the end, that overlapping commands act as if they took turns,
and that they're served in order even when one stalls or is killed. Tests also move, delete or replace
the folder before each file operation, and run the backup lines above while stars are being added.
Nobody has tried separate accounts.

### I'm told about damage
Each page is checked as it's read, against its checksum and what its branch remembers. It also has a
*stamp*, which is the number of the change that wrote it. It's proved that a leaf, a branch or a free page
from the disk is used only if it has the expected stamp, and that a change's stamp is one more than that
of the header it read. Whatever the files hold, the modules marked `must only panic explicitly` never read
past the end of a list or overflow a sum, apart from simple tallies such as the count of pages read.

It's only tested that damaged or out-of-date pages, headers and logs are reported, that `check` finds
faults, and that catalogs from earlier releases open.

Stamps can't reveal everything. If the header and the top of the index both go back to an earlier change,
as when an old `pages` file is put back, a command may answer as of that change. A page from another copy
of the catalog may pass if it has the same stamp, count and brightest star, and so may a log with the
header's stamp or the next. Either way, `guide` could offer a star that has since been marked.

## Speed
| Measured with | Load | Memory for the load | Disk | A search of half a degree | A guide from 0.1 to 0.5, with `--clear 0.01` | Moving every star with `--replace` |
|-|-|-|-|-|-|-|
| 1 million stars | 6 s | 210 MB | 175 MB | 7 pages, under 10 ms | 13 pages, under 10 ms | 11 s |
| 10 million stars | 70 s | 2.2 GB | 2.1 GB | 23 pages, under 10 ms | 77 pages, under 10 ms | 3 minutes |

A guide with `--clear` took 0.4 s in the middle of a cluster of a million stars. Guides over the whole of
a sky of ten million took up to 47 s.

## For programmers
The names in parentheses are modules in src/.
- **Triangles** (sky, triangle, region) start as an octahedron's eight faces, and split into four. After
  20 splits, a triangle's pages split by star number instead. Points are integers, so each test is exact.
- **Pages** (page, pager, tree) are 4 KB. A leaf that overflows becomes a branch where it is. A second
  tree, the index, finds stars by number, and each change (catalog, star_edit) is made in both.
- **A search** (search, guide) visits triangles in order of their brightest stars. To find a leaf's
  neighbors (crowding), it walks down again, taking the quarter on that leaf's side first and the rest in
  order of number.
- **A change** (page_file) is saved in `DIR/redo`, and then written into `DIR/pages`. After a crash,
  readers use the log, and the next writer redoes it.
- **A command** opens its folder once (home), waits for its turn (queue) and takes the folder's lock.
- **The proofs** define "sound" in page_slots, layout and forest, and a right answer in full_scan.

A module's own tests are beside it, and src/main.tests has the everyday commands. src/tests/ has a file
for each larger subject, such as loads, crashes or operators who overlap. The scripts in test/ run the
built program. `stet prove --thorough` and `stet test --thorough --scripts` check everything.
