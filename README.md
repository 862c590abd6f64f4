# Paged Sky Catalog

`skycat` keeps a catalog of stars in a folder, and finds the brightest few near a target, for use as
guide stars. Build it with `stet build -o tmp/skycat`, and put that on your PATH.

    $ skycat create sky
    $ skycat invent 1000000 | skycat load sky -
    $ skycat add sky 2000001 83.82 -5.39 9.5
    $ skycat correct sky 2000001 --magnitude 8.75
    $ skycat search sky 83.8 -5.4 0.5 -n 3
    2000001 83.8200000 -5.3900000 8.750 0.0222815
    463994 83.8066599 -5.0703735 14.890 0.3296932
    597030 83.9461858 -5.2750923 15.950 0.1918001

A star is a line with its number, right ascension, declination and magnitude. A search adds its
distance from the center. Angles are in degrees, with up to 7 decimal places, and magnitudes have up
to 3. A lower magnitude is brighter.

| Command | What it does |
|-|-|
| `create DIR [--capacity N]` | Makes an empty catalog, with up to N stars in a page (144 at most, and by default) |
| `add DIR NUMBER RA DEC MAGNITUDE` | Adds a star |
| `load DIR FILE` | Adds all of a file's stars, or none. `-` is standard input |
| `correct DIR NUMBER [--ra N] [--dec N] [--magnitude N]` | Changes a star |
| `remove DIR NUMBER...` | Removes all of these stars, or none |
| `search DIR RA DEC RADIUS [-n N] [--explain]` | Prints the brightest N stars in a circle (5 by default). `--explain` counts the pages read and skipped |
| `show DIR NUMBER`, `list DIR` | Prints one star, or all of them |
| `triangles DIR` | Prints each triangle's name, kind, count of stars and brightest star |
| `check DIR` | Reads every page, and looks for damage |
| `invent COUNT [--seed N]` | Prints made-up stars |

The exit code is 0 for success, 1 if the request is refused, 2 for a bad command line or a file that
can't be used, and 3 if the catalog is damaged. 4 means that the disk failed during a commit, so the
change is there completely or not at all: look before you repeat it.

## How it works
- **Triangles** (sky, triangle, region). The sky starts as an octahedron's eight faces, and a triangle
  splits into four at the midpoints of its sides. Positions become integer points, so every test of a
  side is exact. After 20 splits, under an arcsecond, a triangle's pages split by star number instead.
- **Pages** (page, pager, tree, catalog). Each triangle with stars has a 4 KB page. A leaf that
  overflows becomes a branch where it is, and a branch that's down to half a page of stars becomes a
  leaf again. A branch has each quarter's count and brightest star. A second tree finds stars by number.
- **Search** (search, shortlist). It visits triangles in order of their brightest stars, and skips
  those that are outside the circle or too faint to matter.
- **The redo log** (page_file). A change saves its new pages in `DIR/redo`, then writes them into
  `DIR/pages`, and then removes the log. After a crash, readers use the log and the next writer redoes
  it, so never delete it or copy a catalog without it. Writers take turns, and readers share a lock.

| Measured with | Load | Memory for the load | Disk | A search of half a degree |
|-|-|-|-|-|
| 1 million stars | 3 s | 200 MB | 175 MB | 7 pages, under 10 ms |
| 10 million stars | 53 s | 1.9 GB | 2.1 GB | 23 pages, under 10 ms |

## What's proved
- Every point is covered by the face that's chosen for it, and by the quarter that's chosen at each
  split, even on an edge or at a pole. Quarters stay inside their triangle, and no point is strictly
  inside a face or a quarter other than the chosen one.
- A search skips a triangle only if it can't improve the answer, given that its stars lie within it and
  that none outshines the one that its branch remembers.
- A search that succeeds gives only stars in the circle, brightest first with ties by number, and no
  more than were asked for. It leaves out a properly filed star in the circle only if the answer is
  full and that star outshines none of it. "Properly filed" means that each triangle on the way down
  to it covers it, and remembers a star that's at least as bright.
- A header or a node decodes to what was encoded.
- A commit succeeds only once its log is saved. A commit or a redo writes in place only after saving
  that same change as the log, and removes the log only after a sync that follows all of its writes.

## What's only tested
- That adding, correcting, removing, splitting and rejoining keep each star properly filed, once, and
  under a number of its own. Generated changes are compared with a plain list, and audited as `check` does.
- That whole answers equal a full scan's, with no star repeated: on edges, at the poles, with ties, and
  on a million stars against a separate scan in Python.
- Turning degrees into points and circles, which the proofs take as given. It's compared with spherical
  trigonometry, and tried on the rim and one last decimal place beyond it.
- The comparison of two stars by magnitude and then number, which the proofs also take as given.
- That the log's bytes read back, that a change is all or nothing through a kill, a power cut or a
  failing disk at each file operation, and that commands which overlap act as if they took turns.
- Reading and printing stars, and that a full page fits in 4 KB.

Each time that a page is read from disk, its checksum is checked, and a node's count and brightest star
are compared with what its branch remembers.
