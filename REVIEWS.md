# Reviews
Bugs 1 to 4 below have been mended, and README.md has a safe backup. The owner has settled that the other
gaps stay as limits.

## 2027-01-07, of 1eed87b
Two bugs, both where commands overlap. I found no wrong answer from a command that runs alone.

**What I tried**, all with the built program:
- 27,000 random rounds of changes and 108,000 searches and guides, against a separate scan in Python.
  They used poles, edges, rims, opposite points, ties, huge numbers and capacities from 1 to 144.
- A million stars, spread out and in one cluster, and 200,000 at one position. Nothing took over 7 s.
  I didn't try ten million.
- Odd numbers and paths, links, pipes, closed and full outputs, and `list sky | load sky - --replace`.
- Kills and disk errors during a commit, files cut short, 16 writers at once, a wait of 70 s for the
  lock, and a folder or a link that's replaced while in use. I didn't try power cuts or separate accounts.

### Bug 1. A change that's running during a restore gets into the restored catalog, and wipes out a saved change
An operator starts the wrong revision, and another restores the backup as a whole folder, as README.md
says to. The `until` line just times the `add` to fall while the load is committing.

    skycat create sky; skycat invent 1000000 | skycat load sky -; cp -r sky backup
    skycat list sky | awk '{print $1, $2, $3, 5}' > wrong
    skycat load sky wrong --replace & sleep 1
    mv sky old; mv backup sky
    skycat mark sky 7
    until [ -e sky/redo ]; do :; done
    skycat add sky 2000001 1 1 1; wait
    skycat show sky 7

**Right:** star 7 is `unsteady`. The `mark` succeeded on the restored catalog, and nobody took it off
(NOTES.md, rules 5, 6 and 11). The load may fail, or change only the folder that it began in.

**Seen,** 3 times of 3: `7 16.4952607 -60.7447547 5.000`. The mark is gone for good, and all million of
the restored stars have the wrong file's magnitude. Every command exits with 0 and prints no warning,
and `check` says `sound`. `rm -r sky` and a copy, in place of the two `mv`s, loses the mark too.
- Without the `add`, `show` gives that wrong line while the load commits, and then the right one again.
- If the load is killed as it commits, and the new `sky` is another catalog, that one is spoiled. With
  as many changes behind it, its 3 stars became the old million. With fewer, `check` and `add` said
  `the redo log is damaged`.

Rule 7 excuses not noticing another catalog's log. But nobody copied a log here: `skycat` put it there.

### Bug 2. With two changes in line, a later read goes ahead of the waiting one

    skycat create sky; skycat invent 1000000 > stars; skycat load sky stars
    skycat load sky stars --replace & sleep 1    # It has to last over 3 s.
    skycat show sky 1 > /dev/null & sleep 1
    skycat mark sky 7 & sleep 1
    skycat guide sky 16.4952607 -60.7447547 0 0

**Right:** `guide` prints nothing, since it began a second after the `mark`. NOTES.md says that reads
which begin while a change waits "wait for that change", and the owner settled that "a waiting change
goes before later searches".

**Seen,** 6 times of 6: it offers `7 16.4952607 -60.7447547 17.243 0.0000000 -`, and the mark is made
afterward. Without the `show`, it's right. A `check` in the place of the `guide`, once suspended, held up
the earlier `mark` until I resumed it 15 s later. Nothing is lost.

### Known gaps that could hurt, for the owner to decide
- **A pipe whose sender dies loads part of a list, and succeeds.** README.md says that a cut just after a
  line ending can't be noticed. But that's where `skycat`'s own output was cut, 9 times of 9. Stopping the
  `list` in `skycat list big | skycat load new -` loaded 226,534 of a million stars, with exit code 0. A
  `list` of a damaged catalog loads nothing, also with 0. Should README.md advise `set -o pipefail`, or
  should a list say where it ends?
- **Older or foreign pages can bring back a marked star.** After `mark`, I put back an earlier `pages`:
  `guide` offered the star, and `check` said `sound`. With one leaf from a copy that had as many changes,
  `guide` offered it at the copy's position, and only `check` noticed. Rule 7 allows both.
- **One suspended `check` stops the night's searches,** once any change is waiting. They wait with no
  limit, and the message after 10 s doesn't say which command has the lock.
- **`load --replace` never takes a mark off,** so loading an earlier `list` doesn't undo a mistaken
  `mark`, and doesn't say so. This is the open question in NOTES.md.

## 2027-01-07, second review, of ce832bc
Two more bugs: a `guide` that takes minutes, and a path that's refused. I found no wrong answer or lost
change. The code is as it was, so bugs 1 and 2 are still open, and I didn't try them again.

**What I tried**, all with the built program, and where the first review didn't look:
- Ten million stars: a load killed as it commits, reads through its 415 MB log, the redo, listing and
  removing. Guides over the whole sky took up to 47 s, and other reads up to 12 s.
- 2,880 imitated power cuts, each leaving the log beside a mix of old, new, zeroed and garbled sectors,
  and then a redo that's killed in turn. Every one recovered. `check` noticed all of 1,080 flipped bits.
- 120 catalogs begun by the programs from before stamps (c0a74a3) or marks (955b7a8), and carried on by
  this one, with full pages, the longest numbers and 633 kills that left logs of each version.
- Ctrl-C, TERM and HUP at each stage of a load, a limit on file size, and searches among up to 8
  operators who never stop changing stars. No search waited over 2 s.
- Named pipes, a 300 MB line, exponents, odd spellings of DIR, copies of a catalog in use, and `--clear`
  in and between clusters. I didn't try a real power cut, or separate accounts, which I can't use here.

### Bug 3. `guide --clear` takes minutes in a cluster that has another just beyond the clear angle
These are two clusters, each about 0.03 degrees wide, and 0.55 degrees apart.

    skycat create sky
    skycat invent 400000 | awk '{ printf "%d %.7f %.7f %s\n", $1,
      $2 / 9000 + ($1 % 2 ? 201.7 : 201.49), $3 / 6000 + ($1 % 2 ? -47.5 : -46.97), $4 }' |
      skycat load sky -
    time skycat guide sky 201.49 -46.97 0 0.2 --clear 0.5 --explain

**Right:** `131984 201.5017768 -46.9798817 -4.932 0.0127365 140.9`, within seconds. With `--clear 0.4` or
`--clear 0.6` it gives that same answer in under 0.2 s. No star of the other cluster is in the ring, or
within 0.5 degrees of one that is.

**Seen:** the right answer after **345 s**, with `pages read: 12919697`. With 200,000 stars it took 81 s,
so twice the stars take four times as long.
- It holds up everyone else. During the smaller run I began a `mark`, and then a `search` of empty sky,
  which waited 97 s.
- Two round clusters of 100,000 at those places, among a million scattered stars, took 26 s, against 0.2 s.
- One big cluster is enough. With stars in a normal distribution of 0.08 degrees around 201.7 -47.5,
  `guide sky 201.7 -47.5 0 0.3 --clear 0.1` took about 9 s for a million, and 89 s for four million.
  `--clear 1` took 3 s on the four million.

### Bug 4. A folder's name that ends with `/.` is refused (minor)

    skycat create sky; skycat add sky 1 1 1 1
    skycat show sky/. 1

**Right:** `1 1.0000000 1.0000000 1.000`, since that's the same folder. `sky/./` works, and so does `.`
from inside it. A script gets such a name from `"$PWD/$dir"` when `dir` is `.`.

**Seen:** exit code 2, and `"(an invalid path, such as one with a name that's empty, . or .., or contains a
slash)": the path or the operation is invalid`. `search` and `mark` say the same. `create new/.` makes the
folder and then fails in that way, leaving it empty. Nothing is lost.

### More known gaps that could hurt, for the owner to decide
- **A backup that's copied while anyone makes a change can be useless, and look fine.** I began
  `cp -r sky backup` on a million stars, and made one `correct` meanwhile. In 6 runs of 6, `cp` succeeded
  and a `search` of the copy worked, but `list` and `check` said `page 0 is damaged`. Nothing repairs that.
  README.md says to let commands finish before restoring a backup, but not before taking one. With changes
  running, `flock -s sky cp -r sky backup` gave a sound copy 10 times of 10. Should README.md advise that?
- **The log takes its mode from the operator's umask, and not from the pages.** With a umask of 077, a killed
  `add` left a `redo` of mode 600 beside `pages` of mode 666. NOTES.md says that separate accounts have to
  be able to read each other's logs, so this would stop the others' commands. I saw only the modes.
