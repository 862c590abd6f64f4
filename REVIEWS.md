# Reviews

## 2027-01-07, of 1eed87b
Two bugs, both where commands overlap. I found no wrong answer from a command that runs alone.

**What I tried**, all with the built program:
- 27,000 random rounds of changes and 108,000 searches and guides, against a separate scan in Python.
  They used poles, edges, rims, opposite points, ties, huge numbers and capacities from 1 to 144.
- A million stars, spread out and in one cluster, and 200,000 at one position. Nothing took over 7 s.
  I didn't try ten million.
- Odd numbers and paths, links, pipes, closed and full outputs, and `list sky | load sky - --replace`.
- Kills and disk errors during a commit, files cut short, 16 writers at once, a wait of 70 s for the
  lock, and a folder or a link that's replaced while in use. I didn't try power cuts or separate accounts.

### Bug 1. A change that's running during a restore gets into the restored catalog, and wipes out a saved change
An operator starts the wrong revision, and another restores the backup as a whole folder, as README.md
says to. The `until` line just times the `add` to fall while the load is committing.

    skycat create sky; skycat invent 1000000 | skycat load sky -; cp -r sky backup
    skycat list sky | awk '{print $1, $2, $3, 5}' > wrong
    skycat load sky wrong --replace & sleep 1
    mv sky old; mv backup sky
    skycat mark sky 7
    until [ -e sky/redo ]; do :; done
    skycat add sky 2000001 1 1 1; wait
    skycat show sky 7

**Right:** star 7 is `unsteady`. The `mark` succeeded on the restored catalog, and nobody took it off
(NOTES.md, rules 5, 6 and 11). The load may fail, or change only the folder that it began in.

**Seen,** 3 times of 3: `7 16.4952607 -60.7447547 5.000`. The mark is gone for good, and all million of
the restored stars have the wrong file's magnitude. Every command exits with 0 and prints no warning,
and `check` says `sound`. `rm -r sky` and a copy, in place of the two `mv`s, loses the mark too.
- Without the `add`, `show` gives that wrong line while the load commits, and then the right one again.
- If the load is killed as it commits, and the new `sky` is another catalog, that one is spoiled. With
  as many changes behind it, its 3 stars became the old million. With fewer, `check` and `add` said
  `the redo log is damaged`.

Rule 7 excuses not noticing another catalog's log. But nobody copied a log here: `skycat` put it there.

### Bug 2. With two changes in line, a later read goes ahead of the waiting one

    skycat create sky; skycat invent 1000000 > stars; skycat load sky stars
    skycat load sky stars --replace & sleep 1    # It has to last over 3 s.
    skycat show sky 1 > /dev/null & sleep 1
    skycat mark sky 7 & sleep 1
    skycat guide sky 16.4952607 -60.7447547 0 0

**Right:** `guide` prints nothing, since it began a second after the `mark`. NOTES.md says that reads
which begin while a change waits "wait for that change", and the owner settled that "a waiting change
goes before later searches".

**Seen,** 6 times of 6: it offers `7 16.4952607 -60.7447547 17.243 0.0000000 -`, and the mark is made
afterward. Without the `show`, it's right. A `check` in the place of the `guide`, once suspended, held up
the earlier `mark` until I resumed it 15 s later. Nothing is lost.

### Known gaps that could hurt, for the owner to decide
- **A pipe whose sender dies loads part of a list, and succeeds.** README.md says that a cut just after a
  line ending can't be noticed. But that's where `skycat`'s own output was cut, 9 times of 9. Stopping the
  `list` in `skycat list big | skycat load new -` loaded 226,534 of a million stars, with exit code 0. A
  `list` of a damaged catalog loads nothing, also with 0. Should README.md advise `set -o pipefail`, or
  should a list say where it ends?
- **Older or foreign pages can bring back a marked star.** After `mark`, I put back an earlier `pages`:
  `guide` offered the star, and `check` said `sound`. With one leaf from a copy that had as many changes,
  `guide` offered it at the copy's position, and only `check` noticed. Rule 7 allows both.
- **One suspended `check` stops the night's searches,** once any change is waiting. They wait with no
  limit, and the message after 10 s doesn't say which command has the lock.
- **`load --replace` never takes a mark off,** so loading an earlier `list` doesn't undo a mistaken
  `mark`, and doesn't say so. This is the open question in NOTES.md.
