// The queue in which commands wait for a catalog, in the order that they came.
//
// A place in the queue is a lock on one byte of a file, beyond every byte that's locked already. A
// reader's lock is shared, and a writer's is exclusive. A command's turn comes when it can extend
// its lock back to byte 0. So a reader waits for just the writers ahead of it, and a writer for
// everyone ahead of it. Nothing is written, and a lock goes with its process, even if that's
// killed.
must only panic explicitly

import io
import system { Lock }

// Places start again from 0 whenever the queue is empty.
const places = 1 << 60
type Place = Int where 0 <= it < places

const patience = 10s

// The turn lasts until the file is closed.
pub fn wait_for_turn(file: io.File, mode: Lock) {
  // A turn needs every place up to this command's own, which was beyond all that were taken.
  claim if succeeds {
    any join(_, _) returned place {
      is_free_from(file, place) returned true and try_lock(file, 0, place, mode) returned true
    }
  }

  place = join(file, mode)
  start = Clock.monotonic()
  var has_told = false
  while not try_lock(file, 0, place, mode) {
    waited = Clock.monotonic() - start
    if waited >= patience and not has_told {
      Log.line("waiting for the lock on {file.name}: an earlier command hasn't finished")
      has_told = true
    }

    // `tasks.sleep` would make every command slower to start.
    if Timer.sleep(min(max(waited / 100, 1ms), 16ms)) != :woke { fail file.error(:canceled) }
  }
}

fn join(file: io.File, mode: Lock) -> Place {
  loop {
    place = end_of_queue(file)
    if try_lock(file, place, place, mode) { return place }  // Another may have got there first.
  }
}

// Others come and go during this search, but its answer is beyond everyone who stays throughout.
fn end_of_queue(file: io.File) -> Place {
  claim if succeeds { is_free_from(file, result) returned true }

  var low: Place = 0, high: Place = 0
  while not is_free_from(file, high) {
    // Only some other program's lock could reach this far.
    high = Place.of(2 * high + 1) else fail file.error(:busy)
  }

  while low < high {
    middle = (low + high) / 2
    if is_free_from(file, middle) { high = middle } else { low = middle + 1 }
  }

  high
}

// Nobody else has this place, or any behind it.
fn is_free_from(file: io.File, place: Place) -> Bool {
  match Disk.is_locked(file.handle, place, places - place) {
    :unlocked => true
    :locked => false
    :failed(reason) => fail file.error(reason)
  }
}

fn try_lock(file: io.File, first: Place, last: Place, mode: Lock) -> Bool {
  require first <= last

  match Disk.lock(file.handle, first, last - first + 1, mode) {
    :done => true
    :failed(:busy) => false
    :failed(reason) => fail file.error(reason)
  }
}
