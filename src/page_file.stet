// A folder with a file of fixed-size pages, which changes only through a redo log.
//
// A change saves the new contents of all its pages as the log, and that's the moment it commits.
// It then writes them in place, syncs them and removes the log. If it's interrupted, readers use
// the log's pages in place of the file's, and the next writer redoes the change before its own.
must only panic explicitly

import bytes { Bytes }
import crc
import io
import ./home { FolderProblem, Home, pages_name }
import ./queue

pub const page_size = 4096

// A page is a checksum, the size of its contents, the contents, zeros and a stamp.
const checksum_size = 4
const contents_start = checksum_size + 2
const stamp_start = page_size - 8
const max_contents_size = stamp_start - contents_start

// The limit is that of a position in a file.
pub type PageNumber = Int where 0 <= it < 1 << 50
pub type Contents = List<u8> where it.size <= max_contents_size

// The number of the change that wrote a page. A page whose last write was lost still has a good
// checksum, but its stamp gives it away. Whatever was saved before there were stamps has 0.
pub type Stamp = Size

pub data Page { stamp: Stamp, contents: List<u8> }

pub type Damage = log | page(PageNumber)

// What the log holds, after its checksum. `old_size` is the size of the file before the change.
data Change { old_size: Size, pages: Map<PageNumber, List<u8>>, stamp: Stamp = 0 }
Change is Bytes { is_saved = true }

// The log couldn't be saved for certain. The change is there completely or not at all.
pub data Unconfirmed { cause: io.Error }

// It holds its turn in the queue, and the folder's lock, until it's dropped. Readers share those,
// and a writer has them alone. The queue only sets the order. The lock is what a backup takes too.
pub type PageFile { home: Home, logged: Change?, _lock: io.Lock }

const log_name = "redo"

// Makes a file with one page.
pub fn create(path: Path, first_page: Contents) {
  folder = io.Folder.open_or_create(path)
  _lock = folder.lock()

  // A log without its pages would be applied to the new ones.
  if folder.exists(pages_name) or folder.exists(log_name) { fail FolderProblem.has_catalog }
  folder.save_new(pages_name, seal_page(0, 0, first_page))
}

pub fn PageFile.open_to_read(take home: Home) -> PageFile {
  // A reader takes the folder's lock before it looks at the log, keeps it, and writes nothing.
  claim before read_log(_) { io.Folder.lock(home.folder, _, _) returned _ }
  claim if succeeds {
    any io.Folder.lock(folder, _, _) returned held {
      identical(folder, result.home.folder) and identical(held, result._lock)
    }
  }

  claim never uses files except [files.read, io.Folder.lock, Disk.lock]

  queue.wait_for_turn(home.pages, :shared)
  lock = home.folder.lock(shared: true)
  log = read_log(home.folder)

  // This comes after the read. If the pages have gone, their log may have too, or it's another's.
  home.check_not_moved()
  logged = decode_log(log, home.pages)
  PageFile { home, logged, _lock: lock }
}

pub fn PageFile.open_to_edit(take home: Home) -> PageFile {
  // A writer takes the folder's lock for itself alone before it looks at the log, and keeps it.
  claim before read_log(_) { io.Folder.lock(home.folder, shared: false) returned _ }
  claim if succeeds {
    any io.Folder.lock(folder, _, shared) returned held {
      identical(folder, result.home.folder) and not shared and identical(held, result._lock)
    }
  }

  // What it redoes is the log that it read.
  claim before decode_log(log, _) {
    any read_log(_) returned found { identical(found, log) }
  }

  claim before write_in_place(_, written) {
    any decode_log(_, _) returned some(logged) { identical(logged, written) }
  }

  claim before io.File.write_at(_, _, _) {
    sync_log(home.folder) returned _ and io.File.sync never called
  }

  claim before io.File.resize(_, _) {
    sync_log(home.folder) returned _ and io.File.write_at never called
  }

  claim before io.Folder.remove(_, _, _) { io.File.sync returned _ }

  // A redo writes no file but the pages, so it needs no other room, and the log may be anyone's.
  claim never uses files except [
    files.read,
    io.Folder.lock,
    Disk.lock,
    io.Folder.sync,
    io.File.resize,
    io.File.write_at,
    io.File.sync,
    io.Folder.remove,
  ]

  queue.wait_for_turn(home.pages, :exclusive)
  lock = home.folder.lock()
  log = read_log(home.folder)
  home.check_not_moved()  // As for a reader, this comes after the read.
  if decode_log(log, home.pages) is some(change) {
    // Whoever saved the log may have been stopped before it was durable.
    sync_log(home.folder)

    // After a failed sync, the blocks that it would have added can only be saved by adding them
    // anew.
    home.pages.resize(change.old_size)
    write_in_place(home, change)
  }

  PageFile { home, logged: none, _lock: lock }
}

pub fn PageFile.has(self, number: PageNumber) -> Bool { number * page_size < @home.pages.size() }

pub fn PageFile.read(self, number: PageNumber) -> Page {
  if @logged is some(change) and change.pages.get(number) is some(contents) {
    return Page { stamp: change.stamp, contents }
  }

  read_in_place(@home.pages, number)
}

fn read_in_place(file: io.File, number: PageNumber) -> Page {
  page = file.read_exact(number * page_size, page_size) else fail Damage.page(number)
  if page.load_le32(0) != page_checksum(number, page) { fail Damage.page(number) }
  size = Int(page.load_le16(checksum_size))
  Page {
    stamp: Stamp.of(page.load_le64(stamp_start)) else fail Damage.page(number),
    contents: page.slice(contents_start, contents_start + size) else fail Damage.page(number),
  }
}

// Replaces or adds these pages, all or nothing. This closes the file, since a second change mustn't
// replace a log that's still needed.
pub fn PageFile.commit(take self, stamp: Stamp, take pages: Map<PageNumber, List<u8>>) {
  claim if succeeds { save_log returned _ }
  claim before save_log(home, logged) {
    identical(home, @home) and logged.stamp == stamp and identical(logged.pages, pages)
  }

  claim before write_in_place(_, written) {
    last save_log(_, logged) returned _ and identical(logged, written)
  }

  claim before io.File.write_at(_, _, _) { save_log returned _ and io.File.sync never called }
  claim before io.Folder.remove(_, _, _) { io.File.sync returned _ }

  change = Change { old_size: @home.pages.size(), pages, stamp }
  if not change.pages_fit() { panic("a page that's too long could never be redone") }
  save_log(@home, change)
  write_in_place(@home, change) catch e {
    Log.line("skycat: the change is saved, but only in the redo log so far: {e}")
  }
}

fn write_in_place(home: Home, change: Change) {
  // The log is removed only once each of its pages has been written.
  claim before io.Folder.remove(_, _, _) {
    every number, _ in change.pages { was_written(number) }
  }

  numbers = change.pages.keys().sorted()
  for at, number in numbers {
    invariant every done in numbers[..at] { was_written(done) }

    contents = change.pages.get(number) else panic("it's one of the keys")
    if contents.size > max_contents_size { panic("a log's pages fit") }
    home.pages.write_at(number * page_size, seal_page(number, change.stamp, contents))
  }

  home.pages.sync()

  // If a power cut brings the log back, redoing it does no harm.
  home.folder.remove(log_name, durable: false)
}

spec fn was_written(number: PageNumber) -> Bool {
  any io.File.write_at(_, at, page) returned _ {
    at == number * page_size and page.size == page_size
  }
}

// It covers the page's number too, to catch a page that's in the wrong place.
fn page_checksum(number: PageNumber, page: [u8]) -> u32 {
  require page.size == page_size

  crc.crc32c(crc.crc32c(0, u64(number).le_bytes()), page[checksum_size..])
}

fn seal_page(number: PageNumber, stamp: Stamp, contents: Contents) -> List<u8> {
  var page = List.filled(page_size, u8(0))
  page.store_le16(checksum_size, u16(contents.size))
  page[contents_start..contents_start + contents.size].copy_from(contents)
  page.store_le64(stamp_start, u64(stamp))
  page.store_le32(0, page_checksum(number, page))
  page
}

fn save_log(home: Home, change: Change) {
  claim if succeeds {
    any io.Folder.save(folder, name, saved, _, durable) returned _ {
      identical(folder, home.folder)
        and name == log_name
        and durable
        and bytes.spells(saved[checksum_size..], change)
    }
  }

  claim before io.Folder.save(_, _, _, _, _) { Home.check_not_moved(home) returned _ }

  var log = List.filled(checksum_size, u8(0))
  bytes.encode_to(change, edit log)
  log.store_le32(0, crc.crc32c(0, log[checksum_size..]))
  home.check_not_moved()
  home.folder.save(log_name, log) catch cause { fail Unconfirmed { cause } }
}

fn sync_log(folder: io.Folder) {
  claim if succeeds {
    io.Folder.sync(folder, log_name) returned _ and io.Folder.sync(folder, "") returned _
  }

  folder.sync(log_name)
  folder.sync()
}

fn read_log(folder: io.Folder) -> List<u8>? {
  folder.read(log_name) catch io.Error { reason: :missing, .. } { none }
}

// The log gets its name only once it's whole, so a bad one is damage, and never a torn write.
fn decode_log(take found: List<u8>?, file: io.File) -> Change? {
  log = try found
  checksum = log.le32(0) else fail Damage.log
  if checksum != crc.crc32c(0, log[checksum_size..]) { fail Damage.log }
  change = bytes.try_decode<Change>(log[checksum_size..]) else fail Damage.log
  if not (change.pages_fit() and change.belongs_with(file)) { fail Damage.log }
  change
}

fn Change.pages_fit(self) -> Bool {
  @pages.all((_, contents) => contents.size <= max_contents_size)
}

// Whether the file may be as this change found it or left it, or partway between. Redoing it over
// any other file would undo later changes, or ruin a copy that an operator has put back.
fn Change.belongs_with(self, file: io.File) -> Bool {
  last_page = @pages.keys().max() else return false
  if file.size() > max(@old_size, (last_page + 1) * page_size) { return false }
  if stamp_in_place(file, 0) is some(stamp) { return @stamp - 1 <= stamp <= @stamp }

  // A first page that can't be read may just be torn, which is what the log is for.
  not @pages.any((number, _) => stamp_in_place(file, number) is some(stamp) and stamp > @stamp)
}

// Returns none for a page that's missing or damaged.
fn stamp_in_place(file: io.File, number: PageNumber) -> Stamp? {
  page = read_in_place(file, number) catch Damage(_) { return none }
  page.stamp
}
