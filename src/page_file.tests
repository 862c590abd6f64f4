import file_details
import system { FakeDisk }
import ./tests/helpers/catalogs { commit_texts, open_to_edit, open_to_read, read_text }

with Fs, Disk, FileInfo, FileControl = FakeDisk.new()

fn read_stamp(number: PageNumber) -> Stamp { open_to_read().read(number).stamp }

// Leaves a change in the log, with only its first page written in place.
fn interrupt_a_change() {
  create("sky", "old".bytes)
  Fs.max_file_size = page_size
  commit_texts(["new", "added"])
  Fs.max_file_size = 1 << 30
  expect Fs.files.has("sky/redo")
}

test "a commit replaces and adds pages, and leaves no log" {
  create("sky", "old".bytes)
  expect read_text(0) == "old"

  longest = "x".repeat(max_contents_size)
  commit_texts(["new", longest])
  expect read_text(0) == "new" and read_text(1) == longest and read_stamp(1) == 1
  expect Fs.files.keys() == ["sky/pages"]
}

test "a catalog is never made by accident, or made over another" {
  expect open_to_edit() fails FolderProblem.no_catalog
  create("sky", "old".bytes)
  expect create("sky", "new".bytes) fails FolderProblem.has_catalog
  expect read_text(0) == "old"
}

test "a reader sees a change that's only in the log, and a writer redoes it" {
  interrupt_a_change()
  expect read_text(1) == "added" and read_stamp(1) == 1 and Fs.files.has("sky/redo")

  _ = open_to_edit()
  expect read_text(1) == "added" and read_stamp(1) == 1 and not Fs.files.has("sky/redo")
}

test "a log is redone on a disk that has room for just its pages" {
  interrupt_a_change()
  Fs.free_bytes = 0
  Fs.files["sky/pages"].grow_to(2 * page_size, 0)

  _ = open_to_edit()
  expect read_text(1) == "added" and not Fs.files.has("sky/redo")
}

test "a log that can only be read, as another operator's may, is redone" {
  interrupt_a_change()
  file_details.chmod("sky/redo", 0o444)

  _ = open_to_edit()
  expect read_text(1) == "added" and not Fs.files.has("sky/redo")
}

test "a reader needn't be allowed to write" {
  create("sky", "old".bytes)
  file_details.chmod("sky/pages", 0o444)
  file_details.chmod("sky", 0o555)
  expect read_text(0) == "old"
}

test "a power cut leaves all of a change or none of it" {
  create("sky", "old".bytes)
  Disk.power_loss_after = each(0..12)
  was_confirmed = {
    commit_texts(["new", "added"])
    true
  } catch _ {
    false
  }

  Disk.restart(each(0..10))

  if was_confirmed or read_text(0) != "old" {
    expect read_text(0) == "new" and read_text(1) == "added"
  }
}

test "a power cut during the redo of a log that wasn't durable leaves all of it or none" {
  create("sky", "old".bytes)
  Fs.syncs_before_failure = 1  // The log has its name, but that isn't synced.
  expect commit_texts(["new", "added"]) fails Unconfirmed { .. } and Fs.files.has("sky/redo")

  Fs.syncs_before_failure = none
  Disk.power_loss_after = each(0..12)
  was_redone = {
    _ = open_to_edit()
    true
  } catch _ {
    false
  }

  Disk.restart(each(0..10))

  if was_redone or read_text(0) != "old" {
    expect read_text(0) == "new" and read_text(1) == "added"
  } else {
    expect Fs.files["sky/pages"].size == page_size
  }
}

test "a change whose pages fail to sync is redone for good" {
  create("sky", "old".bytes)
  Fs.syncs_before_failure = 2  // The log takes two.
  commit_texts(["new", "added"])
  expect Fs.files.has("sky/redo")

  Fs.syncs_before_failure = none
  _ = open_to_edit()
  io.sync("sky")
  Disk.restart(each(0..10))
  expect read_text(0) == "new" and read_text(1) == "added" and not Fs.files.has("sky/redo")
}

test "a changed byte in a page is noticed" (at: u16, flipped: u8) {
  create("sky", "old".bytes)
  Fs.files["sky/pages"][Int(at) % page_size] ^= max(flipped, 1)
  expect read_text(0) fails Damage.page(0)
}

test "a page that's missing or in the wrong place is noticed" {
  create("sky", "old".bytes)
  expect read_text(1) fails Damage.page(1)
  Fs.files["sky/pages"] = Fs.files["sky/pages"] + Fs.files["sky/pages"]
  expect read_text(1) fails Damage.page(1)
}

test "a damaged log is reported, and isn't applied" (at: u8, is_cut: Bool) {
  interrupt_a_change()
  var log = Fs.files["sky/redo"]
  index = Int(at) % log.size
  if is_cut { log.truncate(index) } else { log[index] ^= 1 }
  Fs.files["sky/redo"] = log

  expect read_text(0) fails Damage.log
  expect open_to_edit() fails Damage.log
}

data UncheckedChange { old_size: Int, pages: Map<Int, List<u8>>, stamp: Int }
UncheckedChange is Bytes

test "a log with a good checksum is damaged if its page is too long" {
  create("sky", "old".bytes)
  contents = List.filled(max_contents_size + 1, u8(0))
  change = bytes.encode(UncheckedChange {
    old_size: page_size,
    pages: Map.of_pairs([(0, contents)]),
    stamp: 1,
  })

  Fs.files["sky/redo"] = concat([crc.crc32c(0, change).le_bytes(), change])

  expect open_to_edit() fails Damage.log
}

test "a log that's older than the pages is reported, and isn't applied" {
  interrupt_a_change()
  old_log = copy Fs.files["sky/redo"]
  open_to_edit().commit(2, Map.of_pairs([(0, copy "newer".bytes)]))
  latest = copy Fs.files["sky/pages"]
  Fs.files["sky/redo"] = old_log

  expect read_text(0) fails Damage.log
  expect open_to_edit() fails Damage.log
  expect Fs.files["sky/pages"] == latest
}

test "a log is redone over a first page that's torn" {
  interrupt_a_change()
  Fs.files["sky/pages"][page_size - 8] = 255
  expect read_text(0) == "new"

  _ = open_to_edit()
  expect read_text(0) == "new" and not Fs.files.has("sky/redo")
}

test "a change that's under way during a restore doesn't undo one that the backup has saved" {
  interrupt_a_change()
  io.rename("sky", "backup")
  create("sky", "old".bytes)
  writer = open_to_edit()
  io.rename("sky", "old")
  io.rename("backup", "sky")

  expect writer.commit(1, Map.of_pairs([(0, copy "wrong".bytes)])) fails FolderProblem.moved
  expect read_text(0) == "new" and read_text(1) == "added"
}

test "a change fails if other pages are moved into its folder" {
  create("backup", "restored".bytes)
  create("sky", "old".bytes)
  writer = open_to_edit()
  io.rename("backup/pages", "sky/pages")

  expect writer.commit(1, Map.of_pairs([(0, copy "wrong".bytes)])) fails FolderProblem.moved
  expect read_text(0) == "restored"
}
