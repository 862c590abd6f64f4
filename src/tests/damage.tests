// What commands say about pages and logs that are damaged or out of date. damage_stale.tests and
// damage_malformed.tests try many more of those, by calling the modules directly.
import server/scenarios { read_file_bytes, run_command, write_file }
import /src/page_file { page_size }
import ./helpers/commands {
  failure, guide_numbers, interrupt_a_split, load_revised, output_of, restore_page, saved_pages,
  with_catalog, with_stars, with_tool,
}

test "damage is reported" with scenarios {
  with_catalog(() => {
    var pages = saved_pages()
    pages[page_size + 20] ^= 1
    write_file("sky/pages", pages)
    expect run_command("list sky") == failure(3, "page 1 is damaged")
    for command in ["check sky", "search sky 0 0 180", "remove sky 1"] {
      expect run_command(command) == failure(3, "page 1 is damaged")
    }

    expect load_revised("3 0 0 0\n1 0 0 0\n") == failure(3, "page 1 is damaged")
    expect saved_pages() == pages

    write_file("sky/redo", "")
    expect run_command("show sky 1") == failure(3, "the redo log is damaged")
  })
}

test "an out-of-date page is reported, though its count and brightest star are right"
    with scenarios {
  with_tool(() => {
    expect output_of("create sky") == ""
    write_file("stars", "1 10 10 5\n2 10.1 10 9\n3 10.2 10 10\n")
    expect output_of("load sky stars") == ""
    earlier = saved_pages()
    expect output_of("correct sky 3 --magnitude 6") == ""
    restore_page(1, earlier)
    for command in ["search sky 10 10 1 -n 2", "list sky", "add sky 4 10 10 1", "check sky"] {
      expect run_command(command) == failure(3, "page 1 is damaged")
    }
  })
}

test "a neighbor's page that's out of date is reported, and its star isn't offered" with scenarios {
  with_stars(["1 10 0.001 9", "2 10 -0.001 12", "3 80 -80 1"], () => {
    earlier = saved_pages()
    expect guide_numbers("10 0.1 0 0.0995 --clear 0.01") == "1"
    expect output_of("correct sky 2 --magnitude 10") == ""
    expect guide_numbers("10 0.1 0 0.0995 --clear 0.01") == ""

    restore_page(3, earlier)
    expect guide_numbers("10 0.1 0 0.0995") == "1"
    expect run_command("guide sky 10 0.1 0 0.0995 --clear 0.01") == failure(3, "page 3 is damaged")
  })
}

fn expect_log_is_refused() {
  before = saved_pages()
  (listed, added) = (run_command("list sky"), run_command("add sky 9 0 0 0"))
  is_untouched = saved_pages() == before
  expect is_untouched
  expect listed == failure(3, "the redo log is damaged") and added == listed
}

test "a leftover log doesn't overwrite a backup that's put back" with scenarios {
  with_catalog(() => {
    backup = saved_pages()
    expect output_of("correct sky 2 --dec 20") == ""
    interrupt_a_split()
    write_file("sky/pages", backup)
    expect_log_is_refused()
  })
}

test "a leftover log doesn't cut short a catalog that was rebuilt" with scenarios {
  with_catalog(() => {
    interrupt_a_split()
    write_file("stars", output_of("invent 20"))
    for command in ["create new --capacity 2", "load new stars", "remove new 1"] {
      expect output_of(command) == ""
    }

    write_file("sky/pages", read_file_bytes("new/pages") else panic("it was created"))
    expect_log_is_refused()
  })
}

test "an old log doesn't undo later changes, even if the header is damaged" with scenarios {
  with_catalog(() => {
    interrupt_a_split()
    old_log = read_file_bytes("sky/redo") else panic("the split was interrupted")
    expect output_of("correct sky 5 --magnitude 3") == ""
    var pages = saved_pages()
    pages[20] ^= 1
    write_file("sky/pages", pages)
    write_file("sky/redo", old_log)
    expect_log_is_refused()
  })
}
