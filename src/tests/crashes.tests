// A change is all or nothing through a kill, a power cut or a failing disk. src/page_file.tests
// tries the redo log by itself, and test/crashes.sh kills the built program.
import server/scenarios { check_all_or_nothing, run_command, set_disk_fault }
import ./helpers/commands {
  interrupt_a_split, output_of, reads, revision, star_1, star_2, with_catalog, with_tool,
}

test "a change on a full disk isn't confirmed" with scenarios {
  with_catalog(() => {
    set_disk_fault(:full)
    expect run_command("add sky 3 0 0 0").exit_code == 4
    expect output_of("list sky") == star_1 + star_2
  })
}

test "whatever fails, a catalog is created or it isn't" with scenarios {
  with_tool(() => check_all_or_nothing("create sky", reads: reads))
}

test "whatever fails, a split happens completely or not at all" with scenarios {
  with_catalog(() => check_all_or_nothing("add sky 3 45 -80 5", reads: reads))
}

test "whatever fails, a corrected star is in its old place or its new one" with scenarios {
  with_catalog(() => check_all_or_nothing("correct sky 1 --dec 60 --magnitude 9", reads: reads))
}

test "whatever fails, a rejoin happens completely or not at all" with scenarios {
  with_catalog(() => {
    expect output_of("add sky 3 45 -80 5") == ""
    check_all_or_nothing("remove sky 3 1", reads: reads)
  })
}

test "whatever fails, all of the stars are marked or unmarked, or none of them" with scenarios {
  set_time_limit(120s)
  command = each("mark", "unmark")
  with_catalog(() => {
    if command == "unmark" { expect output_of("mark sky 1 2") == "" }
    check_all_or_nothing("{command} sky 1 2", reads: reads)
  })
}

test "whatever fails, all of a file is loaded or none of it" with scenarios {
  with_catalog(
    () => check_all_or_nothing(
      "load sky -",
      input: output_of("invent 6").lines()[2..].join("\n") + "\n",
      reads: reads,
    )
  )
}

test "whatever fails, all of a revised list is loaded or none of it" with scenarios {
  set_time_limit(120s)
  with_catalog(() => check_all_or_nothing("load sky - --replace", input: revision, reads: reads))
}

test "whatever fails, a change that's only in the log outlasts the next one" with scenarios {
  with_catalog(() => {
    interrupt_a_split()
    check_all_or_nothing("remove sky 1", reads: reads)
  })
}
