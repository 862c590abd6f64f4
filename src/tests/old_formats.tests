// Catalogs that earlier releases saved.
import server/scenarios { run_command, write_file }
import ./helpers/commands { failure, marked, output_of, restore_page, with_catalog }

// The first release saved this, with a capacity of 2, after stars 1 to 4 were loaded and 4 removed.
const unstamped_pages: [u8] = embed "golden/unstamped.pages"

test "a catalog from before there were stamps is read, changed and protected" with scenarios {
  with_catalog(() => {
    write_file("sky/pages", unstamped_pages)
    expect output_of("check sky") == "sound: 3 stars, 11 pages, 2 free\n"
    expect output_of("add sky 4 200 -10 6") + output_of("correct sky 1 --magnitude 8.5") == ""
    expect output_of("check sky") == "sound: 4 stars, 11 pages, 0 free\n"
    expect output_of("search sky 5 5 1") == "1 5.0000000 5.0000000 8.500 0.0000000\n"

    restore_page(1, unstamped_pages)
    expect run_command("search sky 5 5 1") == failure(3, "page 1 is damaged")
  })
}

// The last release without marks saved this. It has one full page of the longest stars there are.
const unmarked_pages: [u8] = embed "golden/unmarked.pages"

fn longest_line(at: Int) -> Text {
  "{Int.max_value() - 143 + at} 359.9999999 -89.9999999 -99.999\n"
}

test "a full page from before there were marks is read, corrected and marked" with scenarios {
  with_catalog(() => {
    write_file("sky/pages", unmarked_pages)
    listed = List.filled_by(144, longest_line).join("")
    expect output_of("list sky") == listed
    expect output_of("correct sky {Int.max_value()} --magnitude -99.999") == ""
    expect output_of("list sky") == listed

    numbers = listed.lines().map(line => line.cut(' ').0).join(" ")
    write_file("sky/pages", unmarked_pages)
    expect output_of("mark sky {numbers}") == ""
    expect output_of("list sky") == listed.lines().map(line => marked(line)).join("")
    expect output_of("check sky") == "sound: 144 stars, 3 pages, 0 free\n"
  })
}
