import ./entry_list { Draw }
import ./roster { Roster }

type Few = Int where 0 <= it <= 7
type FewRows = Int where 1 <= it <= 4

fn list_without_points(pair_count: Few, draw: Draw) -> EntryList {
  var entered = Roster()
  for n in 0..pair_count { entered.enter(Pair("a{n}", "b{n}")) }
  entrants = entered.entries.map(pair => Entrant(pair, player => Standing { player, counted: [] }))
  EntryList(entered, draw, entrants)
}

// Reads a section as a client would, going by the text of each reply.
fn read_section(list: EntryList, section: Section, size: FewRows) -> List<Text> {
  var rows = List<Text>(), skip: Size = 0
  loop {
    lines = list_page(list, section, Page { skip, size }).lines().map(line => copy line)
    status = lines[lines.size - 1]
    rows.extend(lines[..lines.size - 1])
    expect lines.size - 1 <= size
    if not status.contains("next=") {
      expect status == "OK total={rows.size}"
      return rows
    }

    expect status.ends_with(" next={rows.size}") and rows.size == skip + size
    skip = rows.size
  }
}

test "the pages of the three sections show each pair once, in order" (
  pair_count: Few,
  main: Few,
  qualifying: Few,
  size: FewRows,
) {
  list = list_without_points(pair_count, Draw { main, qualifying })
  sections = Section.all.map(section => read_section(list, section, size))
  expect sections[0] + sections[1] + sections[2]
    == List.filled_by(pair_count, n => "* {n + 1} a{n} b{n} 0")
  expect sections[0].size == min(main, pair_count)
  expect sections[2].size == max(pair_count - main - qualifying, 0)
}

test "a page far past the end is empty" {
  list = list_without_points(3, Draw { main: 3, qualifying: 0 })
  expect list_page(list, :main, Page { skip: 1 << 56, size: 1000 }) == "OK total=3"
}
