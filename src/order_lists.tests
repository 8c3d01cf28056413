import ./codes { Order }
import ./helpers { code }

fn one_order(note: Str) -> OrderList {
  OrderList { notes_by_code: Map.of_pairs([(code("2MN-318-TKB"), copy note)]) }
}

expect parse(each("", "\n", " \t\r\n\r\n", "\u{feff}")).codes().is_empty()

test "a list tells a listed code from an unlisted one, and gives a note only if there is one" {
  (noted, bare, unlisted) = (code("2MN-318-TKB"), code("2MN-311-CEZ"), code("2MN-31C-EHZ"))
  list = parse("2MN-318-TKB Account 41\n2MN-311-CEZ\n")
  expect list.codes() == [noted, bare]
  expect list.has(noted) and list.has(bare) and not list.has(unlisted)
  expect list.any_code(listed => listed == bare) and not list.any_code(listed => listed == unlisted)
  expect list.note_for(noted) == "Account 41"
  expect list.note_for(each(bare, unlisted)) is none
}

test "a code is in either case, with or without its dashes" {
  written = each("2MN-318-TKB", "2mn-318-tkb", "2MN318TKB", "2mN318tKb")
  before = each("", " \t", "\r\n", "\u{feff}")
  after = each("", "\n", " \t\r\n")
  expect parse("{before}{written}{after}") == one_order("")
}

test "a note is the rest of its line, unchanged" {
  note = each("Account 41", "Zoë  [two\tlamps]", "2MN-31K-PK3")
  gap = each(" ", "\t", " \t ")
  expect parse("2MN-318-TKB{gap}{note} \r\n") == one_order(note)
}

test "a repeated code keeps its first line, even if that has no note" {
  expect parse("2mn318tkb first\n2MN-318-TKB second") == one_order("first")
  expect parse("2MN-318-TKB\n2MN-318-TKB second") == one_order("")
}

test "the first bad line is refused, and blank lines are counted" {
  malformed = each(
    "2MN-318TKB",
    "2MN318-TKB",
    "2M-N318-TKB",
    "2MN 318 TKB",
    "2MN-318-T",
    "2MN318TK",
    "2MN318TKBB",
    "2MN-318-TKB,Account",
    "2MN-318-T?B",
    "2MN318Té",
    "2MN–318–TKB",
  )
  expect parse("2MN-318-TKB\r\n\r\n{malformed}\nbad") fails BadLine { number: 3, fault: :malformed }
}

expect parse(each("2MN-318-PKB", "2MN-3I8-TKB", "OOO-000-000")) fails BadLine {
  number: 1,
  fault: :fails_check,
}

expect parse(concat(["\n2MN-318-TKB Zo", [0xeb]])) fails BadLine { number: 2, fault: :not_utf8 }

test "every order gets the note on its own first line" (orders: List<Order>) {
  var contents = ""
  for at, order in orders + orders.reversed() {
    contents.add("{codes.grouped(codes.encode(order))} Account {at}\n")
  }

  list = parse(contents)
  expect orders.all(order => list.has(codes.encode(order)))
  for listed in list.codes() {
    expect orders.find_where(order => codes.encode(order) == listed) is some(at)
      and list.note_for(listed) == "Account {at}"
  }
}

table LineEnd | text: Str {
  lf          | "\n"
  cr          | "\r"
  cr_lf       | "\r\n"
}

// A line with no order is blank.
data Line { order: Order?, end: LineEnd }

test "any mix of line ends gives each order its own note, and each line its number" (
  lines: List<Line>,
) {
  var contents = "", notes = Map<Code, Text>()
  for at, line in lines {
    if line.order is some(order) {
      contents.add("{codes.grouped(codes.encode(order))} Account {at}")
      _ = notes.get_or_insert(codes.encode(order), "Account {at}")
    } else if contents.ends_with("\r") and line.end is :lf {
      contents.add(" ")  // Or the two line ends would be one.
    }

    contents.add(line.end.text)
  }

  expect parse(contents).notes_by_code == notes
  expect parse("{contents}bad") fails BadLine { number: lines.size + 1, fault: :malformed }
}

test "no bytes cause a panic" (bytes: List<u8>) {
  for start in ["", "2MN318TK", "2MN-318-TKB "] {
    _ = parse(concat([start, bytes])) catch _ { continue }
  }
}
