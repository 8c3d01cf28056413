import ./codes { Order }
import ./helpers { code, hearable }

expect hear(each("2MN-318-TKB", "2mn318tkb", " 2mn, 318\ttkb.", "2MN–318\u{a0}TKB"))
  == code("2MN318TKB")

expect hear(["2MN", "318", "TKB"].join(each(";", "\n", "\u{2010}", "\u{2014}")))
  == code("2MN318TKB")

expect hear("oO0-ILQ-U?9") == code("000ILQU?9")
expect hear("") fails :wrong_size("")
expect hear("2MN-318-TK") fails :wrong_size("2MN318TK")
expect hear("2MN-318-TKB7") fails :wrong_size("2MN318TKB7")
expect hear("2MN-318-TKé") fails :bad_character('é')

fn spoken(said: Str) -> Text { transcribe(words_of(said)) }

test "doubles and triples" {
  expect spoken("double seven, triple B, treble 2") == "77BBB222"
  expect spoken("double-u double you double double U") == "WWWW"
  expect spoken(each("7 double", "double 7A", "double triple 7")) fails :nothing_to_repeat
}

test "examples confirm the character before them" {
  expect spoken("B as in boy, dee for David, M like Mike") == "BDM"
  expect spoken("double B as in boy 7") == "BB7"
  expect spoken("2MN as in Nancy") == "2MN"
  expect spoken("X as in x-ray, E as in eight, 8 as in eight, 0 as in oh") == "XE80"
  expect spoken("B as in dog") fails :conflicting_example('B', "DOG")
  expect spoken("B as in Delta") fails :conflicting_example('B', "DELTA")
  expect spoken(each("as in boy", "B as in", "B for")) fails :incomplete_example
}

test "numbers" {
  expect spoken("ten five, nineteen") == "10519"
  expect spoken("twenty-three, ninety nine") == "2399"
  expect spoken("twenty 3, forty zero, fifty B, sixty") == "20340050B60"
}

test "a pause doesn't cut off a repeat or an example" {
  expect spoken("double, seven. B, as in boy; D as in - dog, double, U") == "77BDW"
}

test "spoken and written parts mix" {
  expect hear("2MN dash double oh seven hyphen X-ray 4Z") == code("2MN007X4Z")
  expect hear("2MN3 one ? tkb") == code("2MN31?TKB")
  expect hear("2MN 318 TK sevn") fails :unknown_word("SEVN")
}

test "a code in three groups of three is never read as words" {
  written = each("TEN-BEE-KAY", "2MX-RAY-ZED", "2mn ten for")
  expect hear(written) == code(written.upper_ascii().replace(" ", "").replace("O", "0"))
}

test "a written code can be split anywhere, if no part is a word" {
  written = "2MNKCDTKB"
  var said = ""
  for character in written.chars { said.add("{character}{each("", " ")}") }
  expect hear(said) == code(written)
}

test "part of a spoken code isn't read as a written one" {
  expect hear("2MN 31 five") fails :wrong_size("2MN315")
  expect hear("seven nine") fails :wrong_size("79")
  expect hear("2M double 7") fails :wrong_size("2M77")
  expect hear(each("2M triple 7", "2M treble 7")) fails :wrong_size("2M777")
  expect hear("2MN DASH EM") fails :wrong_size("2MNM")
  expect hear("2MN twelve") fails :wrong_size("2MN12")
}

test "a code is heard as it's written and as it's said" (order: Order) {
  issued = codes.encode(order)
  expect hear(codes.grouped(issued)) == issued
  expect hear(say(issued)) == issued
}

test "no run of words causes a panic" (picks: List<u8>) {
  words = "double triple as in for dash U x ray twenty one ten ? 2MN boy , -".words().list()
  _ = hear(picks.map(pick => words[pick % words.size]).join(" ")) catch _ { return }
}

test "only digits, capitals and question marks are ever heard" (last: Char) {
  for start in ["2MN318TK", "2MN318T", "2MN318", "2MN31"] {
    heard = hear("{start}{last}") catch _ { continue }
    expect heard.all(character => hearable.bytes.has(character))
  }
}

test "allowing a miscount lets eight or ten characters through, and no other number" {
  expect hear("2MN-3O8-T?", allows_miscount: true) == "2MN308T?"
  expect hear("2MN 318 TK double bee", allows_miscount: true) == "2MN318TKBB"
  expect hear("2MN 30E 8 em", allows_miscount: true) == "2MN30E8M"
  expect hear("2MN-318-T", allows_miscount: true) fails :wrong_size("2MN318T")
  expect hear("2MN-318-TKB77", allows_miscount: true) fails :wrong_size("2MN318TKB77")
}

test "if a miscount is allowed, an unknown long word among eight to ten characters is written" {
  written = each("2MN3-TKBB", "2MN31-TKBB", "2MN318-TKBB")
  expect hear(written, allows_miscount: true) == written.replace("-", "")
  expect hear(each("2MN-TKBB", "2MN3188-TKBB"), allows_miscount: true) fails :unknown_word("TKBB")
  expect hear(each("2MN3-TKBB", "2MN318-TKBB")) fails :unknown_word("TKBB")
}
