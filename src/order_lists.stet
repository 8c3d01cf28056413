// The store's export of its real orders. Each line has a code, and may have a note after it.
import ./codes { Code }

// An order that has no note has an empty one here.
pub type OrderList { notes_by_code: Map<Code, Text> }

pub fn OrderList.has(self, code: Code) -> Bool {
  claim result == (@notes_by_code.get(code) is not none)  // Claims on listed orders rely on this.

  @notes_by_code.has(code)
}

pub fn OrderList.codes(self) -> List<Code> {
  claim every code: Code { result.has(code) == @has(code) }

  @notes_by_code.keys()
}

// Unlike `codes`, this copies nothing.
pub inline fn OrderList.any_code(self, is_wanted: fn(Code) -> Bool) -> Bool {
  @notes_by_code.any((code, _) => is_wanted(code))
}

// Returns none if the code is unlisted, or has no note.
pub fn OrderList.note_for(self, code: Code) -> Text? {
  claim if @notes_by_code.get(code) is some(kept) and kept.size > 0 {
    result == kept
  } else {
    result is none
  }

  note = try @notes_by_code.get(code)
  if note.is_empty() { none } else { note }
}

pub type Fault = not_utf8 | malformed | fails_check
pub data BadLine { number: Int, fault: Fault }

const blank = ascii_set(" \t")
const byte_order_mark = "\u{feff}"

pub fn parse(contents: [u8]) -> OrderList {
  var notes_by_code = Map<Code, Text>(), number = 0
  for stretch in (contents.strip_prefix(byte_order_mark) else contents).split('\n') {
    // A carriage return ends a line too, but one before a line feed is part of that line end.
    for line in (stretch.strip_suffix("\r") else stretch).split('\r') {
      number += 1
      entry = line.trim()
      if entry.is_empty() { continue }

      (code, note) = parse_entry(entry) catch fault { fail BadLine { number, fault } }
      _ = notes_by_code.get_or_insert(code, note)
    }
  }

  OrderList { notes_by_code }
}

fn parse_entry(entry: [u8]) -> (Code, Text) {
  text = entry.utf8() else fail Fault.not_utf8
  code_end = text.find_in(blank) else text.size
  code = parse_code(text[..code_end]) else fail Fault.malformed
  if not codes.passes_check(code) { fail Fault.fails_check }
  (code, text[text.skip(code_end, blank)..])
}

fn parse_code(written: [u8]) -> Code? {
  var code: Code = match written {
    [a, b, c, '-', d, e, f, '-', g, h, i] | [a, b, c, d, e, f, g, h, i] => [
      a,
      b,
      c,
      d,
      e,
      f,
      g,
      h,
      i,
    ]
    else => return none
  }

  for edit character in code {
    if not (character.is_letter() or character.is_digit()) { return none }
    character = character.upper_ascii()
  }

  code
}
