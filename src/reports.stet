// The words that the agent reads.
import time
import ./codes { Code, Heard, Order, Position, code_size, grouped, with_dashes }
import ./proofs/shown_codes
import ./order_lists { BadLine }
import ./repairs { Guess }
import ./speech { Unclear }
import ./stores { Objection, Store }
import ./verdicts { Diagnosis, Flaw, Verdict }
import ./vocabulary

const ask_again = "Ask for the whole code again."

spec fn order_text(order: Order) -> [u8] {
  "date " + time.date_text(order.date) + ", warehouse {order.warehouse}, sequence {order.sequence}"
}

spec fn valid_line(heard: Heard, order: Order) -> [u8] {
  "VALID " + with_dashes(heard) + ": " + order_text(order)
}

// What the guess supposes comes after the parenthesis.
spec fn guess_line_start(rank: Int, guess: Guess) -> [u8] {
  "GUESS "
    + signed_decimal(rank)
    + ". "
    + with_dashes(guess.code)
    + ": "
    + order_text(guess.order)
    + " ("
}

spec fn note_text(order: Order, store: Store) -> [u8] {
  if store.list is some(list) and list.note_for(codes.encode(order)) is some(note) {
    " [" + printable(note).bytes + "]"
  } else {
    ""
  }
}

spec fn is_guess_line(line: [u8], rank: Int, guess: Guess, store: Store) -> Bool {
  line.starts_with(guess_line_start(rank, guess))
    and line.ends_with(")" + note_text(guess.order, store))
}

// Returns the lines to print.
pub fn describe(heard: Heard, verdict: Verdict, store: Store) -> List<Text> {
  claim result.size > 0
  claim result[0].starts_with(if verdict is :valid(_) { "VALID " } else { "INVALID " })
  claim match verdict {
    :valid(order) => result.size == 2
      and result[0] == valid_line(heard, order) + note_text(order, store)
      and result[1] == "Say: {speech.say(heard)}"
    :not_accepted(order, objection) => result.size == 2
      and result[0]
        == "INVALID "
          + with_dashes(heard)
          + ": passes the check, but "
          + describe_objection(objection, order, store)
      and result[1] == ask_again
    :garbled(Diagnosis { flaw, guesses, asked, has_warning }) => result.size == guesses.size + 2
      and result[0] == "INVALID " + with_dashes(heard) + ": " + describe_flaw(flaw, has_warning)
      and (every index, guess in guesses {
        is_guess_line(result[index + 1], index + 1, guess, store)
      })
      and result.last() == next_question(guesses, asked)
  }

  // A repaired code never reaches the agent without its label. A note is the store's own text, and
  // may mention any code.
  claim every line in result {
    line.starts_with("GUESS ")
      or shown_codes.shows_no_code_but(heard, line)
      or (verdict is :valid(order)
        and line == valid_line(heard, order) + note_text(order, store)
        and shown_codes.shows_no_code_but(heard, valid_line(heard, order)))
  }

  match verdict {
    :valid(order) => {
      read_back = "Say: {speech.say(heard)}"
      proof shown_codes.line_shows_no_code(heard, read_back)
      [heading("VALID ", heard, describe_order(order)) + describe_note(order, store), read_back]
    }
    :not_accepted(order, objection) => {
      reason = describe_objection(objection, order, store)
      [heading("INVALID ", heard, "passes the check, but {reason}"), ask_again]
    }
    :garbled(Diagnosis { flaw, guesses, asked, has_warning }) => {
      first: List<Text> = [heading("INVALID ", heard, describe_flaw(flaw, has_warning))]
      question = next_question(guesses, asked)
      first + describe_guesses(heard, guesses, store) + [question]
    }
  }
}

// Returns one line with the best match's code, or none if nothing matches. A repair keeps its
// label, since nothing but this line reaches the clipboard.
pub fn describe_briefly(verdict: Verdict) -> Text? {
  claim match verdict {
    :valid(order) => result is some(line) and line == codes.encode(order)[..]
    :garbled(Diagnosis { guesses: [best, ..], .. }) =>
      result is some(line) and line == "GUESS " + best.code[..]
    else => result is none
  }

  match verdict {
    :valid(order) => codes.ungrouped(codes.encode(order))
    :not_accepted(_, _) => none
    :garbled(Diagnosis { guesses, .. }) =>
      guesses.first().map(best => "GUESS {codes.ungrouped(best.code)}")
  }
}

fn heading(label: Str, heard: Heard, details: Str) -> Text {
  proved require label == "VALID " or label == "INVALID "
  proved require shown_codes.has_no_code_dash(details)
  require heard.size == code_size or not heard.has('-')  // `speech.hear` drops every dash.

  claim result == label + with_dashes(heard) + ": " + details
  claim shown_codes.shows_no_code_but(heard, result)

  proof shown_codes.heading_shows_one_code(label, heard, details)
  "{label}{grouped(heard)}: {details}"
}

fn describe_flaw(flaw: Flaw, has_warning: Bool) -> Text {
  claim shown_codes.has_no_code_dash(result)
  claim result.ends_with(", and may be newer than the list of orders") == has_warning

  reason = match flaw {
    :fails_check => "fails the check"
    :wrong_size(size) => "has {size} characters, not {code_size}"
  }

  if has_warning { "{reason}, and may be newer than the list of orders" } else { reason }
}

// This is the only place where the full report puts a repaired code into words.
fn describe_guesses(heard: Heard, guesses: [Guess], store: Store) -> List<Text> {
  claim result.size == guesses.size
  claim every line in result { line.starts_with("GUESS ") }
  claim every index, guess in guesses { is_guess_line(result[index], index + 1, guess, store) }

  var lines = List<Text>()
  for index, guess in guesses {
    details = "{describe_order(guess.order)} ({describe_slip(heard, guess)})"
    note = describe_note(guess.order, store)
    lines.push("GUESS {index + 1}. {grouped(guess.code)}: {details}{note}")
  }

  lines
}

fn describe_note(order: Order, store: Store) -> Text {
  claim result == note_text(order, store)

  if store.note_for(order) is some(note) { " [{printable(note)}]" } else { "" }
}

// A note may hold a customer's own text, and a terminal would act on a control character in it.
fn printable(note: Str) -> Text {
  claim every shown in result.char_list() {
    shown == '\t' or ' ' <= shown <= '~' or Int(shown) >= 0xa0
  }

  var shown = ""
  for character in note.chars {
    is_control = character is '\u{0}'..='\u{1f}' | '\u{7f}'..='\u{9f}'
    shown.push_char(if is_control and character != '\t' { '?' } else { character })
  }

  shown
}

// People count positions from 1.
fn describe_slip(heard: Heard, guess: Guess) -> Text {
  match guess.slip {
    :wrong(at) => "if {describe_change(heard, guess.code, at)}"
    :swapped(left, _) => "if {describe_swap(left)}"
    :two_wrong(i, j) =>
      "if {describe_change(heard, guess.code, i)}, and {describe_change(heard, guess.code, j)}"
    :swapped_and_wrong(left, at) if left < at =>
      "if {describe_swap(left)}, and {describe_change(heard, guess.code, at)}"
    :swapped_and_wrong(left, at) =>
      "if {describe_change(heard, guess.code, at)}, and {describe_swap(left)}"
    :two_swaps(i, j) => "if {describe_swap(i)}, and {describe_swap(j)}"
    :dropped(at) => "if character {at + 1}, {Char(guess.code[at])}, was left out"
    :extra(at) => "if character {at + 1}, {Char(heard[at])}, was extra"
  }
}

fn describe_swap(left: Position) -> Text { "characters {left + 1} and {left + 2} were swapped" }

fn describe_change(heard: Heard, meant: Code, at: Position) -> Text {
  change = "character {at + 1} is {Char(meant[at])}"
  if heard[at] == speech.missed { change } else { "{change}, not {Char(heard[at])}" }
}

fn next_question(guesses: [Guess], asked: Position?) -> Text {
  claim shown_codes.has_no_code_dash(result)

  // It gives away just one character of a guess, so it can't spell one out in words either.
  claim result
    == if asked is some(position) {
      question_about(position, guesses[0].code[position])
    } else {
      ask_again
    }

  at = asked else return ask_again
  question_about(at, guesses[0].code[at])
}

fn question_about(at: Position, character: u8) -> Text {
  word = vocabulary.word_for(character)
  name = if character.is_digit() { "the number {word}" } else { "{Char(character)} as in {word}" }
  "Ask about character {at + 1}: is it {name}?"
}

fn describe_order(order: Order) -> Text {
  claim result == order_text(order)
  claim shown_codes.has_no_code_dash(result)

  "date {order.date}, warehouse {order.warehouse}, sequence {order.sequence}"
}

pub fn describe_objection(objection: Objection, order: Order, store: Store) -> Text {
  claim shown_codes.has_no_code_dash(result)

  match objection {
    :too_early => "{order.date} is before the earliest possible date, {store.since}"
    :in_the_future => "{order.date} is after today, {store.today}"
    :unknown_warehouse => "there is no warehouse {order.warehouse}"
    :unlisted => "it isn't in the list of orders"
  }
}

pub fn describe_unclear(unclear: Unclear) -> Text {
  match unclear {
    :bad_character(character) => "'{character}' can't be part of a code"
    :unknown_word(word) => "\"{word}\" isn't a known word for a character"
    :nothing_to_repeat => `"double" or "triple" must be followed by one character`
    :incomplete_example => `"as in", "for" or "like" must come between a character and a word`
    :conflicting_example(character, example) =>
      "\"{Char(character)} as in {example}\" doesn't match, so ask which was meant"
    :wrong_size(heard) => "a code has {code_size} characters, but \"{heard}\" has {heard.size}"
  }
}

pub fn describe_bad_line(line: BadLine) -> Text {
  fault = match line.fault {
    :not_utf8 => "isn't UTF-8 text"
    :malformed => "doesn't begin with a written code"
    :fails_check => "has a code that fails the check"
  }

  "line {line.number} of the list of orders {fault}"
}

// The brief answer names the order that the full report puts first, and is only missing if the
// report offers none.
pub proof fn brief_answer_agrees(
  heard: Heard,
  store: Store,
  verdict: Verdict,
  report: List<Text>,
  brief: Text?,
) {
  require verdict == verdicts.judge(heard, store)
  require report == describe(heard, verdict, store) and brief == describe_briefly(verdict)

  claim match brief {
    some(answer) if answer.starts_with("GUESS ") =>
      report[1].starts_with("GUESS 1. " + with_dashes(answer.bytes[6..]) + ": ")
    some(answer) => report[0].starts_with("VALID " + with_dashes(answer) + ": ")
    none => report.size == 2 and report[0].starts_with("INVALID ") and report[1] == ask_again
  }

  prove signed_decimal(1) == "1"  // This is how the first guess's rank is written.
}

// An agent never pastes an impossible or unlisted order, or a repair that looks like a sure answer.
pub proof fn brief_answer_is_safe_to_paste(heard: Heard, store: Store) {
  claim if describe_briefly(verdicts.judge(heard, store)) is some(answer) {
    codes.as_code(answer.bytes.last_items(code_size)) is some(code)
      and codes.decode(code) is some(order)
      and stores.accepts(store, order)
      and (answer == heard or answer == "GUESS " + code[..])
  }
}
