// The words that the agent reads.
import time
import ./codes { Code, Order, Position, code_size, grouped, with_dashes }
import ./dashes
import ./repairs { Guess }
import ./speech { Unclear }
import ./stores { Objection, Store }
import ./verdicts { Verdict }
import ./vocabulary

const ask_again = "Ask for the whole code again."

spec fn order_text(order: Order) -> [u8] {
  "date " + time.date_text(order.date) + ", warehouse {order.warehouse}, sequence {order.sequence}"
}

spec fn valid_line(code: Code, order: Order) -> [u8] {
  "VALID " + with_dashes(code) + ": " + order_text(order)
}

// What the guess supposes comes after the parenthesis.
spec fn guess_line_start(rank: Int, guess: Guess) -> [u8] {
  "GUESS "
    + signed_decimal(rank)
    + ". "
    + with_dashes(guess.code)
    + ": "
    + order_text(guess.order)
    + " ("
}

// Returns the lines to print.
pub fn describe(heard: Code, verdict: Verdict, store: Store) -> List<Text> {
  claim result.size > 0
  claim result[0].starts_with(if verdict is :valid(_) { "VALID " } else { "INVALID " })
  claim match verdict {
    :valid(order) => result.size == 2
      and result[0] == valid_line(heard, order)
      and result[1] == "Say: {speech.say(heard)}"
    :impossible(order, objection) => result.size == 2
      and result[0]
        == "INVALID "
          + with_dashes(heard)
          + ": passes the check, but "
          + describe_objection(objection, order, store)
      and result[1] == ask_again
    :fails_check(guesses) => result.size == guesses.size + 2
      and result[0] == "INVALID " + with_dashes(heard) + ": fails the check"
      and (every index, guess in guesses {
        result[index + 1].starts_with(guess_line_start(index + 1, guess))
      })
      and result.last() == next_question(heard, guesses)
  }

  // A repaired code never reaches the agent without its label.
  claim every line in result {
    line.starts_with("GUESS ") or dashes.shows_no_code_but(heard, line)
  }

  match verdict {
    :valid(order) => {
      read_back = "Say: {speech.say(heard)}"
      proof dashes.line_shows_no_code(heard, read_back)
      [heading("VALID ", heard, describe_order(order)), read_back]
    }
    :impossible(order, objection) => {
      reason = describe_objection(objection, order, store)
      [heading("INVALID ", heard, "passes the check, but {reason}"), ask_again]
    }
    :fails_check(guesses) => {
      first: List<Text> = [heading("INVALID ", heard, "fails the check")]
      question = next_question(heard, guesses)
      first + describe_guesses(heard, guesses) + [question]
    }
  }
}

fn heading(label: Str, heard: Code, details: Str) -> Text {
  proved require label == "VALID " or label == "INVALID "
  proved require dashes.has_no_code_dash(details)

  claim result == label + with_dashes(heard) + ": " + details
  claim dashes.shows_no_code_but(heard, result)

  proof dashes.heading_shows_one_code(label, heard, details)
  "{label}{grouped(heard)}: {details}"
}

// This is the only place where a repaired code is put into words.
fn describe_guesses(heard: Code, guesses: [Guess]) -> List<Text> {
  claim result.size == guesses.size
  claim every line in result { line.starts_with("GUESS ") }
  claim every index, guess in guesses {
    result[index].starts_with(guess_line_start(index + 1, guess))
  }

  var lines = List<Text>()
  for index, guess in guesses {
    details = "{describe_order(guess.order)} ({describe_slip(heard, guess)})"
    lines.push("GUESS {index + 1}. {grouped(guess.code)}: {details}")
  }

  lines
}

// People count positions from 1.
fn describe_slip(heard: Code, guess: Guess) -> Text {
  match guess.slip {
    :wrong(at) => "if {describe_change(heard, guess.code, at)}"
    :swapped(i, j) => "if characters {i + 1} and {j + 1} were swapped"
    :two_wrong(i, j) =>
      "if {describe_change(heard, guess.code, i)}, and {describe_change(heard, guess.code, j)}"
  }
}

fn describe_change(heard: Code, meant: Code, at: Position) -> Text {
  change = "character {at + 1} is {Char(meant[at])}"
  if heard[at] == speech.missed { change } else { "{change}, not {Char(heard[at])}" }
}

fn next_question(heard: Code, guesses: [Guess]) -> Text {
  claim dashes.has_no_code_dash(result)

  // It gives away just one character of a guess, so it can't spell one out in words either.
  claim result
    == if repairs.position_to_ask(heard, guesses) is some(asked) {
      question_about(asked, guesses[0].code[asked])
    } else {
      ask_again
    }

  at = repairs.position_to_ask(heard, guesses) else return ask_again
  question_about(at, guesses[0].code[at])
}

fn question_about(at: Position, character: u8) -> Text {
  word = vocabulary.word_for(character)
  name = if character.is_digit() { "the number {word}" } else { "{Char(character)} as in {word}" }
  "Ask about character {at + 1}: is it {name}?"
}

fn describe_order(order: Order) -> Text {
  claim result == order_text(order)
  claim dashes.has_no_code_dash(result)

  "date {order.date}, warehouse {order.warehouse}, sequence {order.sequence}"
}

pub fn describe_objection(objection: Objection, order: Order, store: Store) -> Text {
  claim dashes.has_no_code_dash(result)

  match objection {
    :too_early => "{order.date} is before the earliest possible date, {store.since}"
    :in_the_future => "{order.date} is after today, {store.today}"
    :unknown_warehouse => "there is no warehouse {order.warehouse}"
  }
}

pub fn describe_unclear(unclear: Unclear) -> Text {
  match unclear {
    :bad_character(character) => "'{character}' can't be part of a code"
    :unknown_word(word) => "\"{word}\" isn't a known word for a character"
    :nothing_to_repeat => `"double" or "triple" must be followed by one character`
    :incomplete_example => `"as in", "for" or "like" must come between a character and a word`
    :conflicting_example(character, example) =>
      "\"{Char(character)} as in {example}\" doesn't match, so ask which was meant"
    :wrong_size(heard) => "a code has {code_size} characters, but \"{heard}\" has {heard.size}"
  }
}
