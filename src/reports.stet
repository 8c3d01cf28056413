// The words that the agent reads.
import ./codes { Code, Order, code_size, grouped }
import ./speech { Unclear }
import ./stores { Objection, Store }
import ./verdicts { Verdict }

pub fn describe(heard: Code, verdict: Verdict, store: Store) -> List<Text> {
  match verdict {
    :valid(order) => ["VALID {grouped(heard)}: {describe_order(order)}", "Say: {speech.say(heard)}"]
    :impossible(order, objection) => [
      "INVALID {grouped(heard)}: passes the check, but {describe_objection(objection, order, store)}",
      ask_again,
    ]
    :fails_check => ["INVALID {grouped(heard)}: fails the check", ask_again]
  }
}

const ask_again = "Ask for the whole code again."

fn describe_order(order: Order) -> Text {
  "date {order.date}, warehouse {order.warehouse}, sequence {order.sequence}"
}

pub fn describe_objection(objection: Objection, order: Order, store: Store) -> Text {
  match objection {
    :too_early => "{order.date} is before the earliest possible date, {store.since}"
    :in_the_future => "{order.date} is after today, {store.today}"
    :unknown_warehouse => "there is no warehouse {order.warehouse}"
  }
}

pub fn describe_unclear(unclear: Unclear) -> Text {
  match unclear {
    :bad_character(character) => "'{character}' can't be part of a code"
    :unknown_word(word) => "\"{word}\" isn't a known word for a character"
    :nothing_to_repeat => `"double" or "triple" must be followed by one character`
    :incomplete_example => `"as in", "for" or "like" must come between a character and a word`
    :conflicting_example(character, example) =>
      "\"{Char(character)} as in {example}\" doesn't match, so ask which was meant"
    :wrong_size(heard) => "a code has {code_size} characters, but \"{heard}\" has {heard.size}"
  }
}
