// Compares whole reports with ones that are worked out from the model, on lists that are crowded
// with similar codes.
import random
import ./codes { Sequence }
import ./helpers { date, hearable }
import ./model { Account }

data Listed { code: Code, order: Order, note: Text }
data Candidate { listed: Listed, account: Account }

// The order that the customer is calling about.
fn real_order(sequence: Sequence) -> Order {
  Order { date: date("2027-01-07"), warehouse: 3, sequence }
}

// The real order, and about half of those that differ from it in one field's digit. Some of them
// are impossible in `store_with`.
fn orders_near(real: Order, seed: u8) -> List<Listed> {
  var orders = List<Order>()
  for step in 1..31 {
    day = time.Date.from_day_number(real.date.day_number() + step - 16)
    orders.push(Order { ..real, date: day })
    orders.push(Order { ..real, warehouse: (real.warehouse + step) % 31 })
    for place in [1, 31, 961] {
      orders.push(Order { ..real, sequence: (real.sequence + step * place) % 29_791 })
    }
  }

  var rng = random.new(seed)
  var kept = orders.filter(order => order != real and rng.below(2) == 0) + [real]
  rng.shuffle(edit kept)
  kept.map(order => Listed {
    code: codes.encode(order),
    order,
    note: "Account {rng.below(99_999)}",
  })
}

fn store_with(list: [Listed]) -> Store {
  contents = list.map(listed => "{grouped(listed.code)} {listed.note}\n").join("")
  Store {
    since: date("2026-12-25"),
    today: date("2027-01-20"),
    warehouses: stores.parse_warehouses("1-25") else panic("that's a valid list"),
    list: order_lists.parse(contents),
  }
}

fn is_possible(order: Order) -> Bool {
  "2026-12-25" <= "{order.date}" <= "2027-01-20" and 1 <= order.warehouse <= 25
}

fn ranked_candidates(heard: [u8], list: [Listed]) -> List<Candidate> {
  list
    .filter(listed => is_possible(listed.order))
    .filter_map(listed => Candidate { listed, account: try model.account_of(heard, listed.code) })
    .sorted_by(candidate => {
      Listed { code, order, .. } = candidate.listed
      Account { weight, slip_count, .. } = candidate.account
      (-weight, -order.date.day_number(), -order.sequence, slip_count, changed(heard, code))
    })
}

fn changed(heard: [u8], meant: Code) -> List<Position> {
  positions: List<Position> = [0, 1, 2, 3, 4, 5, 6, 7, 8]
  positions.filter(at => at >= heard.size or heard[at] != meant[at])
}

// `best_weight` is the first guess's, or 0 if there's none.
fn expected_heading(heard: [u8], list: [Listed], best_weight: Int) -> Text {
  whole =
    codes.as_code(heard) else return "INVALID {grouped(heard)}: has {heard.size} characters, not 9"
  may_be_newer = model.usual_repairs_of(whole).any(
    (meant, weight) => codes.decode(meant) is some(order)
      and is_possible(order)
      and not list.any(listed => listed.code == meant)
      and not list.any(listed => is_possible(listed.order) and listed.order.date > order.date)
      and weight > best_weight
  )
  warning = if may_be_newer { ", and may be newer than the list of orders" } else { "" }
  "INVALID {grouped(heard)}: fails the check{warning}"
}

fn expected_lines(heard: [u8], list: [Listed]) -> List<Text> {
  candidates = ranked_candidates(heard, list)
  has_single_slip =
    heard.size == 9 and candidates.any(candidate => candidate.account.slip_count == 1)
  usual = candidates.filter(
    candidate => codes.as_code(heard) is some(whole)
      and model.usual_likelihood(whole, candidate.listed.code) is not none
  )
  offered = if has_single_slip { usual } else { candidates }
  var lines: List<Text> = [expected_heading(heard, list, offered.first()?.account.weight else 0)]
  best = offered.first()?.listed.code else return lines + ["Ask for the whole code again."]

  for index, candidate in offered {
    Listed { code, order, note } = candidate.listed
    details = "{describe_order(order)} (if {candidate.account.words}) [{note}]"
    lines.push("GUESS {index + 1}. {grouped(code)}: {details}")
  }

  weights = Map.of(offered, candidate => (candidate.listed.code, candidate.account.weight))
  asked = if has_single_slip {
    changed(heard, best).min_by(at => -model.doubt(at, heard, weights))
  } else {
    changed(heard, best).first_where(at => weights.count((code, _) => code[at] == best[at]) == 1)
  }

  lines + [asked.map(at => question_about(at, best[at])) else "Ask for the whole code again."]
}

fn expect_report_matches_model(heard: [u8], list: [Listed]) {
  store = store_with(list)
  verdict = verdicts.judge(heard, store)
  expected = expected_lines(heard, list)
  expect describe(heard, verdict, store) == expected

  best = expected[1].strip_prefix("GUESS 1. ").map(rest => rest.cut(':').0.replace("-", ""))
  expect describe_briefly(verdict) == best.map(code => "GUESS {code}")
}

type Mistake = wrong(at: u8, pick: u8) | missed(at: u8) | swap(at: u8)

fn garbled(real: Code, mistakes: [Mistake]) -> Code {
  var heard = real
  for mistake in mistakes {
    match mistake {
      :wrong(at, pick) => heard[at % heard.size] = hearable[pick % hearable.size]
      :missed(at) => heard[at % heard.size] = '?'
      :swap(at) => heard.swap(at % (heard.size - 1), at % (heard.size - 1) + 1)
    }
  }

  heard
}

test "the report matches the model after one, two or three mistakes" (
  sequence: Sequence,
  seed: u8,
  mistakes: [Mistake; 3],
) {
  set_time_limit(120s)
  real = real_order(sequence)
  list = orders_near(real, seed)
  for count in 1..=3 {
    heard = garbled(codes.encode(real), mistakes[..count])
    if not model.passes_check(heard) { expect_report_matches_model(heard, list) }
  }
}

type DaysOld = Int where -1 <= it <= 2

test "the report matches the model when the caller's order is missing from the list" (
  sequence: Sequence,
  seed: u8,
  days_old: DaysOld,
  mistakes: [Mistake; 2],
) {
  set_time_limit(120s)
  real = real_order(sequence)
  exported = time.Date.from_day_number(real.date.day_number() - days_old)

  // Impossible orders stay, however late they are, since they don't show that the list is fresh.
  closed = Order { ..real, date: date("2027-01-08"), warehouse: 26 }
  list = orders_near(real, seed).filter(
    listed => listed.order != real
      and (listed.order.date <= exported or not is_possible(listed.order))
  ) + [Listed { code: codes.encode(closed), order: closed, note: "Closed warehouse" }]
  for count in 1..=2 {
    heard = garbled(codes.encode(real), mistakes[..count])
    if not model.passes_check(heard) { expect_report_matches_model(heard, list) }
  }
}

test "the report matches the model after a dropped or an extra character, and one more mistake" (
  sequence: Sequence,
  seed: u8,
  place: u8,
  pick: u8,
  mistake: Mistake,
) {
  set_time_limit(120s)
  real = real_order(sequence)
  list = orders_near(real, seed)
  for whole in [codes.encode(real), garbled(codes.encode(real), [mistake])] {
    (at, gap) = (place % 9, place % 10)
    dropped = concat([whole[..at], whole[at + 1..]])
    doubled = concat([whole[..at + 1], whole[at..]])
    added = concat([whole[..gap], [hearable[pick % hearable.size]], whole[gap..]])
    for heard in [dropped, doubled, added] { expect_report_matches_model(heard, list) }
  }
}

test "the report matches the model when one swap competes with two confusable characters" {
  expect_report_matches_model("2MN300Y3B", orders_near(real_order(3), 0))
}

test "the report matches the model when one slip ties with two, in another warehouse" {
  expect_report_matches_model("2MN300T5D", orders_near(real_order(25), 0))
}
