// The command line of ordercode.
import cli
import io
import system
import time { Date }
import zone
import ./codes { Order, Sequence, Warehouse }
import ./order_lists { OrderList }
import ./reports
import ./speech
import ./stores { Store }
import ./verdicts { Diagnosis }

// Issues and explains order codes, and guesses the original of one that was misheard.
data Options {
  warehouses: Text = "1-30",  // the warehouses that exist, such as 1-4,7
  since: Date = codes.first_date,  // the earliest possible date of an order
  today: Date?,  // the latest possible date of an order, if it isn't the local date
  orders: cli.File?,  // for explain, a list of the store's real orders
  brief: Bool,  // for explain, print just the best match's code, after GUESS if it's a repair
  command: Command,
}

type Command =
  | issue(warehouse: Warehouse, sequence: Sequence, Issue)  // print an order's code
  | explain(code: Words)  // decode or repair a code, written or spoken

type Words = List<Text> where it.size > 0

data Issue {
  date: Date?,  // the order's date, if it isn't today
}

Options is cli.Cli {
  warehouses as "--warehouses LIST",
  since as "--since DATE",
  today as "--today DATE",
  orders as "--orders FILE",
  command as "COMMAND"
}

Issue is cli.Cli { date as "--date DATE" }

// A request that can't be carried out.
type Refusal { message: Text }

const exit_ok: u8 = 0
const exit_bad_code: u8 = 1
const exit_refused: u8 = 2

// Apart from help and refusals, all that's printed comes under the claims on the two commands.
claim never uses Stdout except [issue, explain, cli.read, cli.report]
claim never uses Log except [explain, io.report, cli.read, cli.report]

fn main() -> u8 {
  options = cli.read<Options>("ordercode", reject_repeats: true) catch e { return cli.report(e) }
  if is_repeated("--brief") {
    return cli.report(cli.invalid("ordercode", "--brief was given twice"))
  }

  run(options) catch refusal {
    io.report(exit_refused, "ordercode: {system.unquoted_line(refusal.message)}")
  }
}

// `reject_repeats` only covers the options that take a value.
fn is_repeated(flag: Str) -> Bool {
  arguments = Env.args()
  options_end = arguments.find_where(argument => argument == "--") else arguments.size
  arguments[..options_end].count(argument => argument == flag) > 1
}

fn run(options: Options) -> u8 {
  if options.command is :issue(_, _, _) and options.orders is not none {
    fail Refusal { message: "--orders is only for explain" }
  }

  if options.command is :issue(_, _, _) and options.brief {
    fail Refusal { message: "--brief is only for explain" }
  }

  store = store_of(options)
  match options.command {
    :issue(warehouse, sequence, Issue { date }) =>
      issue(store, date else store.today, warehouse, sequence)
    :explain(words) => explain(store, words.join(" "), options.brief)
  }
}

fn store_of(options: Options) -> Store {
  warehouses = stores.parse_warehouses(options.warehouses)
    else fail Refusal { message: "--warehouses must list numbers from 0 to 30, as in 1-4,7" }

  today = options.today else local_date()
  if options.since.is_after(today) { fail Refusal { message: "--since is after today, {today}" } }

  list: OrderList? = if options.orders is some(file) { read_list(file.path()) } else { none }
  Store { since: options.since, today, warehouses, list }
}

fn read_list(path: Path) -> OrderList {
  contents = io.read(path) catch e {
    fail Refusal { message: "can't read the list of orders: {e}" }
  }

  order_lists.parse(contents) catch line {
    fail Refusal { message: reports.describe_bad_line(line) }
  }
}

fn local_date() -> Date {
  local = zone.local(system.time_zone()) catch e { fail Refusal { message: "{e}" } }
  local.to_local(Clock.now()).date
}

fn issue(store: Store, date: Date, warehouse: Warehouse, sequence: Sequence) -> u8 {
  proved require store.list is none

  claim succeeds
    == (codes.can_hold(date) and stores.is_possible(store, Order { date, warehouse, sequence }))
  claim if succeeds {
    result == 0
      and io.printed()
        == codes.with_dashes(codes.encode(Order { date, warehouse, sequence })) + "\n"
  } else {
    io.printed() == ""
  }

  if not codes.can_hold(date) {
    fail Refusal { message: "a code's date must be from {codes.first_date} to {codes.last_date}" }
  }

  order = Order { date, warehouse, sequence }
  if store.objection_to(order) is some(objection) {
    fail Refusal { message: reports.describe_objection(objection, order, store) }
  }

  Console.print(codes.grouped(codes.encode(order)))
  exit_ok
}

spec fn as_lines(lines: [Text]) -> [u8] { lines.flat_map(line => "{line}\n".bytes) }

fn explain(store: Store, said: Str, is_brief: Bool) -> u8 {
  claim if speech.hear(said, allows_miscount(store)) returns heard {
    succeeds
      and io.printed()
        == if not is_brief {
          as_lines(reports.describe(heard, verdicts.judge(heard, store), store))
        } else if reports.describe_briefly(verdicts.judge(heard, store)) is some(answer) {
          answer.bytes + "\n"
        } else {
          ""
        }
      and result == if verdicts.judge(heard, store) is :valid(_) { 0 } else { 1 }
  } else {
    fails and io.printed() == ""
  }

  // Standard error is only used to say why there's no brief answer, or to warn about one.
  claim never uses Log except [io.print_error]
  claim if is_brief
      and speech.hear(said, allows_miscount(store)) returns heard
      and (reports.describe_briefly(verdicts.judge(heard, store)) is none
        or verdicts.judge(heard, store) is :garbled(Diagnosis { has_warning: true, .. })) {
    io.print_error.calls.size == 1
      and io.print_error(reports.describe(heard, verdicts.judge(heard, store), store)[0]) called
  } else {
    io.print_error never called
  }

  heard = speech.hear(said, allows_miscount(store)) catch unclear {
    fail Refusal { message: reports.describe_unclear(unclear) }
  }

  verdict = verdicts.judge(heard, store)
  report = reports.describe(heard, verdict, store)
  if is_brief {
    answer = reports.describe_briefly(verdict)
    if answer is none or verdict.has_warning() { io.print_error(report[0]) }
    if answer is some(line) { Console.print(line) }
  } else {
    print_lines(report)
  }

  if verdict is :valid(_) { exit_ok } else { exit_bad_code }
}

// Only a list of orders can repair a dropped or an extra character.
fn allows_miscount(store: Store) -> Bool { store.list is not none }

fn print_lines(lines: [Text]) {
  claim io.printed() == as_lines(lines)

  for line in lines { Console.print(line) }
}
