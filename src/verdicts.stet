// Decides what to make of a code that was heard.
import ./codes { Code, Order }
import ./repairs { Guess }
import ./stores { Objection, Store }

pub type Verdict =
  | valid(Order)
  | impossible(Order, Objection)  // It passes the check, but can't be this store's.
  | fails_check(List<Guess>)

pub fn judge(heard: Code, store: Store) -> Verdict {
  claim (result is :fails_check(_)) == not codes.passes_check(heard)
  claim (result is :valid(_))
    == (codes.decode(heard) is some(order) and stores.is_possible(store, order))

  // An order is never called valid unless the customer gave exactly its code.
  claim if result is :valid(order) { codes.encode(order) == heard }

  claim if result is :fails_check(guesses) {
    every guess in guesses { repairs.may_be_offered(guess, store) }
  }

  claim if result is :fails_check(guesses) { repairs.is_ranked(guesses) }

  order = codes.decode(heard) else return :fails_check(repairs.guesses_for(heard, store))
  if store.objection_to(order) is some(objection) { return :impossible(order, objection) }
  proof codes.order_has_one_code(heard, codes.encode(order), order)
  :valid(order)
}
