// Why the desk can trust a list that comes by radio. Nothing here runs: it's an invariant that the
// network keeps of every copy of a list, whether that's at the desk, on a handheld or in the air.
import ./desk { Account }
import ./handheld { Handheld }
import ./messages { Message }
import ./pick_list { Line, Outcome, PickList, is_recorded, is_same_order }
import ./units { CartId, ShelfId }

// What's really so, whatever any node believes.
pub spec data Ledger {
  orders: List<PickList>,          // One for each cart that has entered.
  picks: List<(CartId, ShelfId)>,  // One for each unit that has gone into a cart.
  empty_shelves: List<ShelfId>,
}

pub spec fn Ledger.units_in(self, cart: Int, shelf: ShelfId) -> Int {
  @picks.count(pick => pick.0 == cart and pick.1 == shelf)
}

// The list has each unit in the cart down as picked, or else flagged for recount.
pub spec fn Ledger.is_covered_by(self, cart: Int, list: PickList) -> Bool {
  every line in list.lines { @units_in(cart, line.shelf) <= line.picked + line.recount }
}

pub spec fn Ledger.has_no_picks_beyond(self, cart: Int, position: Int) -> Bool {
  if 0 <= cart < @orders.size {
    every line in @orders[cart].lines {
      line.position <= position or @units_in(cart, line.shelf) == 0
    }
  }
}

pub spec fn Ledger.after_reach(self, cart: CartId, shelf: ShelfId, outcome: Outcome) -> Ledger {
  match outcome {
    :picked => Ledger { ..self, picks: @picks + [(cart, shelf)] }
    :shelf_empty => Ledger { ..self, empty_shelves: @empty_shelves + [shelf] }
  }
}

// A copy may be out of date, but nothing on it is wrong.
pub spec fn is_true_line(ledger: Ledger, cart: Int, line: Line) -> Bool {
  line.picked <= ledger.units_in(cart, line.shelf) <= line.ordered - line.missing
    and (line.missing == 0 or ledger.empty_shelves.has(line.shelf))
}

pub spec fn is_true_list(ledger: Ledger, cart: Int, list: PickList) -> Bool {
  0 <= cart < ledger.orders.size
    and is_same_order(list, ledger.orders[cart])
    and every line in list.lines { is_true_line(ledger, cart, line) }
}

pub spec fn is_finished(accounts: [Account], cart: Int) -> Bool {
  0 <= cart < accounts.size and accounts[cart].finish is not none
}

pub spec fn is_true_message(ledger: Ledger, accounts: [Account], message: Message) -> Bool {
  match message {
    :grant(grant) | :progress(grant) | :at_packing(grant) =>
      is_true_list(ledger, grant.ask.cart, grant.list)
    :closed(cart) => is_finished(accounts, cart)
    :reading(_, _) | :ask(_) | :renewed(_, _) | :revoked(_, _) => true
  }
}

pub spec fn is_true_handheld(ledger: Ledger, accounts: [Account], device: Handheld) -> Bool {
  (every cart, grant in device.held { is_true_list(ledger, cart, grant.list) })
    and (every _, grant in device.passed { is_true_list(ledger, grant.ask.cart, grant.list) })
    and if device.in_hand is some(hand) and hand.is_closed { is_finished(accounts, hand.cart) }
}

pub spec fn keeps_lists_true(before: Ledger, after: Ledger) -> Bool {
  every cart: CartId {
    every list: PickList {
      if is_true_list(before, cart, list) { is_true_list(after, cart, list) }
    }
  }
}

pub proof fn picker_reaches(
  ledger: Ledger,
  cart: CartId,
  before: PickList,
  after: PickList,
  shelf: ShelfId,
  outcome: Outcome,
) {
  require is_true_list(ledger, cart, before), is_recorded(before, after, outcome)
  require before.next is some(next) and before.lines[next].shelf == shelf
  require ledger.is_covered_by(cart, before)
  require if outcome == :picked { not ledger.empty_shelves.has(shelf) }
  claim ledger.after_reach(cart, shelf, outcome).is_covered_by(cart, after)
  claim keeps_lists_true(ledger, ledger.after_reach(cart, shelf, outcome))
  claim is_true_list(ledger.after_reach(cart, shelf, outcome), cart, after)
}
