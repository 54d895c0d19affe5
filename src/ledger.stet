// Why the desk can trust a list that comes by radio. Nothing here runs: it's an invariant that the
// network keeps of every copy of a list, whether that's at the desk, on a handheld or in the air.
import ./desk { Account }
import ./handheld { Handheld }
import ./messages { Message }
import ./pick_list { Line, Outcome, PickList, is_recorded, is_same_order }
import ./units { CartId, ItemId, Millimetres, ShelfId }

pub data Pick { cart: CartId, shelf: ShelfId, position: Millimetres }

// What's really so, whatever any node believes.
pub spec data Ledger {
  orders: List<PickList>,  // One for each cart that has entered.
  picks: List<Pick>,       // One for each unit that has gone into a cart.
  empty_shelves: List<ShelfId>,
}

pub spec fn Ledger.units_in(self, cart: Int, item: ItemId) -> Int {
  @picks.count(pick => pick.cart == cart and pick.shelf.item == item)
}

pub spec fn Ledger.units_from(self, shelf: ShelfId) -> Int {
  @picks.count(pick => pick.shelf == shelf)
}

// The list has each unit in the cart down as picked, or else flagged for recount.
pub spec fn Ledger.is_covered_by(self, cart: Int, list: PickList) -> Bool {
  every line in list.lines { @units_in(cart, line.item) <= line.picked + line.recount }
}

pub spec fn Ledger.has_no_picks_beyond(self, cart: Int, position: Int) -> Bool {
  every pick in @picks { pick.cart != cart or pick.position <= position }
}

pub spec fn Ledger.after_reach(self, cart: CartId, line: Line, outcome: Outcome) -> Ledger {
  match outcome {
    :picked => Ledger {
      ..self,
      picks: @picks + [Pick { cart, shelf: line.shelf(), position: line.position }],
    }
    :shelf_empty => Ledger { ..self, empty_shelves: @empty_shelves + [line.shelf()] }
  }
}

// A copy may be out of date, but nothing on it is wrong. It can only be behind the cart by picks
// from its own shelf or a later one, since those that it has passed are empty.
pub spec fn is_true_line(ledger: Ledger, cart: Int, line: Line) -> Bool {
  line.picked <= ledger.units_in(cart, line.item) <= line.ordered - line.missing
    and (every index in 0..line.shelves_passed {
      ledger.empty_shelves.has(ShelfId { item: line.item, index })
    })
    and (line.missing == 0 or (line.is_at_last_shelf() and ledger.empty_shelves.has(line.shelf())))
    and (ledger.units_in(cart, line.item) <= line.picked + line.recount
      or any pick in ledger.picks { pick.cart == cart and pick.position >= line.position })
}

pub spec fn is_true_list(ledger: Ledger, cart: Int, list: PickList) -> Bool {
  0 <= cart < ledger.orders.size
    and is_same_order(list, ledger.orders[cart])
    and every line in list.lines { is_true_line(ledger, cart, line) }
}

pub spec fn is_finished(accounts: [Account], cart: Int) -> Bool {
  0 <= cart < accounts.size and accounts[cart].finish is not none
}

pub spec fn is_true_message(ledger: Ledger, accounts: [Account], message: Message) -> Bool {
  match message {
    :grant(grant) | :progress(grant) | :at_packing(grant) =>
      is_true_list(ledger, grant.ask.cart, grant.list)
    :closed(cart) => is_finished(accounts, cart)
    :reading(_, _) | :ask(_) | :renewed(_, _) | :revoked(_, _) => true
  }
}

pub spec fn is_true_handheld(ledger: Ledger, accounts: [Account], device: Handheld) -> Bool {
  (every cart, grant in device.held { is_true_list(ledger, cart, grant.list) })
    and (every _, grant in device.passed { is_true_list(ledger, grant.ask.cart, grant.list) })
    and if device.in_hand is some(hand) and hand.is_closed { is_finished(accounts, hand.cart) }
}

pub spec fn keeps_lists_true(before: Ledger, after: Ledger) -> Bool {
  every cart: CartId {
    every list: PickList {
      if is_true_list(before, cart, list) { is_true_list(after, cart, list) }
    }
  }
}

pub proof fn picker_reaches(
  ledger: Ledger,
  cart: CartId,
  before: PickList,
  after: PickList,
  line: Line,
  outcome: Outcome,
) {
  require is_true_list(ledger, cart, before), is_recorded(before, after, outcome)
  require before.next is some(next) and before.lines[next] == line
  require ledger.is_covered_by(cart, before)
  require if outcome == :picked { not ledger.empty_shelves.has(line.shelf()) }
  claim ledger.after_reach(cart, line, outcome).is_covered_by(cart, after)
  claim keeps_lists_true(ledger, ledger.after_reach(cart, line, outcome))
  claim is_true_list(ledger.after_reach(cart, line, outcome), cart, after)
}
