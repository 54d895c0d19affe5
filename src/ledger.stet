// Why the desk can trust a list that comes by radio. Nothing here runs: it's an invariant that the
// network keeps of every copy of a list, whether that's at the desk, on a handheld or in the air.
import ./desk { Account }
import ./handheld { Handheld }
import ./messages { Message }
import ./pick_list { PickList, is_same_order }

// What's really so, whatever any node believes.
pub spec data Ledger { orders: List<PickList> }

pub spec fn is_true_list(ledger: Ledger, cart: Int, list: PickList) -> Bool {
  0 <= cart < ledger.orders.size and is_same_order(list, ledger.orders[cart])
}

pub spec fn is_finished(accounts: [Account], cart: Int) -> Bool {
  0 <= cart < accounts.size and accounts[cart].finish is not none
}

pub spec fn is_true_message(ledger: Ledger, accounts: [Account], message: Message) -> Bool {
  match message {
    :grant(grant) | :progress(grant) | :at_packing(grant) =>
      is_true_list(ledger, grant.ask.cart, grant.list)
    :closed(cart) => is_finished(accounts, cart)
    :reading(_, _) | :ask(_) | :renewed(_, _) | :revoked(_, _) => true
  }
}

pub spec fn is_true_handheld(ledger: Ledger, accounts: [Account], device: Handheld) -> Bool {
  (every cart, grant in device.held {
    grant.ask.cart == cart and is_true_list(ledger, cart, grant.list)
  })
    and (every _, grant in device.passed { is_true_list(ledger, grant.ask.cart, grant.list) })
    and if device.in_hand is some(hand) and hand.is_closed { is_finished(accounts, hand.cart) }
}
