// Why no unit is picked twice. Nothing here runs: it's an invariant that the network keeps, on top
// of those in custody.stet and ledger.stet, and the reason why each step keeps it.
//
// Most copies of a list fall behind the cart. But any copy that a picker could still work from is
// fresh, which means that it owns up to every unit in the cart, as picked or flagged for recount.
import ./custody { World, changes_only_handheld, is_current, is_safe, is_safe_message, was_made }
import ./desk { Account }
import ./handheld { Handheld, only_copies_lists, records, reuses_no_ask }
import ./ledger { Ledger, is_true_list }
import ./messages { Ask, Grant, Message }
import ./pick_list { Outcome, PickList }
import ./units { CartId, ItemId }

pub spec fn is_awaited(world: World, ask: Ask) -> Bool {
  ask.picker < world.handhelds.size and world.handhelds[ask.picker].open_ask == ask
}

// Nobody has yet worked on this cart in its current term, so the desk may send its copy again.
pub spec fn is_unclaimed(world: World, account: Account) -> Bool {
  account.granted_to is not some(ask) or is_awaited(world, ask)
}

pub spec fn is_fresh_grant(
  world: World,
  ledger: Ledger,
  cart: CartId,
  grant: Grant,
  is_usable: Bool,
) -> Bool {
  cart < world.accounts.size
    and world.accounts[cart].granted_to is not none
    and grant.lease.term <= world.accounts[cart].lease.term
    and if is_current(world, cart, grant.lease)
        and (is_usable or is_unclaimed(world, world.accounts[cart])) {
          ledger.is_covered_by(cart, grant.list)
        }
}

pub spec fn is_fresh_offer(world: World, ledger: Ledger, grant: Grant) -> Bool {
  is_fresh_grant(world, ledger, grant.ask.cart, grant, is_awaited(world, grant.ask))
}

pub spec fn is_fresh_message(world: World, ledger: Ledger, message: Message) -> Bool {
  match message {
    :grant(grant) => is_fresh_offer(world, ledger, grant)
    :progress(grant) | :at_packing(grant) =>
      is_fresh_grant(world, ledger, grant.ask.cart, grant, false)
    :reading(_, _) | :ask(_) | :renewed(_, _) | :revoked(_, _) | :closed(_) => true
  }
}

pub spec fn is_fresh_handheld(world: World, ledger: Ledger, device: Handheld) -> Bool {
  (every cart, grant in device.held { is_fresh_grant(world, ledger, cart, grant, true) })
    and every _, grant in device.passed { is_fresh_offer(world, ledger, grant) }
}

pub spec fn is_fresh(world: World, ledger: Ledger) -> Bool {
  (every device in world.handhelds { is_fresh_handheld(world, ledger, device) })
    and every cart, account in world.accounts {
      if is_unclaimed(world, account) { ledger.is_covered_by(cart, account.list) }
    }
}

// So is any message that was in the air during the step.
pub spec fn stays_fresh(before: World, was: Ledger, after: World, ledger: Ledger) -> Bool {
  is_fresh(after, ledger) and every message: Message {
    if is_safe_message(before, message) and is_fresh_message(before, was, message) {
      is_fresh_message(after, ledger, message)
    }
  }
}

pub proof fn handheld_copies(
  before: World,
  after: World,
  ledger: Ledger,
  picker: Int,
  received: Message?,
) {
  require is_safe(before), is_fresh(before, ledger), changes_only_handheld(before, after, picker)
  require reuses_no_ask(before.handhelds[picker], after.handhelds[picker])
  require only_copies_lists(before.handhelds[picker], after.handhelds[picker], received)
  require if received is some(message) { is_fresh_message(before, ledger, message) }
  claim stays_fresh(before, ledger, after, ledger)

  prove every ask: Ask {
    if was_made(before, ask) and is_awaited(after, ask) { is_awaited(before, ask) }
  }

  prove every account in before.accounts {
    if is_unclaimed(after, account) { is_unclaimed(before, account) }
  }
}

// The responsible picker owns the cart, so theirs is the only copy that has to keep up.
pub proof fn handheld_records(
  before: World,
  was: Ledger,
  after: World,
  ledger: Ledger,
  picker: Int,
  cart: CartId,
  outcome: Outcome,
) {
  require is_safe(before), is_fresh(before, was), changes_only_handheld(before, after, picker)
  require before.handhelds[picker].in_hand?.cart == cart
  require before.handhelds[picker].is_responsible(cart, before.now)
  require records(before.handhelds[picker], after.handhelds[picker], outcome)
  require after.handhelds[picker].held.get(cart) is some(grant)
    and ledger.is_covered_by(cart, grant.list)
  require every other: CartId {
    every item: ItemId {
      other == cart or ledger.units_in(other, item) == was.units_in(other, item)
    }
  }

  claim stays_fresh(before, was, after, ledger)

  prove every ask: Ask { is_awaited(after, ask) == is_awaited(before, ask) }
  prove before.owners.get(cart) == picker
  prove not is_unclaimed(before, before.accounts[cart])
  prove every other: CartId {
    every list: PickList {
      if other != cart and was.is_covered_by(other, list) { ledger.is_covered_by(other, list) }
    }
  }
}

// Nothing has been picked for a cart from further on than its holder's handheld thinks it is.
// That's why a recount up to there makes an old copy fresh again.
pub spec fn knows_place(ledger: Ledger, device: Handheld) -> Bool {
  (device.in_hand is not some(hand) or ledger.has_no_picks_beyond(hand.cart, hand.position))
    and (device.open_ask is not some(ask) or ledger.has_no_picks_beyond(ask.cart, ask.position))
}

pub proof fn desk_answers(before: World, after: World, ledger: Ledger, message: Message) {
  require is_fresh(before, ledger), is_fresh_message(before, ledger, message)
  require identical(after.handhelds, before.handhelds), after.accounts.size == before.accounts.size
  require every device in before.handhelds { knows_place(ledger, device) }
  require every cart, account in after.accounts {
    is_true_list(ledger, cart, account.list)
      and desk.may_update(before.accounts[cart], account, cart, message)
  }

  claim stays_fresh(before, ledger, after, ledger)

  // An ask that's out of date may start a term with too short a recount, but nobody can use that
  // term.
  prove every ask: Ask {
    if is_awaited(before, ask) { ledger.has_no_picks_beyond(ask.cart, ask.position) }
  }
}
