// Why a cart never has two responsible pickers. Nothing here runs: it's the invariant that the
// network keeps, and the reason why each of a handheld's steps keeps it.
//
// In the desk's current term, each cart has one owner, who either holds its grant or is the only
// one who could still accept it. Every lease from an earlier term has run out.
import ./desk { Account }
import ./handheld { Handheld, gains_nothing, may_receive, passes_on }
import ./messages { Ask, Lease, Message }

pub spec data World {
  now: Duration,
  accounts: List<Account>,
  handhelds: List<Handheld>,
  owners: SpecMap<Int, Int>,  // No node knows these.
}

// No copy of a lease outlasts the desk's own, and those from earlier terms are over.
pub spec fn is_covered(world: World, cart: Int, lease: Lease) -> Bool {
  0 <= cart < world.accounts.size
    and lease.term <= world.accounts[cart].lease.term
    and lease.until
      <= if is_current(world, cart, lease) { world.accounts[cart].lease.until } else { world.now }
}

pub spec fn is_current(world: World, cart: Int, lease: Lease) -> Bool {
  0 <= cart < world.accounts.size and lease.term == world.accounts[cart].lease.term
}

// So no ask that its picker makes in future can be mistaken for this one.
pub spec fn was_made(world: World, ask: Ask) -> Bool {
  ask.picker < world.handhelds.size and ask.at <= world.handhelds[ask.picker].last_asked_at
}

// A grant that isn't held can only be put to use by the cart's owner.
pub spec fn is_safe_offer(world: World, ask: Ask, lease: Lease) -> Bool {
  is_covered(world, ask.cart, lease)
    and was_made(world, ask)
    and if is_current(world, ask.cart, lease) and world.handhelds[ask.picker].open_ask == ask {
      world.owners.get(ask.cart) == ask.picker
    }
}

pub spec fn is_safe_message(world: World, message: Message) -> Bool {
  match message {
    :ask(ask) => was_made(world, ask)
    :grant(grant) => is_safe_offer(world, grant.ask, grant.lease)
    :renewed(cart, lease) => is_covered(world, cart, lease)
    :reading(_, _) | :progress(_) | :at_packing(_) | :revoked(_, _) | :closed(_) => true
  }
}

pub spec fn is_safe_handheld(world: World, picker: Int, device: Handheld) -> Bool {
  device.id == picker
    and every cart, grant in device.held {
      is_covered(world, cart, grant.lease)
        and if is_current(world, cart, grant.lease) { world.owners.get(cart) == picker }
    }
    and every _, grant in device.passed { is_safe_offer(world, grant.ask, grant.lease) }
}

pub spec fn is_safe_account(world: World, cart: Int, account: Account) -> Bool {
  if account.granted_to is some(ask) {
    ask.cart == cart and is_safe_offer(world, ask, account.lease)
  }
}

pub spec fn is_safe(world: World) -> Bool {
  (every picker, device in world.handhelds { is_safe_handheld(world, picker, device) })
    and every cart, account in world.accounts { is_safe_account(world, cart, account) }
}

// The world is still safe after a step, and so is any message that was in the air during it.
pub spec fn stays_safe(before: World, after: World) -> Bool {
  is_safe(after) and every message: Message {
    if is_safe_message(before, message) { is_safe_message(after, message) }
  }
}

// The two worlds are the same but for one handheld, and perhaps the owners.
pub spec fn changes_only_handheld(before: World, after: World, picker: Int) -> Bool {
  after.now == before.now
    and identical(after.accounts, before.accounts)
    and after.handhelds.size == before.handhelds.size
    and 0 <= picker < before.handhelds.size
    and every other in 0..before.handhelds.size {
      other == picker or identical(after.handhelds[other], before.handhelds[other])
    }
}

pub proof fn handheld_acts(before: World, after: World, picker: Int) {
  require is_safe(before), changes_only_handheld(before, after, picker)
  require identical(after.owners, before.owners)
  require gains_nothing(before.handhelds[picker], after.handhelds[picker])
  claim stays_safe(before, after)
}

pub proof fn handheld_receives(before: World, after: World, picker: Int, message: Message) {
  require is_safe(before), changes_only_handheld(before, after, picker)
  require identical(after.owners, before.owners), is_safe_message(before, message)
  require may_receive(before.handhelds[picker], after.handhelds[picker], message)
  claim stays_safe(before, after)
}

pub proof fn handheld_passes(before: World, after: World, picker: Int, ask: Ask) {
  require is_safe(before), changes_only_handheld(before, after, picker)
  require identical(after.owners, before.owners.with_entry(ask.cart, ask.picker)),
    was_made(before, ask)
  require passes_on(before.handhelds[picker], after.handhelds[picker], ask, before.now)
  claim stays_safe(before, after)
}

// Ownership moves only when a handheld gives up a list for an ask, or the desk begins a term.
pub spec fn owners_after_handheld(
  before: World,
  picker: Int,
  device: Handheld,
  message: Message,
) -> SpecMap<Int, Int> {
  if message is :ask(ask)
      and before.handhelds.get(picker) is some(was)
      and was.held.has(ask.cart)
      and not device.held.has(ask.cart) {
    before.owners.with_entry(ask.cart, ask.picker)
  } else {
    before.owners
  }
}

pub spec fn owners_after_desk(
  before: World,
  accounts: [Account],
  message: Message,
) -> SpecMap<Int, Int> {
  if message is :ask(ask)
      and accounts.get(ask.cart)?.lease.term != before.accounts.get(ask.cart)?.lease.term {
    before.owners.with_entry(ask.cart, ask.picker)
  } else {
    before.owners
  }
}
