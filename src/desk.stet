// The dispatch desk's rules. It gives out each order's list, keeps a copy in case a handheld dies,
// and takes the finished list in. It only ever answers, so it's up to handhelds to try again.
import ./messages { Ask, Envelope, Grant, Lease, Message, lease_length }
import ./pick_list { PickList }
import ./units { CartId, PickerId }

pub data Finish { picker: PickerId, at: Duration }

// What the desk knows about one cart.
pub data Account {
  list: PickList,                               // This may be behind the responsible picker's.
  lease: Lease = Lease { term: 0, until: 0s },  // Term 0 means that the list has never gone out.
  granted_to: Ask? = none,                      // The ask that began this term.
  newest_ask_at: Duration = 0s,                 // Of the asks that are known to have been answered.
  finish: Finish? = none,
}

pub type Desk { pub readonly accounts: List<Account> }

pub fn Desk.new(lists: [PickList]) -> Desk {
  Desk { accounts: lists.map(list => Account { list }) }
}

pub fn Desk.receive(edit self, message: Message, now: Duration) -> Envelope? {
  (ask, answer) = match message {
    :ask(ask) => (ask, try @accounts[ask.cart].answer_ask(ask, now))
    :progress(grant) => (grant.ask, @accounts[grant.ask.cart].answer_report(grant, false, now))
    :at_packing(grant) => (grant.ask, @accounts[grant.ask.cart].answer_report(grant, true, now))
    :reading(_, _) | :grant(_) | :renewed(_, _) | :revoked(_, _) | :closed(_) => return none
  }

  Envelope { to: :handheld(ask.picker), message: answer }
}

fn Account.answer_ask(edit self, ask: Ask, now: Duration) -> Message? {
  if @finish is not none { return :closed(ask.cart) }

  // If the same ask comes again, our answer was probably lost, and it only needs repeating.
  if @granted_to != ask {
    if now < @lease.until or ask.at <= @newest_ask_at { return none }
    if @lease.term > 0 { @list.flag_for_recount(ask.position) }
    @lease.term += 1
    @granted_to = ask
    @newest_ask_at = ask.at
  }

  @renew(now)
  :grant(Grant { ask, lease: @lease, list: @list })
}

fn Account.answer_report(edit self, grant: Grant, is_at_packing: Bool, now: Duration) -> Message {
  cart = grant.ask.cart
  if @finish is not none { return :closed(cart) }
  if grant.lease.term != @lease.term { return :revoked(cart, grant.lease.term) }

  // Reports can overtake each other, but within a term a list only gets closer to complete.
  if grant.list.open() < @list.open() { @list = grant.list }
  @newest_ask_at = max(@newest_ask_at, grant.ask.at)
  if is_at_packing and @list.is_complete() {
    @finish = Finish { picker: grant.ask.picker, at: now }
    return :closed(cart)
  }

  // Even a lease that has run out can be renewed, since nobody else has been given the cart.
  @renew(now)
  :renewed(cart, @lease)
}

fn Account.renew(edit self, now: Duration) { @lease.until = max(@lease.until, now + lease_length) }
