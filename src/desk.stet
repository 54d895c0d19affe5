// The dispatch desk's rules. It gives out each order's list, keeps a copy in case a handheld dies,
// and takes the finished list in. It only ever answers, so it's up to handhelds to try again.
import ./messages { Ask, Envelope, Grant, Lease, Message, lease_length }
import ./pick_list { PickList }
import ./units { PickerId }

pub data Finish { picker: PickerId, at: Duration }

// What the desk knows about one cart.
pub data Account {
  list: PickList,                               // This may be behind the responsible picker's.
  lease: Lease = Lease { term: 0, until: 0s },  // Term 0 means that the list has never gone out.
  granted_to: Ask? = none,                      // The ask that began this term.
  newest_ask_at: Duration = 0s,                 // Of the asks that are known to have been answered.
  finish: Finish? = none,
}

pub type Desk { pub readonly accounts: List<Account> }  // One for each cart that has entered.
  claim every account in @accounts {
    account.lease.term >= 0 and (account.lease.term == 0) == (account.granted_to is none)
  }
  // An order is finished only when each of its units is picked, missing or flagged for recount.
  claim every account in @accounts {
    if account.finish is not none {
      every line in account.list.lines { line.picked + line.missing + line.recount == line.ordered }
    }
  }

// The two things that a message may do to a cart's lease.
pub spec fn keeps_term(before: Account, after: Account) -> Bool {
  after.lease.term == before.lease.term
    and after.lease.until >= before.lease.until
    and after.granted_to == before.granted_to
}

pub spec fn begins_term(before: Account, after: Account, ask: Ask, now: Duration) -> Bool {
  now >= before.lease.until
    and after.lease.term == before.lease.term + 1
    and after.granted_to == ask
}

// A list changes within a term only by a report from that term. Each term but the first begins with
// a recount, of all that's open up to where the cart is.
pub spec fn may_update(before: Account, after: Account, cart: Int, message: Message) -> Bool {
  if after.lease.term == before.lease.term {
    after.granted_to == before.granted_to
      and (after.list == before.list
        or (message is :progress(grant) | :at_packing(grant)
          and grant.ask.cart == cart
          and grant.lease.term == before.lease.term
          and after.list == grant.list))
  } else {
    after.lease.term > before.lease.term
      and message is :ask(ask)
      and ask.cart == cart
      and after.granted_to == ask
      and if before.granted_to is none {
        after.list == before.list
      } else {
        every line in after.list.lines { line.position > ask.position or line.open() == 0 }
      }
  }
}

pub fn Desk.new() -> Desk { Desk { accounts: [] } }

// The next cart has entered the line, and this is its order's list.
pub fn Desk.open_account(edit self, list: PickList) {
  claim @accounts == old @accounts + [Account { list }]

  @accounts.push(Account { list })
}

pub fn Desk.receive(edit self, message: Message, now: Duration) -> Envelope? {
  claim @accounts.size == old @accounts.size
  claim every cart, account in @accounts {
    keeps_term((old @accounts)[cart], account)
      or (message is :ask(ask)
        and ask.cart == cart
        and begins_term((old @accounts)[cart], account, ask, now))
  }

  claim every cart, account in @accounts {
    may_update((old @accounts)[cart], account, cart, message)
  }

  // A recovery doesn't give up on any unit that's further on than the cart.
  claim if message is :ask(ask) {
    every cart, account in old @accounts {
      every i, line in account.list.lines {
        if line.position > ask.position { @accounts[cart].list.lines.get(i) == line }
      }
    }
  }

  // A finished order is never touched again.
  claim every cart, account in old @accounts {
    account.finish is none or @accounts[cart] == account
  }

  // Whatever it sends is what's in its books.
  claim if result is some(reply) {
    match reply.message {
      :grant(grant) => @accounts.get(grant.ask.cart) is some(account)
        and account.granted_to == grant.ask
        and account.lease == grant.lease
        and account.list == grant.list
      :renewed(cart, lease) => @accounts.get(cart)?.lease == lease
      :closed(cart) => @accounts.get(cart) is some(account) and account.finish is not none
      :revoked(_, _) => true
      :reading(_, _) | :ask(_) | :progress(_) | :at_packing(_) => false
    }
  }

  (ask, answer) = match message {
    :ask(ask) => (ask, try @accounts[ask.cart].answer_ask(ask, now))
    :progress(grant) => (grant.ask, @accounts[grant.ask.cart].answer_report(grant, false, now))
    :at_packing(grant) => (grant.ask, @accounts[grant.ask.cart].answer_report(grant, true, now))
    :reading(_, _) | :grant(_) | :renewed(_, _) | :revoked(_, _) | :closed(_) => return none
  }

  Envelope { to: :handheld(ask.picker), message: answer }
}

fn Account.answer_ask(edit self, ask: Ask, now: Duration) -> Message? {
  if @finish is not none { return :closed(ask.cart) }

  // If the same ask comes again, our answer was probably lost, and it only needs repeating.
  if @granted_to != ask {
    if now < @lease.until or ask.at <= @newest_ask_at { return none }
    if @lease.term > 0 { @list.flag_for_recount(ask.position) }
    @lease.term += 1
    @granted_to = ask
    @newest_ask_at = ask.at
  }

  @renew(now)
  :grant(Grant { ask, lease: @lease, list: @list })
}

fn Account.answer_report(edit self, grant: Grant, is_at_packing: Bool, now: Duration) -> Message {
  cart = grant.ask.cart
  if @finish is not none { return :closed(cart) }
  if grant.lease.term != @lease.term { return :revoked(cart, grant.lease.term) }

  // Reports can overtake each other, but within a term a list only gets closer to complete.
  if grant.list.progress() > @list.progress() { @list = grant.list }
  @newest_ask_at = max(@newest_ask_at, grant.ask.at)
  if is_at_packing and @list.is_complete() {
    @finish = Finish { picker: grant.ask.picker, at: now }
    return :closed(cart)
  }

  // Even a lease that has run out can be renewed, since nobody else has been given the cart.
  @renew(now)
  :renewed(cart, @lease)
}

fn Account.renew(edit self, now: Duration) { @lease.until = max(@lease.until, now + lease_length) }
