// What the handhelds and the desk say to each other. Any message may be lost, repeated or late.
//
// A cart's pick list travels in a Grant, which makes one picker responsible until its lease runs
// out. Handhelds pass a grant straight to each other, lease and all. The desk renews leases, and
// makes a new grant, with the next term, only once every lease on the old one has run out.
import ./pace { Meter }
import ./pick_list { PickList }
import ./units { CartId, Millimetres, PickerId }

pub const lease_length = 30s

pub data Lease { term: Int, until: Duration }

// A picker has scanned a cart, and wants its list. No two of a picker's asks have the same time.
pub data Ask { picker: PickerId, cart: CartId, position: Millimetres, at: Duration }

// It's good only as the answer to that one ask, so a late copy can't be used a second time.
pub data Grant { ask: Ask, lease: Lease, list: PickList }

pub type Message =
  | reading(picker: PickerId, meter: Meter)  // to teammates, now and then
  | ask(Ask)  // to everyone, since anyone may have the list
  | grant(Grant)  // to the picker who asked
  | progress(Grant)  // to the desk, which answers with one of the last three
  | at_packing(Grant)  // the same, once the cart has reached the end
  | renewed(cart: CartId, lease: Lease)
  | revoked(cart: CartId, term: Int)  // that term is over
  | closed(cart: CartId)              // the desk has the finished list

pub type Node = desk | handheld(PickerId)

pub data Envelope { to: Node, message: Message }
