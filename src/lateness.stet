// Which of a finished shift's orders missed their vans.
import ./shift { Shift }
import ./units { CartId, VanId }

pub data Late { cart: CartId, van: VanId, by: Duration }

spec fn is_late(shift: Shift, cart: Int) -> Bool {
  shift.backlog.starts.get(cart) is some(start)
    and shift.plan.orders.get(start.order) is some(order)
    and shift.plan.leaving_time(order) is some(leaves)
    and shift.network.desk.accounts.get(cart) is some(account)
    and account.finish is some(finish)
    and finish.at > leaves
}

pub fn late_orders(shift: Shift) -> List<Late> {
  // It has just the orders that were finished after their vans left, in the order that they
  // started.
  claim every cart in 0..shift.carts.size {
    is_late(shift, cart) == any one in result { one.cart == cart }
  }

  claim every one in result { is_late(shift, one.cart) }
  claim every i in 1..result.size { result[i - 1].cart < result[i].cart }

  var late = List<Late>()
  for cart in 0..shift.carts.size {
    van = shift.order_in(cart).van else continue
    by = shift.finish_of(cart).at - shift.plan.vans[van].leaves
    if by > 0s { late.push(Late { cart, van, by }) }
  }

  late
}
