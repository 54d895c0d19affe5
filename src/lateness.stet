// Which of a finished shift's orders missed their vans.
import ./shift { Shift }
import ./units { CartId, VanId }

pub data Late { cart: CartId, van: VanId, by: Duration }

// They're in the order that they started.
pub fn late_orders(shift: Shift) -> List<Late> {
  var late = List<Late>()
  for cart in 0..shift.carts.size {
    van = shift.order_in(cart).van else continue
    by = shift.finish_of(cart).at - shift.plan.vans[van].leaves
    if by > 0s { late.push(Late { cart, van, by }) }
  }

  late
}
