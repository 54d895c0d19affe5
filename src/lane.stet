// Where the carts are. They go through the aisles in single file, in the order of their ids.
import ./units { CartId, Millimetres }

pub type Lane {
  pub readonly cart_length: Millimetres,
  pub readonly front: CartId = 0,                  // All the carts before this one have left.
  pub readonly positions: List<Millimetres> = [],  // The front cart's is first.
}
  claim @cart_length > 0
  // Each cart is at least a cart's length behind every cart that entered before it.
  claim every ahead in 0..@positions.size {
    every behind in ahead + 1..@positions.size {
      @positions[behind] + @cart_length <= @positions[ahead]
    }
  }

pub fn Lane.new(cart_length: Millimetres) -> Lane {
  require cart_length > 0

  Lane { cart_length }
}

// The cart that will enter next.
pub fn Lane.next_cart(self) -> CartId { @front + @positions.size }

pub fn Lane.has(self, cart: CartId) -> Bool { @front <= cart < @next_cart() }

pub fn Lane.position(self, cart: CartId) -> Millimetres {
  require @has(cart)

  @positions[cart - @front]
}

// The first cart that someone meets on walking back from `position`. It may be yet to enter.
pub fn Lane.first_behind(self, position: Millimetres) -> CartId {
  @front + @positions.count(at => at > position)
}

pub fn Lane.has_room(self) -> Bool { @positions.last() is not some(last) or last >= @cart_length }

// Puts the next cart at the start, or returns none if there's no room yet.
pub fn Lane.enter(edit self) -> CartId? {
  claim @front == old @front
  claim @positions == if result is none { old @positions } else { old @positions + [0] }

  if not @has_room() { return none }
  cart = @next_cart()
  @positions.push(0)
  cart
}

// Moves a cart forward by `distance`, or as far as the cart ahead allows. Returns how far it went.
pub fn Lane.advance(edit self, cart: CartId, distance: Millimetres) -> Millimetres {
  require @has(cart), distance >= 0
  claim 0 <= result <= distance
  claim @front == old @front and @positions.size == old @positions.size
  claim every i, at in @positions {
    at == (old @positions)[i] + if @front + i == cart { result } else { 0 }
  }

  index = cart - @front
  var moved = distance
  if index > 0 {
    moved = min(distance, @positions[index - 1] - @cart_length - @positions[index])
  }

  @positions[index] += moved
  moved
}

// Only the front cart can leave.
pub fn Lane.leave(edit self, cart: CartId) {
  require @has(cart), cart == @front
  claim @front == cart + 1 and @positions == (old @positions)[1..]

  @positions.remove(0)
  @front += 1
}
