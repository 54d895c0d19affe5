// The measures and ids that every module shares. A time is a Duration since the shift began.

// A length, or a position along the line, counted from its start.
pub type Millimetres = Int

// At a millimetre a second, a cart goes one of these in a microsecond.
pub type Nanometres = Int

// Each of these is an index into one of the plan's lists. Cart n carries order n.
pub type CartId = Size
pub type PickerId = Size
pub type ShelfId = Size
