// The measures and ids that every module shares. A time is a Duration since the shift began.

// A length, or a position along the line, counted from its start.
pub type Millimetres = Int

// At a millimetre a second, a cart goes one of these in a microsecond.
pub type Nanometres = Int

// A stretch of time. It includes its first moment and not its last, so two that touch don't
// overlap.
pub data Span { from: Duration, until: Duration }

pub fn Span.length(self) -> Duration { @until - @from }

pub fn Span.covers(self, time: Duration) -> Bool { @from <= time < @until }

// Carts are numbered as they enter the line.
pub type CartId = Size

// Each of these is an index into one of the plan's lists.
pub type ItemId = Size
pub type OrderId = Size
pub type PickerId = Size
pub type VanId = Size

// An item's shelves are counted from the start of the line.
pub data ShelfId { item: ItemId, index: Size }
