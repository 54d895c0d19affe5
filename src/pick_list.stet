// An order's pick list, which says what has become of each ordered unit.
import ./units { ItemId, Millimetres, ShelfId }

// Where an item's shelves are. Lists are copied into messages, so they all share one of these.
pub type Places = Frozen<List<Millimetres>>

// There's at least one, and they're in the order that a cart reaches them.
pub spec fn is_route(places: [Millimetres]) -> Bool {
  places.size > 0 and every i in 0..places.size {
    every j in i + 1..places.size { places[i] <= places[j] }
  }
}

// The units that an order wants of one item.
pub type Line {
  pub readonly item: ItemId,
  pub readonly places: Places,
  pub readonly shelves_passed: Size = 0,  // Each was found empty, and wasn't the last.
  pub readonly position: Millimetres,     // Of the shelf after those.
  pub readonly ordered: Size,
  pub readonly picked: Size = 0,
  pub readonly missing: Size = 0,
  pub readonly recount: Size = 0,
}
  // No unit is counted twice.
  claim @picked + @missing + @recount <= @ordered
  claim is_route(@places.value) and @places.get(@shelves_passed) == @position

pub fn Line.new(item: ItemId, take places: Places, ordered: Size) -> Line {
  proved require is_route(places.value)

  Line { item, position: places[0], places, ordered }
}

// The shelf to try for the open units.
pub fn Line.shelf(self) -> ShelfId { ShelfId { item: @item, index: @shelves_passed } }

pub fn Line.is_at_last_shelf(self) -> Bool { @shelves_passed == @places.size - 1 }

// How many units are still to be dealt with.
pub fn Line.open(self) -> Int { @ordered - @picked - @missing - @recount }

// What a picker finds on reaching for a unit.
pub type Outcome = picked | shelf_empty

pub type PickList {
  pub readonly lines: List<Line>,  // As the order names them.
  pub readonly next: Size?,        // The line to pick next. A handheld asks for it on every tick.
}
  claim has_no_item_twice(@lines)
  claim is_next(@lines, @next)

pub spec fn has_no_item_twice(lines: [Line]) -> Bool {
  every i, line in lines {
    every j, other in lines { i == j or line.item != other.item }
  }
}

// It's the open line that a cart reaches first. Of those at one place, it's the first that's named.
pub spec fn is_next(lines: [Line], next: Size?) -> Bool {
  chosen = next else return every line in lines { line.open() == 0 }
  chosen < lines.size and lines[chosen].open() > 0 and every i, line in lines {
    line.open() == 0
      or line.position > lines[chosen].position
      or (line.position == lines[chosen].position and i >= chosen)
  }
}

fn find_next(lines: [Line]) -> Size? {
  claim is_next(lines, result)

  var next: Size? = none
  for i, line in lines {
    if line.open() == 0 { continue }
    if next is not some(nearest) or line.position < lines[nearest].position { next = i }
  }

  next
}

pub fn PickList.new(lines: [Line]) -> PickList {
  proved require has_no_item_twice(lines)
  claim result.lines == lines

  PickList { lines, next: find_next(lines) }
}

pub fn PickList.next_line(self) -> read Line? { @lines[try @next] }

// It grows with each reach that's recorded, even one that only finds a shelf empty.
pub fn PickList.progress(self) -> Int {
  @lines.sum(line => line.picked + line.missing + line.recount + line.shelves_passed)
}

// Nothing has been recorded on it yet.
pub spec fn PickList.is_blank(self) -> Bool {
  every line in @lines {
    line.shelves_passed + line.picked + line.missing + line.recount == 0
  }
}

pub fn PickList.is_complete(self) -> Bool {
  claim result == every line in @lines { line.picked + line.missing + line.recount == line.ordered }

  @lines.all(line => line.open() == 0)
}

// Whether the two lists are for the same units, whatever has become of them.
pub spec fn is_same_order(a: PickList, b: PickList) -> Bool {
  a.lines.size == b.lines.size and every i, line in a.lines {
    line.item == b.lines[i].item
      and line.places == b.lines[i].places
      and line.ordered == b.lines[i].ordered
  }
}

// The outcome has gone on the next line, and on no other.
pub spec fn is_recorded(before: PickList, after: PickList, outcome: Outcome) -> Bool {
  next = before.next else return false
  is_same_order(after, before)
    and (every i, line in after.lines { i == next or line == before.lines[i] })
    and is_recorded_on(before.lines[next], after.lines[next], outcome)
}

pub spec fn is_recorded_on(before: Line, after: Line, outcome: Outcome) -> Bool {
  moves_on = outcome == :shelf_empty and before.shelves_passed + 1 < before.places.size
  gives_up = outcome == :shelf_empty and not moves_on
  after.recount == before.recount
    and after.picked == before.picked + (if outcome == :picked { 1 } else { 0 })
    and after.shelves_passed == before.shelves_passed + (if moves_on { 1 } else { 0 })
    and after.missing == before.missing + if gives_up { before.open() } else { 0 }
}

// Records one reach for the next line. An empty shelf sends it on to the item's next one, and the
// last settles all that's left of it.
pub fn PickList.record(edit self, outcome: Outcome) {
  claim is_recorded(old self, self, outcome)

  next = @next else panic("a complete list has nothing to pick")
  edit line = @lines[next]
  match outcome {
    :picked => line.picked += 1
    :shelf_empty if line.is_at_last_shelf() => line.missing += line.open()
    :shelf_empty => {
      line.shelves_passed += 1
      line.position = line.places[line.shelves_passed]
    }
  }

  @next = find_next(@lines)
}

// Brings an old copy of a list up to date with a cart that has reached `position`. Any open unit up
// to there may be in the cart already. None beyond it can be, since carts only go forward.
// This copy may not know that a shelf was empty, so having a later one doesn't spare a line.
pub fn PickList.flag_for_recount(edit self, position: Millimetres) {
  claim is_same_order(self, old self)
  claim every i, line in @lines {
    line.picked == (old @lines)[i].picked and line.missing == (old @lines)[i].missing
  }

  claim every i, line in @lines {
    line.shelves_passed == (old @lines)[i].shelves_passed
      and if line.position <= position { line.open() == 0 } else { line == (old @lines)[i] }
  }

  for edit line in @lines {
    if line.position <= position { line.recount += line.open() }
  }

  @next = find_next(@lines)
}
