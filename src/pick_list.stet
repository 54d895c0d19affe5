// An order's pick list, which says what has become of each ordered unit.
import ./units { Millimetres, ShelfId }

// The units that an order wants from one shelf.
pub type Line {
  pub readonly shelf: ShelfId,
  pub readonly position: Millimetres,
  pub readonly ordered: Size,
  pub readonly picked: Size = 0,
  pub readonly missing: Size = 0,
  pub readonly recount: Size = 0,
}
  // No unit is counted twice.
  claim @picked + @missing + @recount <= @ordered

pub fn Line.new(shelf: ShelfId, position: Millimetres, ordered: Size) -> Line {
  Line { shelf, position, ordered }
}

// How many units are still to be dealt with.
pub fn Line.open(self) -> Int { @ordered - @picked - @missing - @recount }

// What a picker finds on reaching for a unit.
pub type Outcome = picked | shelf_empty

pub type PickList {
  pub readonly lines: List<Line>,  // As the order names them.
  pub readonly next: Size?,        // The line to pick next. A handheld asks for it on every tick.
}
  claim has_no_shelf_twice(@lines)
  claim is_next(@lines, @next)

pub spec fn has_no_shelf_twice(lines: [Line]) -> Bool {
  every i, line in lines {
    every j, other in lines { i == j or line.shelf != other.shelf }
  }
}

// It's the open line that a cart reaches first. Of those at one place, it's the first that's named.
pub spec fn is_next(lines: [Line], next: Size?) -> Bool {
  chosen = next else return every line in lines { line.open() == 0 }
  chosen < lines.size and lines[chosen].open() > 0 and every i, line in lines {
    line.open() == 0
      or line.position > lines[chosen].position
      or (line.position == lines[chosen].position and i >= chosen)
  }
}

fn find_next(lines: [Line]) -> Size? {
  claim is_next(lines, result)

  var next: Size? = none
  for i, line in lines {
    invariant is_next(lines[..i], next)

    if line.open() == 0 { continue }
    if next is not some(nearest) or line.position < lines[nearest].position { next = i }
  }

  next
}

pub fn PickList.new(lines: [Line]) -> PickList {
  proved require has_no_shelf_twice(lines)
  claim result.lines == lines

  PickList { lines, next: find_next(lines) }
}

pub fn PickList.next_line(self) -> read Line? { @lines[try @next] }

pub fn PickList.open(self) -> Int { @lines.sum(line => line.open()) }

// Nothing has been recorded on it yet.
pub spec fn PickList.is_blank(self) -> Bool {
  every line in @lines { line.picked + line.missing + line.recount == 0 }
}

pub fn PickList.is_complete(self) -> Bool {
  claim result == every line in @lines { line.picked + line.missing + line.recount == line.ordered }

  @lines.all(line => line.open() == 0)
}

// Whether the two lists are for the same units, whatever has become of them.
pub spec fn is_same_order(a: PickList, b: PickList) -> Bool {
  a.lines.size == b.lines.size and every i, line in a.lines {
    line.shelf == b.lines[i].shelf
      and line.position == b.lines[i].position
      and line.ordered == b.lines[i].ordered
  }
}

// The outcome has gone on the next line, and on no other.
pub spec fn is_recorded(before: PickList, after: PickList, outcome: Outcome) -> Bool {
  next = before.next else return false
  is_same_order(after, before)
    and (every i, line in after.lines { i == next or line == before.lines[i] })
    and after.lines[next].recount == before.lines[next].recount
    and after.lines[next].picked
      == before.lines[next].picked + (if outcome == :picked { 1 } else { 0 })
    and after.lines[next].open()
      == if outcome == :picked { before.lines[next].open() - 1 } else { 0 }
}

// Records one reach for the next line. An empty shelf settles all that's left of that line.
pub fn PickList.record(edit self, outcome: Outcome) {
  claim is_recorded(old self, self, outcome)
  claim is_same_order(self, old self)
  claim @lines.sum(line => line.picked)
    == (old @lines).sum(line => line.picked) + if outcome == :picked { 1 } else { 0 }
  claim if outcome == :picked {
    every i, line in @lines { line.missing == (old @lines)[i].missing }
  }

  // What has been settled stays settled.
  claim every i, line in @lines {
    line.picked >= (old @lines)[i].picked
      and line.missing >= (old @lines)[i].missing
      and line.recount == (old @lines)[i].recount
  }

  next = @next else panic("a complete list has nothing to pick")
  edit line = @lines[next]
  match outcome {
    :picked => line.picked += 1
    :shelf_empty => line.missing += line.open()
  }

  @next = find_next(@lines)
}

// Brings an old copy of a list up to date with a cart that has reached `position`. Any open unit up
// to there may be in the cart already. None beyond it can be, since carts only go forward.
pub fn PickList.flag_for_recount(edit self, position: Millimetres) {
  claim is_same_order(self, old self)
  claim every i, line in @lines {
    line.picked == (old @lines)[i].picked and line.missing == (old @lines)[i].missing
  }

  claim every i, line in @lines {
    if line.position <= position { line.open() == 0 } else { line == (old @lines)[i] }
  }

  for edit line in @lines {
    if line.position <= position { line.recount += line.open() }
  }

  @next = find_next(@lines)
}
