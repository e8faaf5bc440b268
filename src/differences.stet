// Works out unknown lengths from the differences between them, as those are given one by one.
import ./length { Microns }

// The unknowns are numbered, and fall into groups within which every difference is fixed. Each has
// its group's leader, and its offset from that. A leader has a list of its group's members.
pub type Differences { leaders: List<Size>, offsets: List<Microns>, members: List<List<Size>> }

pub fn Differences.new(count: Size) -> Differences {
  Differences {
    leaders: List.filled_by(count, unknown => unknown),
    offsets: List.filled(count, 0),
    members: List.filled_by(count, unknown => [unknown]),
  }
}

// Returns how much `to` exceeds `from`, or none if that's still open.
pub fn Differences.get(self, from: Size, to: Size) -> Microns? {
  if @leaders[from] == @leaders[to] { @offsets[to] - @offsets[from] } else { none }
}

// Has `to` exceed `from` by `difference`, unless earlier calls have already fixed how much it does.
pub fn Differences.fix(edit self, from: Size, to: Size, difference: Microns) {
  (one, other) = (@leaders[from], @leaders[to])
  if one == other { return }

  // The smaller group joins the larger, so no unknown moves more than a logarithmic number of
  // times.
  gap = @offsets[from] + difference - @offsets[to]
  if @members[other].size <= @members[one].size {
    @join(other, one, gap)
  } else {
    @join(one, other, -gap)
  }
}

// Moves the group of `former` into that of `leader`, from which `former` is offset by `gap`.
fn Differences.join(edit self, former: Size, leader: Size, gap: Microns) {
  moved = replace(edit @members[former], [])
  for member in moved {
    @leaders[member] = leader
    @offsets[member] += gap
  }

  @members[leader].extend(moved)
}
