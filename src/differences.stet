// Works out unknown lengths from the differences between them, as those are given one by one.
import ./length { Microns }

// The unknowns are numbered, and fall into groups within which every difference is fixed. Each has
// its group's leader, and its offset from that. A leader has a list of its group's members.
pub type Differences { leaders: List<Size>, offsets: List<Microns>, members: List<List<Size>> }
  claim @offsets.size == @leaders.size and @members.size == @leaders.size
  claim every unknown, leader in @leaders {
    leader < @members.size and @members[leader].has(unknown)
  }
  claim every leader, group in @members { is_group_of(@leaders, leader, group) }

pub fn Differences.new(count: Size) -> Differences {
  claim result.count() == count
  claim every a in 0..count {
    every b in 0..count { result.is_fixed(a, b) == (a == b) }
  }

  Differences {
    leaders: List.filled_by(count, unknown => unknown),
    offsets: List.filled(count, 0),
    members: List.filled_by(count, unknown => [unknown]),
  }
}

// Returns how much `to` exceeds `from`, or none if that's still open.
pub fn Differences.get(self, from: Size, to: Size) -> Microns? {
  claim (result is not none) == @is_fixed(from, to)
  claim if result is some(difference) { difference == @value(to) - @value(from) }

  if @leaders[from] == @leaders[to] { @offsets[to] - @offsets[from] } else { none }
}

// Has `to` exceed `from` by `difference`, unless earlier calls have already fixed how much it does.
pub fn Differences.fix(edit self, from: Size, to: Size, difference: Microns) {
  claim @count() == (old self).count() and @is_fixed(from, to)
  claim (old self).is_fixed(from, to) or @value(to) - @value(from) == difference

  // What was fixed stays as it was, and nothing else is fixed but by way of these two.
  claim @keeps(old self)
  claim every a in 0..@count() {
    every b in 0..@count() {
      if @is_fixed(a, b) {
        (old self).is_fixed(a, b)
          or ((old self).is_fixed(a, from) and (old self).is_fixed(b, to))
          or ((old self).is_fixed(a, to) and (old self).is_fixed(b, from))
      }
    }
  }

  (one, other) = (@leaders[from], @leaders[to])
  if one == other { return }

  // The smaller group joins the larger, so no unknown moves more than a logarithmic number of
  // times.
  gap = @offsets[from] + difference - @offsets[to]
  if @members[other].size <= @members[one].size {
    @join(other, one, gap)
  } else {
    @join(one, other, -gap)
  }
}

// Moves the group of `former` into that of `leader`, from which `former` is offset by `gap`.
fn Differences.join(edit self, former: Size, leader: Size, gap: Microns) {
  proved require former != leader and former < @members.size and leader < @members.size
  claim @leaders.size == (old @leaders).size
  claim every unknown, was in old @leaders {
    @leaders[unknown] == (if was == former { leader } else { was })
      and @offsets[unknown] == (old @offsets)[unknown] + if was == former { gap } else { 0 }
  }

  moved = replace(edit @members[former], [])
  for done, member in moved {
    invariant every unknown, was in old @leaders {
      has_moved = moved[..done].has(unknown)
      @leaders[unknown] == (if has_moved { leader } else { was })
        and @offsets[unknown] == (old @offsets)[unknown] + if has_moved { gap } else { 0 }
    }

    @leaders[member] = leader
    @offsets[member] += gap
  }

  @members[leader].extend(moved)
}

pub spec fn Differences.count(self) -> Int { @leaders.size }

pub spec fn Differences.is_fixed(self, a: Int, b: Int) -> Bool {
  0 <= a < @count() and 0 <= b < @count() and @leaders[a] == @leaders[b]
}

// One choice of values that has every difference that's fixed.
pub spec fn Differences.value(self, unknown: Int) -> Int { @offsets.get(unknown) else 0 }

pub spec fn Differences.keeps(self, earlier: Differences) -> Bool {
  every a in 0..earlier.count() {
    every b in 0..earlier.count() {
      if earlier.is_fixed(a, b) {
        @is_fixed(a, b) and @value(b) - @value(a) == earlier.value(b) - earlier.value(a)
      }
    }
  }
}

// Each member has that leader, and is listed once.
spec fn is_group_of(leaders: [Size], leader: Int, group: [Size]) -> Bool {
  every at, member in group {
    member < leaders.size
      and leaders[member] == leader
      and every before in 0..at { group[before] != member }
  }
}
