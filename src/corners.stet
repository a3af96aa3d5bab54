// Finds whether any of one list's corners is below any of another's, without trying every two.

pub data Corner { x: i128, y: i128, z: i128 }

pub fn Corner.is_below(self, other: Corner) -> Bool {
  @x < other.x and @y < other.y and @z < other.z
}

// Returns the positions of a low corner and of a high one that it's below.
pub fn find_below(lows: [Corner], highs: [Corner]) -> (Int, Int)? {
  claim if result is some((low, high)) {
    0 <= low < lows.size and 0 <= high < highs.size and lows[low].is_below(highs[high])
  }

  claim if result is none {
    every low in lows, high in highs { not low.is_below(high) }
  }

  above = try sweep(lows.sorted_by(low => low.x), highs.sorted_by(high => high.x))
  low = lows.find_where(low => low.is_below(above)) else panic("the sweep passed one")
  (low, highs.find(above) else panic("it's one of the highs"))
}

spec fn is_in_order(corners: [Corner]) -> Bool {
  every i in 0..corners.size, j in i..corners.size { corners[i].x <= corners[j].x }
}

// Passes the corners in order of x, which leaves only y and z to compare.
fn sweep(lows: [Corner], highs: [Corner]) -> Corner? {
  proved require is_in_order(lows) and is_in_order(highs)
  claim if result is none {
    every low in lows, high in highs { not low.is_below(high) }
  }

  var passed = Staircase { steps: [] }, next = 0
  for high in highs {
    invariant every done in 0..next { passed.covers(lows[done]) }

    while next < lows.size and lows[next].x < high.x {
      passed.add(lows[next])
      next += 1
    }

    if passed.has_below(high.y, high.z) { return high }
  }

  none
}

// Of the corners that were added, those that no other is below in both y and z.
type Staircase { steps: List<Corner> }
  claim every i in 0..@steps.size, j in i..@steps.size {
    @steps[i].y >= @steps[j].y and @steps[i].z <= @steps[j].z
  }

spec fn Staircase.covers(self, corner: Corner) -> Bool {
  any step in @steps { step.y <= corner.y and step.z <= corner.z }
}

fn Staircase.has_below(self, y: i128, z: i128) -> Bool {
  claim result == any step in @steps { step.y < y and step.z < z }

  @steps.get(@steps.partition_point(step => step.y >= y)) is some(step) and step.z < z
}

fn Staircase.add(edit self, corner: Corner) {
  claim @covers(corner)
  claim every other: Corner {
    if (old self).covers(other) { @covers(other) }
  }

  if @has_below(corner.y, corner.z) { return }
  start = @steps.partition_point(step => step.z < corner.z)
  end = @steps.partition_point(step => step.y >= corner.y)
  @steps.remove_range(start, end)
  @steps.insert(start, corner)
}
