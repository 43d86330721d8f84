// So many out of so many.
pub data Share { part: Int, whole: Int }

// This rounds down, so that a score just under the pass mark is never shown as meeting it.
pub fn Share.percent(self) -> Int {
  claim if @part >= 0 and @whole > 0 {
    every mark: Int { (result >= mark) == (@part * 100 >= mark * @whole) }
  }

  if @whole == 0 { 0 } else { @part * 100 / @whole }
}

pub fn Share.is_at_least(self, percent: Int) -> Bool { @part * 100 >= percent * @whole }

// Whether this is under `other` by at least so many percentage points.
pub fn Share.trails(self, other: Share, points: Int) -> Bool {
  (other.part * @whole - @part * other.whole) * 100 >= points * @whole * other.whole
}

// Pearson's chi-squared, which grows as the gap between two shares gets less likely to be luck.
pub fn Share.contrast(self, other: Share) -> F64 {
  (parts, wholes) = (@part + other.part, @whole + other.whole)
  spread = F64(@whole * other.whole) * F64(parts * (wholes - parts))
  gap = F64(@part * other.whole - other.part * @whole)
  if spread == 0.0 { 0.0 } else { F64(wholes) * gap * gap / spread }
}

expect Share { part: 39, whole: 49 }.percent() == 79
expect Share { part: 5, whole: 10 }.trails(Share { part: 4, whole: 5 }, 30)
expect not Share { part: 5, whole: 10 }.trails(Share { part: 4, whole: 5 }, 31)
expect Share { part: 8, whole: 10 }.contrast(Share { part: 2, whole: 10 }) == 7.2
