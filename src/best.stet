// The best totals of the rounds that have ended.
import json { Json }

pub const places = 5

// The highest comes first.
pub type Best { pub readonly totals: List<Size> = [] }
  claim @totals.size <= places
  // allow(slow-guard): there are at most five.
  claim every i in 0..@totals.size {
    every j in 0..i { @totals[j] >= @totals[i] }
  }

pub Best is Json

pub fn Best.new() -> Best { Best {} }

// Returns the position that a new total would take, or none if it isn't among the best.
pub fn Best.place_of(self, total: Size) -> Size? {
  // It comes after every older total that's as high, and before the rest.
  claim (result is none) == (@totals.size == 5 and @totals[4] >= total)
  claim if result is some(place) {
    place <= @totals.size and every at, older in @totals { (at < place) == (older >= total) }
  }

  place = @totals.find_where(older => older < total) else @totals.size
  if place < places { place } else { none }
}

pub fn Best.including(self, total: Size) -> Best {
  // The total goes in once, and only a sixth is dropped.
  claim if @place_of(total) is some(place) {
    result.totals.size == min(@totals.size + 1, 5) and every at, listed in result.totals {
      listed == if at < place { @totals[at] } else if at == place { total } else { @totals[at - 1] }
    }
  } else {
    result == self
  }

  var totals = copy @totals
  if @place_of(total) is some(place) { totals.insert(place, total) }
  totals.truncate(places)
  Best { totals }
}
