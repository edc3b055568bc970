// Which of several lenses a search would rather carry on with. Whether one may replace the entered
// lens is still up to design.stet.
import ./design { Design }
import ./pull { Shortfall }

// In both of these, lower is better, and each field only counts if the earlier ones are equal.
pub data Rank { faults: Faults, focal_error: F64, blur: F64 }

pub data Faults {
  is_refused: Bool = false,  // It couldn't replace the entered lens.
  misses_focal_length: Bool,
  misses: List<Bool>,  // for each requirement
  shortfall: Shortfall = Shortfall { unmeasured: 0, size: 0.0 },
  off_grid: Int = 0,  // how many values aren't multiples
}

pub Rank is Ordered
pub Faults is Ordered

// While requirements are pursued, a lens that's nearer to those it misses is better.
pub fn in_pursuit(design: Design) -> Rank {
  var rank = plain(design)
  rank.faults.shortfall = pull.shortfall(design)
  rank
}

// A grid can make a lens worse than it was entered, which counts before anything else. Missing a
// requirement by less doesn't count at all.
pub fn on_grid(design: Design, entered: Design, off_grid: Int) -> Rank {
  var rank = plain(design)
  rank.faults.is_refused = not design.is_as_good_as(entered)
  rank.faults.off_grid = off_grid
  rank
}

fn plain(design: Design) -> Rank {
  Rank {
    faults: Faults {
      misses_focal_length: not design.has_focal_length(),
      misses: design.is_met.map(is_met => not is_met),
    },
    focal_error: if design.has_focal_length() { 0.0 } else { design.focal_error },
    blur: design.blur,
  }
}
