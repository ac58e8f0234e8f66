// The ranges and grids that several files of tests share. A range that just one file draws from is
// declared there, under a name that no other file uses.
import ./angles { Angle }
import ./arm { Arm, Joint }
import ./grid { Grid, Step }

pub type Span = Int where -3 <= it <= 3  // a link's length or offset
pub type Bearing = Int where -180 <= it <= 180

// An arm whose joints each run from 0 to one of these many degrees.
pub fn arm_spanning(degrees: [Int], twist: Angle = 0) -> Arm {
  Arm { joints: degrees.map(span => Joint { length: 1.0, twist, min: 0, max: Angle(span) }) }
}

// Returns none if there are too many corners to count.
pub fn one_degree_grid(arm: Arm) -> Grid? { Grid.of(arm, arm.joints.map(_ => Step(1))) }
