// Small generated arms, and a slow, plain sweep of them to compare the real one with.
import ./angles { Angle, Configuration }
import ./arm { Arm, Joint }
import ./grid { Grid, Holds, Step }
import ./kinematics { Kinematics }
import ./merge { SingularMap }
import ./resolution { Threshold, determinant_scale }
import ./space { JointSpace, SingularCell }

type Length = Int where 0 <= it <= 3
type RightAngles = Int where -1 <= it <= 2
type Start = Int where -200 <= it <= 100
type Width = Int where 1 <= it <= 240
type WideStep = Int where 50 <= it <= 130
type Tenths = Int where 0 <= it <= 10

pub data SmallJoint {
  length: Length,
  twist: RightAngles,
  min: Start,
  width: Width,
  step: WideStep,
  hold: Tenths? = none,  // how far along its range the joint is held
}

pub type SmallJoints = List<SmallJoint> where 2 <= it.size <= 4
pub data SmallArm { joints: SmallJoints }

const threshold: Threshold = 0.5

pub fn SmallArm.arm(self) -> Arm {
  Arm {
    joints: @joints.map(joint => Joint {
      length: F64(joint.length),
      twist: Angle(90 * joint.twist),
      min: Angle(joint.min),
      max: Angle(joint.min + joint.width),
    }),
  }
}

// Most drawn arms have a joint that's held, so tests try each of them this way too.
pub fn SmallArm.released(self) -> SmallArm {
  SmallArm { joints: @joints.map(joint => SmallJoint { ..joint, hold: none }) }
}

fn SmallJoint.held_angle(self) -> Int? { @min + @width * (try @hold) / 10 }

pub fn SmallArm.grid(self) -> Grid {
  var holds: Holds = Map()
  for at, joint in @joints { holds[at] = Angle(joint.held_angle() else continue) }
  Grid.of(@arm(), @joints.map(joint => Step(joint.step)), holds) else panic("it's small")
}

pub fn SmallArm.space(self) -> JointSpace {
  JointSpace { arm: Kinematics(@arm(), :moving), grid: @grid(), threshold }
}

// Every way to choose one item from each list, with the first list's choice changing fastest.
fn combinations<T: Copy>(lists: [List<T>]) -> List<List<T>> {
  var found: List<List<T>> = [[]]
  for list in lists {
    found = list.flat_map(item => found.map(chosen => chosen + [item]))
  }

  found
}

fn SmallJoint.spans(self) -> List<List<Int>> {
  if @held_angle() is some(angle) { return [[angle, angle]] }

  var spans = List<List<Int>>(), low: Int = @min
  while low < @min + @width {
    spans.push([low, min(low + @step, @min + @width)])
    low += @step
  }

  spans
}

// Evaluates each cell by itself, with none of the grid's arithmetic.
pub fn SmallArm.singular_cells(self) -> List<SingularCell> {
  kinematics = Kinematics(@arm(), :moving)
  detail = determinant_scale(@arm(), :moving) * 1e-12
  every_corner = combinations(@joints.map(joint => {
    var edges = joint.spans().flat_map(span => span)
    edges.dedup()
    edges
  }))

  var cells = List<SingularCell>()
  for number, spans in combinations(@joints.map(joint => joint.spans())) {
    corners = combinations(spans)
    values = corners.map(pose => kinematics.determinant(Configuration.of(pose, at => F64(at))))
    changes_sign = values.any(a => values.any(b => a < 0.0 < b))
    smallest = values.map(value => value.abs()).min() else panic("a cell has corners")
    named = values.find_where(value => value.abs() - smallest <= detail) else panic("one is")
    is_below = values.any(value => threshold - value.abs() > detail)
    if changes_sign or is_below {
      cells.push(SingularCell {
        number,
        reason: if is_below { :below_threshold } else { :changes_sign },
        named_corner: every_corner.find(corners[named]) else panic("every corner is listed"),
        smallest,
      })
    }
  }

  cells
}

// The program proves that a map's cells are in order and inside the grid. A test has to check it.
pub fn map_of(cell_count: Int, take cells: List<SingularCell>) -> SingularMap {
  require every at in 1..cells.size { cells[at - 1].number < cells[at].number }
  require every cell in cells { 0 <= cell.number < cell_count }

  SingularMap(cell_count, cells)
}

// An elbow arm with cells of every kind: clear, changing sign, below the threshold and cut short.
pub fn elbow() -> SmallArm {
  SmallArm {
    joints: [
      SmallJoint { length: 0, twist: 1, min: 0, width: 120, step: 50 },
      SmallJoint { length: 2, twist: 0, min: -110, width: 240, step: 50 },
      SmallJoint { length: 1, twist: 0, min: -70, width: 240, step: 50 },
    ],
  }
}
