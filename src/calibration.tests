// Gives an arm the slight tilts that calibrating it would find.
import ./angles { Angle }
import ./arm { Joint }

// Tilts the axis after joint `at`, which has to be parallel to it, about the end of the link
// between them. The table then has that link where the two axes come nearest, which is far away.
pub fn tilt(edit joints: [Joint], at: Int, by_angle: Angle, toward: Int) {
  link = joints[at]
  way = if link.twist % 360 == 0 { 1 } else { -1 }
  (sin, cos) = (F64(toward).to_radians().sin(), F64(toward).to_radians().cos())
  distance = -link.length * sin / F64(by_angle).to_radians().sin()
  joints[at].length = link.length * cos
  joints[at].offset += distance * F64(by_angle).to_radians().cos()
  joints[at].twist += by_angle
  joints[at].angle_offset += Angle(toward)
  joints[at + 1].offset -= distance * F64(way)
  joints[at + 1].angle_offset -= Angle(toward * way)
}

// From a degree down to the least that a description can have, either way.
pub const slight_tilts: [Angle; 6] = [1, -1, 0.1, -0.01, 0.0001, -0.000001]
pub type TiltChoice = Int where 0 <= it < 6
