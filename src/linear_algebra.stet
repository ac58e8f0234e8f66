// The size of what a matrix's columns span, where there may be more of them than rows.
import vectors { Vec3 }

// This and `spanned_volume` give sqrt(det(J Jᵀ)) by the Cauchy-Binet formula. Forming J Jᵀ itself
// would lose half the digits near a singular pose, and could make the root's argument negative.
pub fn spanned_area(columns: [Vec3<F64>]) -> F64 {
  var squares = 0.0
  for i, a in columns {
    for b in columns[..i] { squares += a.cross(b).z.powi(2) }
  }

  squares.sqrt()
}

pub fn spanned_volume(columns: [Vec3<F64>]) -> F64 {
  var squares = 0.0
  for i, a in columns {
    for j, b in columns[..i] {
      normal = a.cross(b)
      for c in columns[..j] { squares += normal.dot(c).powi(2) }
    }
  }

  squares.sqrt()
}

pub data Column { entries: [F64; 6] }

pub Column is vector

// Rotates pairs of columns until these rows are 0 beyond the diagonal, and returns the diagonal's
// product. Such a Givens rotation changes neither the determinant nor the singular values.
pub fn triangulate(edit columns: [Column], rows: [Int]) -> F64 {
  var product = 1.0
  for at, row in rows {
    for later in at + 1..columns.size {
      (a, b) = (columns[at], columns[later])
      if b.entries[row] == 0.0 { continue }

      length = a.entries[row].hypot(b.entries[row])
      (cos, sin) = (a.entries[row] / length, b.entries[row] / length)
      columns[at] = a * cos + b * sin
      columns[later] = b * cos - a * sin
    }

    product *= columns[at].entries[row]
  }

  product
}
