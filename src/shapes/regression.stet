// Finds the coefficients of five terms whose sum comes nearest to some targets, by least squares.

const term_count = 5

pub type Terms = [F64; term_count]

// The normal equations: the sums of each term times each other, and times the target.
pub type Regression { products: [Terms; term_count], targets: Terms }

pub fn Regression.new() -> Regression {
  Regression { products: [[0.0; term_count]; term_count], targets: [0.0; term_count] }
}

pub fn Regression.add(edit self, terms: Terms, target: F64) {
  for row, term in terms {
    for column, other in terms { @products[row][column] += term * other }
    @targets[row] += term * target
  }
}

// Gauss-Jordan elimination, for which normal equations need no pivoting. If the data doesn't settle
// the coefficients, they may not be finite.
pub fn Regression.coefficients(self) -> Terms {
  var rows = @products, values = @targets
  for pivot in 0..term_count {
    for row in 0..term_count {
      if row == pivot { continue }
      factor = rows[row][pivot] / rows[pivot][pivot]
      for column in pivot..term_count { rows[row][column] -= factor * rows[pivot][column] }
      values[row] -= factor * values[pivot]
    }
  }

  for row in 0..term_count { values[row] /= rows[row][row] }
  values
}
