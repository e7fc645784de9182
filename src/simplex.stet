// Decides whether some mix of moves gains, by the simplex method in exact integers.
//
// A move says how much it changes each item. Exactly one of two things is true of a set of moves
// (Stiemke's theorem): some mix ends with more of something and less of nothing, or there are
// positive prices at which no move makes a profit. We maximize the total of all items, while none
// may fall. If that has no bound we have the mix, and otherwise the dual solution gives the prices.
import big { Integer }

pub type Solution =
  | mix(List<Integer>)     // how many times to make each move
  | prices(List<Integer>)  // one for each item

// A row has a column for each move, and then one for each item's surplus. Every entry is to be
// divided by `scale`, which keeps them whole.
type Tableau {
  move_count: Size,
  rows: List<List<Integer>>,
  costs: List<Integer>,
  basis: List<Size>,
  scale: Integer,
}

pub fn solve(moves: [List<Integer>], item_count: Size) -> Solution {
  require every move in moves { move.size == item_count }

  var tableau = Tableau(moves, item_count)
  loop {
    column = tableau.entering_column() else return :prices(tableau.prices())
    row = tableau.leaving_row(column) else return :mix(tableau.mix(column))
    tableau.pivot(row, column)
  }
}

fn zeros(count: Size) -> List<Integer> { List.filled(count, Integer.from_int(0)) }

fn Tableau.new(moves: [List<Integer>], item_count: Size) -> Tableau {
  var rows = List<List<Integer>>(), costs = zeros(moves.size + item_count)
  for item in 0..item_count {
    var row = moves.map(move => move[item].neg()) + zeros(item_count)
    for column in 0..moves.size { costs[column] = costs[column].add(row[column]) }
    row[moves.size + item] = Integer.from_int(1)
    rows.push(row)
  }

  basis = List.filled_by(item_count, item => Size(moves.size + item))
  Tableau { move_count: moves.size, rows, costs, basis, scale: Integer.from_int(1) }
}

fn Tableau.entering_column(self) -> Size? {
  var best: Size? = none
  for column, cost in @costs {
    if cost.sign() >= 0 or (best is some(other) and @costs[other].compare(cost) <= 0) { continue }
    best = column
  }

  best
}

// Every right-hand side is 0, so the usual ratio test always ties. Breaking the ties
// lexicographically is what keeps the method from cycling.
fn Tableau.leaving_row(self, column: Size) -> Size? {
  var best: Size? = none
  for at, row in @rows {
    if row[column].sign() <= 0 or (best is some(other) and @precedes(@rows[other], row, column)) {
      continue
    }

    best = at
  }

  best
}

fn Tableau.precedes(self, a: [Integer], b: [Integer], column: Size) -> Bool {
  for surplus in @move_count..a.size {
    order = a[surplus].mul(b[column]).compare(b[surplus].mul(a[column]))
    if order != 0 { return order < 0 }
  }

  panic("the rows of an inverse matrix are independent")
}

fn Tableau.pivot(edit self, at: Size, column: Size) {
  pivot_row = copy @rows[at]
  for other in 0..@rows.size {
    if other != at { eliminate(edit @rows[other], pivot_row, column, @scale) }
  }

  eliminate(edit @costs, pivot_row, column, @scale)
  @basis[at] = column
  @scale = pivot_row[column]
}

// Bareiss's step, whose division by the previous pivot leaves no remainder.
fn eliminate(edit row: [Integer], pivot_row: [Integer], column: Size, scale: Integer) {
  factor = copy row[column]
  for at in 0..row.size {
    if row[at].is_zero() and (factor.is_zero() or pivot_row[at].is_zero()) { continue }
    crossed = row[at].mul(pivot_row[column]).sub(factor.mul(pivot_row[at]))
    row[at] = crossed.div_rounded(scale, :down) else panic("a pivot is positive")
  }
}

fn Tableau.prices(self) -> List<Integer> { @costs[@move_count..].map(cost => cost.add(@scale)) }

// Returns the direction in which `column` can grow forever, in lowest terms.
fn Tableau.mix(self, column: Size) -> List<Integer> {
  var counts = zeros(@costs.size)
  counts[column] = @scale
  for at, row in @rows { counts[@basis[at]] = row[column].neg() }
  counts.truncate(@move_count)

  var common = big.Nat.zero()
  for count in counts { common = common.gcd(count.magnitude) }
  divisor = common.to_integer()
  counts.map(count => count.div_rounded(divisor, :down) else panic("a gain takes some move"))
}
