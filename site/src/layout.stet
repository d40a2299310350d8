// Where each bee hangs. The cluster is a patch of honeycomb that tapers toward the bottom.
import ./cluster { BeeId, bee_count }

const row_sizes = [6, 7, 8, 7, 6, 5, 4]

// Columns are half a bee wide, and count outward from the middle of the cluster.
pub data Spot { row: Int, column: Int }

pub const spots = lay_out()

// This includes the middle column.
pub const left_half = spots.filter(spot => spot.column <= 0).filter_map(bee_at)

fn lay_out() -> List<Spot> {
  var laid = List<Spot>()
  for row, size in row_sizes {
    for place in 0..size { laid.push(Spot { row, column: 2 * place - size + 1 }) }
  }

  laid
}

pub fn bee_at(spot: Spot) -> BeeId? { BeeId.of(try spots.find(spot)) }

// The bee in the same spot on the other side.
pub fn mirror(id: BeeId) -> BeeId {
  bee_at(Spot { ..spots[id], column: -spots[id].column }) else panic("every row is centered")
}

pub fn are_touching(a: BeeId, b: BeeId) -> Bool {
  gap = ((spots[a].row - spots[b].row).abs(), (spots[a].column - spots[b].column).abs())
  gap == (0, 2) or gap == (1, 1)
}

// The bee some places along the same row, or the same bee if the row ends first.
pub fn beside(id: BeeId, places: Int) -> BeeId {
  bee_at(Spot { ..spots[id], column: spots[id].column + 2 * places }) else id
}

// A bee who touches this one in the next row down (1) or up (-1), or else the same bee. Odd and
// even rows lean opposite ways, so that several steps make a straight line.
pub fn below(id: BeeId, direction: Int) -> BeeId {
  (row, column) = (spots[id].row + direction, spots[id].column)
  lean = if row % 2 == 0 { -1 } else { 1 }
  bee_at(Spot { row, column: column + lean })
    else bee_at(Spot { row, column: column - lean })
    else id
}

expect below(below(9, 1), 1) == 24 and below(20, 1) == 27 and below(2, -1) == 2
expect spots.size == bee_count
expect mirror(0) == 5 and mirror(9) == 9 and mirror(13) == 20

expect List.filled_by(bee_count, id => id).filter(id => are_touching(9, id))
  == [2, 3, 8, 10, 16, 17]
