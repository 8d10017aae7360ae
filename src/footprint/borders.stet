// Works out which side of an outline is its inside. A point is inside if the outline passes west of
// it an odd number of times, so an edge's inside changes sides wherever another edge crosses it.
import vectors { Vec2, vec2 }

// A straight part of an outline, which has the inside on its left unless it's level.
pub data Border { from: Vec2<F64>, to: Vec2<F64> }

// An edge that isn't level.
data Edge { south: Vec2<F64>, north: Vec2<F64> }

fn Edge.x_at(self, y: F64) -> F64 {
  @south.x + (@north.x - @south.x) * ((y - @south.y) / (@north.y - @south.y))
}

// Returns the y at which two edges cross, if they do.
fn Edge.crossing(self, other: Edge) -> F64? {
  (low, high) = (max(@south.y, other.south.y), min(@north.y, other.north.y))
  (before, after) = (@x_at(low) - other.x_at(low), @x_at(high) - other.x_at(high))
  if before * after >= 0.0 { return none }
  low + (high - low) * (before / (before - after))
}

// Returns each y at which an edge starts, ends or crosses another, from south to north.
fn levels(edges: [Edge]) -> List<F64> {
  var ys = edges.flat_map(edge => [edge.south.y, edge.north.y])
  for at, edge in edges {
    for later in edges[at + 1..] {
      if later.south.y >= edge.north.y { break }
      if edge.crossing(later) is some(y) { ys.push(y) }
    }
  }

  ys.sort_by(y => y)
  ys.dedup()
  ys
}

// An edge that the sweep is on. It has had the inside on the same side from the y `since`.
data Strand { edge: Edge, since: F64, is_inside_east: Bool = true }

// Adds the border that runs up to `y`, and starts the next.
fn Strand.cut(edit self, y: F64, edit found: List<Border>) {
  if y == @since { return }
  (south, north) = (vec2(@edge.x_at(@since), @since), vec2(@edge.x_at(y), y))
  (from, to) = if @is_inside_east { (north, south) } else { (south, north) }
  found.push(Border { from, to })
  @since = y
}

// Cuts an outline where it crosses itself, and points each part so that the inside is on its left.
// Where the outline runs back over itself, the two parts point opposite ways, and so cancel.
pub fn around(corners: [Vec2<F64>]) -> List<Border> {
  var found = List<Border>(), edges = List<Edge>()
  for at, from in corners {
    to = corners[(at + 1) % corners.size]
    if from.y == to.y {
      found.push(Border { from, to })
    } else {
      edges.push(
        if from.y < to.y {
          Edge { south: from, north: to }
        } else {
          Edge { south: to, north: from }
        }
      )
    }
  }

  edges.sort_by(edge => edge.south.y)

  // Between two levels, the edges keep their order from west to east, and take turns to enter and
  // leave the inside.
  ys = levels(edges)
  var strands = List<Strand>(), next = 0
  for level in 1..ys.size {
    (low, high) = (ys[level - 1], ys[level])
    while next < edges.size and edges[next].south.y == low {
      strands.push(Strand { edge: edges[next], since: low })
      next += 1
    }

    strands.sort_by(strand => strand.edge.x_at((low + high) / 2.0))
    for at, edit strand in strands {
      if strand.is_inside_east != (at % 2 == 0) {
        strand.cut(low, edit found)
        strand.is_inside_east = at % 2 == 0
      }

      if strand.edge.north.y == high { strand.cut(high, edit found) }
    }

    strands.retain(strand => strand.edge.north.y > high)
  }

  found
}
