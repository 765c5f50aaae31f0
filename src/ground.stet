// The squares of the map, and which of them can be walked on.

// Columns count from the west, and rows from the north.
pub data Square { column: Int, row: Int }

// A bridge is a path over water. A lot is land that has a building on it.
pub type Terrain = land | water | path | bridge | lot

pub type Ground {
  pub readonly rows: List<List<Terrain>>,
  pub readonly paths: Set<Square>,  // all that anybody may walk on
}
  claim every square: Square { @paths.has(square) == is_walkway(@rows, square) }

spec fn is_walkway(rows: [List<Terrain>], square: Square) -> Bool {
  0 <= square.row < rows.size
    and 0 <= square.column < rows[square.row].size
    and rows[square.row][square.column] is :path | :bridge
}

pub fn Ground.new(take rows: List<List<Terrain>>) -> Ground {
  var paths = Set<Square>()
  for row, line in rows {
    for column, terrain in line {
      if terrain is :path | :bridge { paths.add(Square { column, row }) }
    }
  }

  Ground { rows, paths }
}

// Returns none for a square that's off the map.
pub fn Ground.at(self, square: Square) -> Terrain? {
  (try @rows.get(square.row)).get(square.column)
}

pub fn Ground.width(self) -> Size { @rows.map(row => row.size).max() else 0 }

pub table Direction | columns: Int | rows: Int {
  south             | 0            | 1
  north             | 0            | -1
  west              | -1           | 0
  east              | 1            | 0
}

pub fn Square.toward(self, direction: Direction) -> Square {
  Square { column: @column + direction.columns, row: @row + direction.rows }
}
