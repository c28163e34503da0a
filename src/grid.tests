const small = Grid { width: 5, height: 4 }

fn Area.holds(self, cell: Int) -> Bool {
  @x <= cell % 5 < @x + @width and @y <= cell / 5 < @y + @height
}

// Makes any four bytes into an area of the small grid.
fn area_from(a: u8, b: u8, c: u8, d: u8) -> Area {
  (x, y) = (Int(a) % 5, Int(b) % 4)
  Area { x, y, width: 1 + Int(c) % (5 - x), height: 1 + Int(d) % (4 - y) }
}

test "an area has to end inside the grid" {
  expect small.contains(Area { x: 0, y: 0, width: 5, height: 4 })
  expect small.contains(Area { x: 4, y: 3 })
  expect not small.contains(Area { x: 4, y: 3, width: 2 })
  expect not small.contains(Area { x: 4, y: 3, height: 2 })
}

test "a mask has the cells that are in any area" (corners: List<(u8, u8, u8, u8)>) {
  areas = corners.map(((a, b, c, d)) => area_from(a, b, c, d))
  expect small.mask(areas) == List.filled_by(20, cell => areas.any(area => area.holds(cell)))
}

test "a set's areas hold each of its cells once, and no others" (mask: [Bool; 20]) {
  set = small.cells_where(cell => mask[cell])
  areas = small.areas(set)
  for cell in 0..20 {
    expect set.has(cell) == mask[cell]
    expect areas.count(area => area.holds(cell)) == if mask[cell] { 1 } else { 0 }
  }
}

test "a rectangle of cells is one area" {
  area = Area { x: 1, y: 1, width: 4, height: 2 }
  expect small.areas(small.cells_where(cell => area.holds(cell))) == [area]
}
