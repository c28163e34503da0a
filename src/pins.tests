const small = Grid { width: 3, height: 2 }
const right_side = Pin { area: Area { x: 1, y: 0, width: 2, height: 2 }, scene: 7 }

test "a pin holds each cell of its area" {
  corner = Pin { area: Area { x: 0, y: 1 }, scene: 2 }
  expect by_cell(small, [right_side, corner]).map(source => source else 0) == [0, 7, 7, 2, 7, 7]
}

test "pins can't overlap or leave the grid" {
  expect by_cell(small, [
    right_side,
    Pin { area: Area { x: 0, y: 1, width: 2 }, scene: 2 },
  ]) fails BadPin { fault: :overlapping, x: 1, y: 1 }
  expect by_cell(small, [Pin { area: Area { x: 2, y: 0, width: 2 }, scene: 2 }]) fails BadPin {
    fault: :outside_grid,
    ..,
  }
}
