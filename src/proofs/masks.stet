// Why `Grid.mask` is right. Adding up the marks at an area's corners down each column gives its
// sides, and adding those up along each row gives 1 inside it and 0 outside.
part of grid

spec fn one_if(condition: Bool) -> Int {
  if condition { 1 } else { 0 }
}

spec fn Area.corner(self, stride: Int, at: Int) -> Int {
  (top, bottom) = (@y * stride + @x, (@y + @height) * stride + @x)
  one_if(at == top)
    - one_if(at == top + @width)
    - one_if(at == bottom)
    + one_if(at == bottom + @width)
}

spec fn Area.side(self, x: Int, y: Int) -> Int {
  if @y <= y < @y + @height { one_if(x == @x) - one_if(x == @x + @width) } else { 0 }
}

spec fn corners_at(areas: [Area], stride: Int, at: Int) -> Int {
  areas.sum(area => area.corner(stride, at))
}

spec fn sides_at(areas: [Area], x: Int, y: Int) -> Int { areas.sum(area => area.side(x, y)) }
spec fn depth_at(areas: [Area], x: Int, y: Int) -> Int { areas.count(area => area.has(x, y)) }

proof fn marks_add_up(grid: Grid, areas: [Area], x: Int, y: Int) {
  require 0 <= x < grid.width, 0 <= y < grid.height
  require every area in areas { area.x + area.width <= grid.width }
  claim sides_at(areas, x, y)
    == sides_at(areas, x, y - 1) + corners_at(areas, grid.width + 1, y * (grid.width + 1) + x)
  claim depth_at(areas, x, y) == depth_at(areas, x - 1, y) + sides_at(areas, x, y)

  stride = grid.width + 1
  prove every area in areas {
    area.side(x, y) == area.side(x, y - 1) + area.corner(stride, y * stride + x)
  }

  prove every area in areas {
    one_if(area.has(x, y)) == one_if(area.has(x - 1, y)) + area.side(x, y)
  }
}
