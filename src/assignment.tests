// A missing cell is a column that its row may not take.
type Grid = [[Weight?; 4]; 4]

fn solve_grid(grid: Grid, order: [Size]) -> Assignment {
  options = grid.map(row => List<Size>.filled_by(4, i => i).filter(i => row[i] is not none))
  solve(order, options, 4, (row, column) => grid[row][column] else panic("it isn't an option"))
}

fn best_by_trying_all(grid: Grid, row: Int, used: [Int]) -> Weight {
  if row == 4 { return Weight {} }
  var best = best_by_trying_all(grid, row + 1, used)
  for column, cell in grid[row] {
    if cell is some(weight) and not used.has(column) {
      total = weight.plus(best_by_trying_all(grid, row + 1, used + [column]))
      if total > best { best = total }
    }
  }

  best
}

test "a row gives up its favorite when that's better overall" {
  weights = [[9, 8], [7, 1]]
  solved = solve([0, 1], [[0, 1], [0, 1]], 2, (row, i) => Weight { overlap: weights[row][i] })
  expect solved.column_of == [1, 0]
}

test "one heavy pair beats two light ones" {
  weights = [[1, 9], [0, 1]]
  solved = solve([1, 0], [[0, 1], [1]], 2, (row, i) => Weight { overlap: weights[row][i] })
  expect solved.column_of == [1, none] and solved.row_of == [none, 0]
}

type Small = Int where 0 <= it <= 4

test "no assignment weighs more" (cells: [[(Small, Small, Small); 4]; 4]) {
  var grid: Grid = [[none; 4]; 4]
  for row in 0..4 {
    for column, (overlap, correct, distance) in cells[row] {
      if overlap > 0 {
        grid[row][column] = Weight { overlap, correct, closeness: -distance }
      }
    }
  }

  best = best_by_trying_all(grid, 0, [])
  orders: List<List<Size>> = [[0, 1, 2, 3], [3, 1, 0, 2]]
  for order in orders {
    solved = solve_grid(grid, order)
    var total = Weight {}
    for row, choice in solved.column_of {
      column = choice else continue
      expect solved.row_of[column] == row
      total = total.plus(grid[row][column] else panic("it isn't an option"))
    }

    expect total == best
  }
}
