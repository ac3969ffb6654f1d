// Gives rows columns of their own, for the greatest total weight. This is the Hungarian method on a
// sparse graph, where any row may go without. (graph.min_cost_assignment needs a full matrix of
// u32s, which has room for neither a long document nor a Weight's tie-breaks.)
import ./weight { Weight }

// Every row and column has a price that's at least zero. For the rows that have been placed, a
// row's and a column's prices add up to at least their weight, and to exactly that if they're
// paired, and whatever is unpaired costs zero. So no assignment can weigh more than this one.
pub type Assignment {
  pub readonly column_of: List<Size?>,
  pub readonly row_of: List<Size?>,
  pub readonly row_prices: List<Weight>,
  pub readonly column_prices: List<Weight>,

  // The cheapest move into each column that a search has found. It's all none between searches.
  best_moves: List<Move?>,
}

// A row takes a column, or goes without. `cost` is the weight that's lost by this move and by those
// that lead to it from the new row, in which each row takes the column of the next.
data Move { cost: Weight, row: Size, column: Size? }

// A column that a search has reached. Its row would have to move, and has this many options.
data Claimed { cost: Weight, column: Size, option_count: Size }

// A tie goes to the row with fewer options, since the search may end before it gets to the other.
fn is_cheaper(a: Claimed, b: Claimed) -> Bool {
  (a.cost, a.option_count) < (b.cost, b.option_count)
}

// `options[row]` has the columns that a row may take, and `order` has each row once. Any order
// gives the same total weight.
pub fn solve(
  order: [Size],
  options: [List<Size>],
  column_count: Size,
  weight_of: fn(Size, Size) -> Weight,
) -> Assignment {
  claim result.column_of.size == options.size and result.row_of.size == column_count
  claim result.keeps_to(options)

  var assignment = Assignment {
    column_of: List<Size?>.filled(options.size, none),
    row_of: List<Size?>.filled(column_count, none),
    row_prices: List.filled(options.size, Weight {}),
    column_prices: List.filled(column_count, Weight {}),
    best_moves: List<Move?>.filled(column_count, none),
  }

  for row in order { assignment.place(row, options, weight_of) }
  assignment
}

// Finds the cheapest chain of moves that makes room for a new row, by Dijkstra's algorithm, and
// makes them. A chain ends with a row that takes a free column or goes without.
fn Assignment.place(
  edit self,
  new_row: Size,
  options: [List<Size>],
  weight_of: fn(Size, Size) -> Weight,
) {
  proved require @keeps_to(options)
  claim @keeps_to(options)

  var ending = Move { cost: Weight {}, row: new_row, column: none }
  var queue = Heap<Claimed>(), reached = List<Size>()
  var row = new_row, cost_so_far = Weight {}
  loop {
    cost_to_leave = cost_so_far.plus(@row_prices[row])
    if cost_to_leave < ending.cost { ending = Move { cost: cost_to_leave, row, column: none } }

    for column in options[row] {
      cost = cost_to_leave.plus(@column_prices[column]).minus(weight_of(row, column))
      if cost >= ending.cost { continue }
      if @row_of[column] is none {
        ending = Move { cost, row, column }
        continue
      }

      match @best_moves[column] {
        none => reached.push(column)
        some(known) => if known.cost <= cost { continue }
      }

      @best_moves[column] = Move { cost, row, column }
      option_count = options[@holder(column)].size
      queue.push(Claimed { cost, column, option_count }, is_cheaper)
    }

    next = @pop_cheapest(edit queue) else break
    if next.cost >= ending.cost { break }
    row = @holder(next.column)
    cost_so_far = next.cost
  }

  @reprice(new_row, reached, ending.cost)
  @make_moves(ending)
  for column in reached { @best_moves[column] = none }
}

// Skips the entries for which a cheaper move was found after they were queued.
fn Assignment.pop_cheapest(self, edit queue: Heap<Claimed>) -> Claimed? {
  loop {
    decreases queue.size

    next = try queue.pop(is_cheaper)
    if next.cost == @best_move(next.column).cost { return next }
  }
}

// Changes the prices so that each move of the cheapest chain costs zero, and no move costs less.
fn Assignment.reprice(edit self, new_row: Size, reached: [Size], chain_cost: Weight) {
  @row_prices[new_row] = Weight {}.minus(chain_cost)
  for column in reached {
    rise = chain_cost.minus(@best_move(column).cost)
    if rise <= Weight {} { continue }
    row = @holder(column)
    @column_prices[column] = @column_prices[column].plus(rise)
    @row_prices[row] = @row_prices[row].minus(rise)
  }
}

// Follows a chain back from its ending to the new row, which has no column to give up.
fn Assignment.make_moves(edit self, ending: Move) {
  var move = ending
  loop {
    if move.column is some(column) { @row_of[column] = move.row }
    given_up = replace(edit @column_of[move.row], move.column) else break
    move = @best_move(given_up)
  }
}

fn Assignment.best_move(self, column: Size) -> Move {
  @best_moves[column] else panic("the search has reached this column")
}

fn Assignment.holder(self, column: Size) -> Size {
  @row_of[column] else panic("the search only goes through columns that are taken")
}

// Whether each column that a row has, or that a search has found for it, is one of its options.
pub spec fn Assignment.keeps_to(self, options: [List<Size>]) -> Bool {
  (every row, held in @column_of {
    if held is some(column) { row < options.size and options[row].has(column) }
  })
    and every found in @best_moves {
      if found is some(move) { move.keeps_to(options) }
    }
}

spec fn Move.keeps_to(self, options: [List<Size>]) -> Bool {
  if @column is some(column) { @row < options.size and options[@row].has(column) } else { true }
}
