// Moves rounded figures, a thousand at a time, until every sum that they're in adds up again.
//
// Each figure is in just two sums, on opposite sides, so it can be seen as a flow from one to the
// other. Moving every figure along a path from a sum with too much to one with too little mends
// both, and leaves the sums between them as they were. If the exact amounts add up, such paths
// always exist among the thousands just above and below them, since a network with whole-number
// bounds that has a flow has a whole-number one.
import ./money { cents_per_thousand }

// No figure is moved to more than a thousand from its exact amount.
pub type Freedom =
  | fixed  // It never moves.
  | usual  // It moves when a sum needs it to.
  | last   // The others go up to a thousand before it moves.

// `from` and `to` are the numbers of its two sums. `error` is the rounded amount less the exact
// one, in cents.
pub data Figure { from: Size, to: Size, error: Int, freedom: Freedom }

// The largest errors that a move may leave.
data Tolerance { usual: Int, last: Int }

fn Figure.can_leave(self, sum: Size, tolerance: Tolerance) -> Bool {
  error = (@error + @step_from(sum)).abs()
  match @freedom {
    :fixed => false
    :usual => error <= tolerance.usual
    :last => error <= tolerance.last
  }
}

// The change that takes a thousand out of this sum, and puts it in the figure's other one.
fn Figure.step_from(self, sum: Size) -> Int {
  if sum == @from { cents_per_thousand } else { -cents_per_thousand }
}

fn Figure.other_sum(self, sum: Size) -> Size {
  if sum == @from { @to } else { @from }
}

type Network {
  figures: List<Figure>,
  excess: List<Int>,          // For each sum, what flows in less what flows out.
  members: List<List<Size>>,  // For each sum, the positions of its figures that may move.
}

fn Network.new(take figures: List<Figure>, sum_count: Size) -> Network {
  var excess = List.filled(sum_count, 0), members = List.filled(sum_count, List<Size>())
  for at, figure in figures {
    excess[figure.from] -= figure.error
    excess[figure.to] += figure.error
    if figure.freedom == :fixed { continue }
    members[figure.from].push(at)
    members[figure.to].push(at)
  }

  Network { figures, excess, members }
}

// How many moves each sum is from one with too little, or -1 if it can't reach any.
fn Network.distances(self, tolerance: Tolerance) -> List<Int> {
  var distances = @excess.map(excess => if excess < 0 { 0 } else { -1 })
  var queue = Deque<Size>()
  for sum, distance in distances {
    if distance == 0 { queue.push_back(sum) }
  }

  while queue.pop_front() is some(sum) {
    for at in @members[sum] {
      other = @figures[at].other_sum(sum)
      if distances[other] < 0 and @figures[at].can_leave(other, tolerance) {
        distances[other] = distances[sum] + 1
        queue.push_back(other)
      }
    }
  }

  distances
}

// Uses up the shortest paths, as in Dinic's algorithm, and returns whether there were any. A figure
// that leads nowhere isn't tried again, so the time is in proportion to the network's size.
fn Network.move_along_shortest_paths(edit self, tolerance: Tolerance) -> Bool {
  distances = @distances(tolerance)
  var tried = List.filled(@excess.size, 0), has_moved = false, path = List<Size>()
  for start, distance in distances {
    if distance <= 0 { continue }
    while @excess[start] > 0 {
      sum = path.last() else start
      if @excess[sum] < 0 {
        var from = start
        for to in path {
          edit figure = @figures[@members[from][tried[from]]]
          figure.error += figure.step_from(from)
          from = to
        }

        @excess[start] -= cents_per_thousand
        @excess[sum] += cents_per_thousand
        has_moved = true
        path.clear()
      } else if distances[sum] > 0 and @members[sum].get(tried[sum]) is some(at) {
        next = @figures[at].other_sum(sum)
        is_nearer = distances[next] == distances[sum] - 1
        if is_nearer and @figures[at].can_leave(sum, tolerance) {
          path.push(next)
        } else {
          tried[sum] += 1
        }
      } else {
        if path.pop() is none { break }
        tried[path.last() else start] += 1
      }
    }
  }

  has_moved
}

fn Network.is_balanced(self) -> Bool { @excess.all(excess => excess == 0) }

fn Network.move_within(edit self, tolerance: Tolerance) {
  while not @is_balanced() and @move_along_shortest_paths(tolerance) {}
}

// A figure that leaves its nearest thousand ends up between half a thousand and a thousand out.
// That range is opened in steps, so this is the largest error that's under 550.00, then 600.00, and
// so on up to 1,000.00.
fn error_limits() -> List<Int> {
  step_count = 10
  half = cents_per_thousand / 2
  List.filled_by(step_count, step => half + half * (step + 1) / step_count - 1)
}

// Returns the figures in the same order, moved so that every sum adds up. If they already do, none
// moves. The tolerance is raised a little at a time, so that those nearest a half move first.
pub fn settle(take figures: List<Figure>, sum_count: Size) -> List<Figure> {
  var network = Network.new(figures, sum_count)
  for error in error_limits() { network.move_within(Tolerance { usual: error, last: 0 }) }
  for error in error_limits() {
    network.move_within(Tolerance { usual: cents_per_thousand - 1, last: error })
  }

  // Two fixed halves that round apart can leave a whole thousand for another figure to take.
  network.move_within(Tolerance { usual: cents_per_thousand, last: cents_per_thousand })
  if not network.is_balanced() { panic("the fixed figures leave a way to add up") }
  take network.figures
}
