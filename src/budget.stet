// The budget's lines, and which of them a sale counts against.
import ./bridge { Plan }
import ./period { Quarter }
import ./product { Product }

// A product or a family, in one quarter.
pub data Scope { quarter: Quarter, product: Product }

pub Scope is Ordered

pub spec fn covers(line: Scope, sale: Scope) -> Bool {
  line.quarter == sale.quarter and product.covers(line.product, sale.product)
}

pub type Budget { pub readonly lines: Map<Scope, Plan> = Map(), totals: Map<Quarter, Plan> = Map() }

pub fn Budget.new() -> Budget { Budget {} }

// Adds to the scope's line, which may be planned in several parts.
pub fn Budget.add(edit self, scope: Scope, plan: Plan) {
  require plan.units >= 0

  edit line = @lines.get_or_insert(scope, Plan {})
  line = line.plus(plan)
  edit total = @totals.get_or_insert(scope.quarter, Plan {})
  total = total.plus(plan)
}

// The sum of the quarter's lines.
pub fn Budget.total(self, quarter: Quarter) -> Plan? { @totals.get(quarter) }

// Returns the most specific line that covers the sale.
pub fn Budget.covering_line(self, sale: Scope) -> Scope? {
  claim if result is some(found) { @lines.has(found) and covers(found, sale) }
  claim every line, _ in @lines {
    if covers(line, sale) {
      result is some(found) and line.product.path.size <= found.product.path.size
    }
  }

  for depth in reverse 1..sale.product.path.size + 1 {
    line = Scope { quarter: sale.quarter, product: sale.product.family(depth) }
    if @lines.has(line) { return line }
  }

  none
}
