// The budget's lines, and which of them a sale counts against.
import ./bridge { Plan }
import ./period { Quarter }
import ./product { Product }

// A product or a family, in one quarter.
pub data Scope { quarter: Quarter, product: Product }

pub Scope is Ordered

pub spec fn covers(line: Scope, sale: Scope) -> Bool {
  line.quarter == sale.quarter and product.covers(line.product, sale.product)
}

pub type Budget { pub readonly lines: Map<Scope, Plan> = Map(), totals: Map<Quarter, Plan> = Map() }
  // No line is negative, or has revenue with no units.
  claim every _, plan in @lines { plan.is_allowed() }
  // The totals are never out of date.
  claim every line, _ in @lines { @totals.has(line.quarter) }
  claim every quarter: Quarter { is_total(@totals.get(quarter) else Plan {}, @lines, quarter) }

// Whether `total` is the sum of the quarter's lines.
pub spec fn is_total(total: Plan, lines: Map<Scope, Plan>, quarter: Quarter) -> Bool {
  all = lines.entry_list()
  total.units == all.sum(line => if line.key.quarter == quarter { line.value.units } else { 0 })
    and total.revenue
      == all.sum(line => if line.key.quarter == quarter { line.value.revenue } else { 0 })
}

pub fn Budget.new() -> Budget {
  claim result.lines.is_empty()

  Budget {}
}

// Adds to the scope's line, which may be planned in several parts.
pub fn Budget.add(edit self, scope: Scope, plan: Plan) {
  proved require plan.is_allowed()

  // The whole plan goes to that line, and no other line changes.
  spec earlier = (old @lines).get(scope) else Plan {}
  claim @lines.get(scope) is some(now)
    and now.units == earlier.units + plan.units
    and now.revenue == earlier.revenue + plan.revenue
  claim every other: Scope {
    other == scope or @lines.get(other) == (old @lines).get(other)
  }

  edit line = @lines.get_or_insert(scope, Plan {})
  line = line.plus(plan)
  edit total = @totals.get_or_insert(scope.quarter, Plan {})
  total = total.plus(plan)
}

// The sum of the quarter's lines.
pub fn Budget.total(self, quarter: Quarter) -> Plan? {
  claim if result is some(total) {
    is_total(total, @lines, quarter)
  } else {
    every line, _ in @lines { line.quarter != quarter }
  }

  @totals.get(quarter)
}

// Returns the most specific line that covers the sale.
pub fn Budget.covering_line(self, sale: Scope) -> Scope? {
  claim if result is some(found) { @lines.has(found) and covers(found, sale) }
  claim every line, _ in @lines {
    if covers(line, sale) {
      result is some(found) and line.product.path.size <= found.product.path.size
    }
  }

  for depth in reverse 1..sale.product.path.size + 1 {
    line = Scope { quarter: sale.quarter, product: sale.product.family(depth) }
    if @lines.has(line) { return line }
  }

  none
}
