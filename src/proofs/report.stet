// Why sorting the entries puts all of a family's next to each other.
part of report

// Whether two scopes have the same quarter, and the same first `depth` parts.
spec fn are_together(a: Scope, b: Scope, depth: Int) -> Bool {
  a.quarter == b.quarter
    and 0 <= depth <= a.product.path.size
    and depth <= b.product.path.size
    and a.product.path[..depth] == b.product.path[..depth]
}

spec fn is_heading(subject: Subject, scope: Scope, depth: Int) -> Bool {
  match subject {
    :quarter(quarter) => depth == 0 and quarter == scope.quarter
    :family(family) => family.product.path.size == depth and budget.covers(family, scope)
    else => false
  }
}

spec fn is_ascending(entries: [ShownEntry]) -> Bool {
  every j in 0..entries.size {
    every i in 0..j { entries[i].exact.scope < entries[j].exact.scope }
  }
}

spec fn can_be_nested(entries: [ShownEntry], depth: Int) -> Bool {
  is_ascending(entries)
    and (depth == 0 or every entry in entries {
      are_together(entries[0].exact.scope, entry.exact.scope, depth - 1)
    })
}

// Whether one row at `depth` ends at this position, and the next begins.
spec fn is_boundary(entries: [ShownEntry], at: Int, depth: Int) -> Bool {
  at <= 0
    or at >= entries.size
    or not are_together(entries[at - 1].exact.scope, entries[at].exact.scope, depth)
}

// Whatever sorts between two of a family's members is a member too.
proof fn between_is_together(a: Scope, b: Scope, c: Scope, depth: Size) {
  claim if a <= b and b <= c and are_together(a, c, depth) {
    are_together(a, b, depth) and are_together(b, c, depth)
  }
}

// Only the first entry under a row can be that row's own.
proof fn later_entry_is_deeper(entries: [ShownEntry], start: Int, end: Int, depth: Size) {
  require can_be_nested(entries, depth), 0 <= start < end < entries.size
  claim entries[end].exact.scope.product.path.size >= depth
}

proof fn filter_is_run(entries: [ShownEntry], start: Int, end: Int, subject: Subject) {
  require 0 <= start <= end <= entries.size
  require every at, entry in entries { subject.includes(entry.exact.scope) == (start <= at < end) }
  claim entries_in(subject, entries) == entries[start..end]
}

proof fn run_is_a_group(entries: [ShownEntry], start: Int, end: Int, depth: Size, group: Subject) {
  require is_ascending(entries), 0 <= start < end <= entries.size
  require is_boundary(entries, start, depth), is_boundary(entries, end, depth)
  require are_together(entries[start].exact.scope, entries[end - 1].exact.scope, depth)
  require is_heading(group, entries[start].exact.scope, depth)
  claim entries_in(group, entries) == entries[start..end]
  claim can_be_nested(entries[start..end], depth + 1)

  // A member outside the run would pull the entry just past that boundary into the family too.
  spec first = entries[start].exact.scope
  prove every at, entry in entries {
    are_together(first, entry.exact.scope, depth) == (start <= at < end)
  } by {
    if at < start {
      between_is_together(entry.exact.scope, entries[start - 1].exact.scope, first, depth)
    } else if at < end {
      between_is_together(first, entry.exact.scope, entries[end - 1].exact.scope, depth)
    } else {
      between_is_together(first, entries[end].exact.scope, entry.exact.scope, depth)
    }
  }

  filter_is_run(entries, start, end, group)
}

proof fn entry_is_alone(entries: [ShownEntry], at: Int) {
  require is_ascending(entries), 0 <= at < entries.size
  claim entries_in(:line(entries[at].exact.scope), entries) == [entries[at]]
  claim entries_in(:unplanned(entries[at].exact.scope), entries) == [entries[at]]

  filter_is_run(entries, at, at + 1, :line(entries[at].exact.scope))
}
