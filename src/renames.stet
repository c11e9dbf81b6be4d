// Follows renamed products to the names that they have now.
part proofs/renames

import ./product { Product, max_levels }
import ./sheet { Refusal }

pub type Renames { new_names: Map<Product, Product> = Map() }

pub fn Renames.new() -> Renames {
  claim result.new_names.is_empty()

  Renames {}
}

pub fn Renames.add(edit self, old_name: Product, new_name: Product) {
  claim if succeeds and old_name != new_name { @new_names.get(old_name) == new_name }
  claim fails
    == (old_name != new_name
      and (old @new_names).get(old_name) is some(earlier)
      and earlier != new_name)
  claim every other: Product {
    if other != old_name or old_name == new_name {
      @new_names.get(other) == (old @new_names).get(other)
    }
  }

  // A table may list products whose names haven't changed.
  if old_name == new_name { return }
  if @new_names.get(old_name) is some(earlier) and earlier != new_name {
    fail Refusal { reason: "{old_name} is already renamed to {earlier}" }
  }

  @new_names[old_name] = new_name
}

// Returns the product, or else the narrowest of its families, if that has been renamed.
fn Renames.renamed_part(self, name: Product) -> Product? {
  claim if result is some(part) { @new_names.has(part) and product.covers(part, name) }
  claim if result is some(part) { @is_narrowest(part, name.path) }
  claim if result is none { @is_current(name) }

  for depth in reverse 1..name.path.size + 1 {
    family = name.family(depth)
    if @new_names.has(family) { return family }
  }

  none
}

spec fn Renames.is_current(self, name: Product) -> Bool {
  every old_name, _ in @new_names { not product.covers(old_name, name) }
}

// Whether `part` is the longest of the old names that the path begins with.
spec fn Renames.is_narrowest(self, part: Product, path: [Text]) -> Bool {
  @new_names.has(part) and part.path.is_prefix_of(path) and every other, _ in @new_names {
    if other.path.is_prefix_of(path) { other.path.size <= part.path.size }
  }
}

// The path after the narrowest rename that applies to it, if any does.
spec fn Renames.step(self, path: [Text]) -> [Text] {
  part = @new_names.keys().first_where(old_name => @is_narrowest(old_name, path)) else return path
  @new_names[part].path + path[part.path.size..]
}

spec fn Renames.after_steps(self, path: [Text], count: Int) -> [Text] {
  if count <= 0 { path } else { @step(@after_steps(path, count - 1)) }
}

// No chain is longer than the table, unless it's a loop.
spec fn Renames.end_of_chain(self, name: Product) -> [Text] {
  @after_steps(name.path, @new_names.size)
}

// Whether the rename of `part` is among the first `count` that apply to the name.
spec fn Renames.is_used(self, part: Product, name: Product, count: Int) -> Bool {
  count > 0
    and (@is_narrowest(part, @after_steps(name.path, count - 1)) or @is_used(part, name, count - 1))
}

spec fn Renames.repeats_at(self, name: Product, count: Int) -> Bool {
  any part, _ in @new_names {
    @is_used(part, name, count) and @is_narrowest(part, @after_steps(name.path, count))
  }
}

// Follows the renames until none applies. One that applies twice is a loop: either the names go
// round in a circle, or a family was renamed into itself and its path would grow for ever.
pub fn Renames.current_name(self, name: Product) -> Product {
  claim if succeeds { @is_current(result) }
  claim if @is_current(name) { succeeds and result == name }
  claim if succeeds { result.path == @end_of_chain(name) }
  claim if fails {
    any count: Size {
      @repeats_at(name, count) or @after_steps(name.path, count).size > max_levels
    }
  }

  var current = name, followed = Set<Product>()
  while @renamed_part(current) is some(part) {
    invariant current.path == @after_steps(name.path, followed.size)
    invariant every used in followed {
      @new_names.has(used) and @is_used(used, name, followed.size)
    }

    proof step_uses(self, current.path, part)
    if not followed.add(part) {
      prove @repeats_at(name, followed.size)
      fail Refusal { reason: "the renames of {name} loop back to {part}" }
    }

    path = @new_names[part].path + current.path[part.path.size..]
    if path.size > max_levels {
      prove @after_steps(name.path, followed.size).size > max_levels
      fail Refusal { reason: "the renames of {name} give it more than {max_levels} levels" }
    }

    current = Product { path }
  }

  proof pigeonhole(followed.keys(), used => used, @new_names.keys())
  proof stays_current(self, name.path, followed.size, @new_names.size, current)
  current
}

// An old name and its new name are one product.
pub proof fn both_names_agree(renames: Renames, old_name: Product, new_name: Product) {
  require renames.new_names.get(old_name) == new_name
  claim if renames.current_name(old_name) returns by_old
      and renames.current_name(new_name) returns by_new {
    by_old == by_new
  }

  both_family_names_agree(renames, old_name, old_name, new_name)
}

// So are a product's names before and after its family's rename, unless it has a narrower one.
pub proof fn both_family_names_agree(
  renames: Renames,
  family: Product,
  old_name: Product,
  new_name: Product,
) {
  require renames.is_narrowest(family, old_name.path)
  require new_name.path == renames.new_names[family].path + old_name.path[family.path.size..]
  claim if renames.current_name(old_name) returns by_old
      and renames.current_name(new_name) returns by_new {
    by_old == by_new
  }

  most = renames.new_names.size
  first_step(renames, old_name.path, most)
  if renames.current_name(old_name) returns by_old {
    stays_current(renames, old_name.path, most, most + 1, by_old)
  }
}
