// Follows renamed products to the names that they have now.
import ./product { Product }
import ./sheet { Refusal }

pub type Renames { new_names: Map<Product, Product> = Map() }

pub fn Renames.new() -> Renames { Renames {} }

pub fn Renames.add(edit self, old_name: Product, new_name: Product) {
  // A table may list products whose names haven't changed.
  if old_name == new_name { return }
  if @new_names.get(old_name) is some(earlier) and earlier != new_name {
    fail Refusal { reason: "{old_name} is already renamed to {earlier}" }
  }

  @new_names[old_name] = new_name
}

// Returns the product, or else the narrowest of its families, if that has been renamed.
fn Renames.renamed_part(self, name: Product) -> Product? {
  claim if result is some(part) { @new_names.has(part) and product.covers(part, name) }
  claim if result is none { @is_current(name) }

  for depth in reverse 1..name.path.size + 1 {
    invariant every old_name, _ in @new_names {
      if product.covers(old_name, name) { old_name.path.size < depth }
    }

    family = name.family(depth)
    if @new_names.has(family) { return family }
  }

  none
}

spec fn Renames.is_current(self, name: Product) -> Bool {
  every old_name, _ in @new_names { not product.covers(old_name, name) }
}

// Follows the renames until none applies. One that applies twice is a loop: either the names go
// round in a circle, or a family was renamed into itself and its path would grow for ever.
pub fn Renames.current_name(self, name: Product) -> Product {
  claim if succeeds { @is_current(result) }
  claim if @is_current(name) { succeeds and result == name }

  var current = name, followed = Set<Product>()
  while @renamed_part(current) is some(part) {
    if not followed.add(part) {
      fail Refusal { reason: "the renames of {name} loop back to {part}" }
    }

    current = Product { path: @new_names[part].path + current.path[part.path.size..] }
  }

  current
}
