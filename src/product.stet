// A product is named by its path from the widest family down, as in Bikes/Road/Aero. A family is
// named in the same way, and covers every product whose path begins with its own.
import unicode

// Each level gets a row of the report with its whole path, so the work grows with the square of
// this.
pub const max_levels = 32

pub data Product { path: List<Text> } where 1 <= path.size <= max_levels

pub Product is Ordered

pub Product is Shown, FromText {
  misfit =
    "must be a product, such as Bikes or Bikes/Road, with no empty part and at most 32 levels"

  fn text(self) -> Text { @path.join("/") }

  fn read(text: Str) -> Product? {
    path: List<Text> = text.split('/').map(name => unicode.nfc(unicode.trim(name)))
    if not (1 <= path.size <= max_levels) or path.any(name => name.is_empty()) { return none }
    Product { path }
  }
}

// The last part of the path.
pub fn Product.name(self) -> Str { @path[@path.size - 1] }

// The family that's named by the first `depth` parts of the path.
pub fn Product.family(self, depth: Int) -> Product {
  require 1 <= depth <= @path.size

  Product { path: @path[..depth] }
}

pub spec fn covers(family: Product, product: Product) -> Bool {
  family.path.size <= product.path.size and product.path[..family.path.size] == family.path
}

expect Product.read(" Bikes / Road bikes") == Product { path: ["Bikes", "Road bikes"] }
expect Product.read(each("", " ", "Bikes/", "/Bikes", "Bikes//Aero")) is none
