import ./samples { named }

fn after(pairs: [(Str, Str)], name: Str) -> Text {
  var renames = Renames.new()
  for (old_name, new_name) in pairs { renames.add(named(old_name), named(new_name)) }
  "{renames.current_name(named(name))}"
}

test "a chain of renames is followed to its end, in any order" {
  expect after([("B", "C"), ("A", "B")], each("A", "B", "C")) == "C"
}

test "renaming a family renames what's in it, and nothing else" {
  expect after([("Cycles", "Bikes")], "Cycles/Road/Aero") == "Bikes/Road/Aero"
  expect after([("Cycles", "Bikes")], "Cyclesport") == "Cyclesport"
}

test "a product's own rename comes before its family's" {
  expect after([("A", "B"), ("A/x", "C/y")], "A/x") == "C/y"
  expect after([("A", "B"), ("A/x", "A/y")], "A/x") == "B/y"
  expect after([("A", "B"), ("B/x", "B/y")], "A/x") == "B/y"
}

test "a repeated or unchanged name is harmless, but two new names are refused" {
  expect after([("A", "B"), ("A", "B"), ("A", "A"), ("B", "B")], "A") == "B"
  expect after([("A", "B"), ("A", "C")], "A") fails Refusal { reason: "A is already renamed to B" }
}

test "a name that's listed as unchanged still follows its family" {
  expect after([("A/x", "A/x"), ("A", "B")], "A/x") == "B/x"
}

test "a loop is refused" {
  expect after([("A", "B"), ("B", "A")], "A/x") fails Refusal {
    reason: "the renames of A/x loop back to A",
  }

  expect after([("A", "A/Classic")], "A") fails Refusal {
    reason: "the renames of A loop back to A",
  }
}
