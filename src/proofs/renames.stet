// Lemmas about chains of renames.
part of renames

proof fn step_uses(renames: Renames, path: [Text], part: Product) {
  require renames.is_narrowest(part, path)
  claim renames.step(path) == renames.new_names[part].path + path[part.path.size..]
}

proof fn stays_current(renames: Renames, path: [Text], count: Int, later: Int, name: Product) {
  require 0 <= count <= later,
    renames.after_steps(path, count) == name.path,
    renames.is_current(name)
  claim renames.after_steps(path, later) == name.path
  decreases later - count

  if later > count { stays_current(renames, path, count, later - 1, name) }
}

proof fn first_step(renames: Renames, path: [Text], count: Int) {
  require count >= 0
  claim renames.after_steps(path, count + 1) == renames.after_steps(renames.step(path), count)
}
