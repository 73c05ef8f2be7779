// Paths, such as /orders/monday.

import /src/problem { Problem }
import ./record { max_name_size }

// Returns the names in a path. The root has none, and extra slashes are ignored.
pub fn split(path: Str) -> List<Str> {
  if not path.starts_with("/") or path.has(0) { fail Problem.invalid_path }
  names = path.split('/').filter(name => not name.is_empty())

  // Without these, a directory has just one path, and `rename` relies on that.
  if names.any(name => name == "." or name == "..") { fail Problem.invalid_path }
  if names.any(name => name.size > max_name_size) { fail Problem.name_too_long }
  names
}

// Returns whether a path is that of a directory, or of anything below it.
pub fn is_inside(path: Str, directory: Str) -> Bool {
  outer = split(directory)
  split(path).first_items(outer.size) == outer
}
