// Paths, such as /orders/monday.

import ./problem { Problem }
import ./record { max_name_size }

// Returns the names in a path. The root has none, and extra slashes are ignored.
pub fn split(path: Str) -> List<Str> {
  if not path.starts_with("/") or path.has(0) { fail Problem.invalid_path }
  names = path.split('/').filter(name => not name.is_empty())

  // Without these, a directory has just one path, and `rename` relies on that.
  if names.any(name => name == "." or name == "..") { fail Problem.invalid_path }
  if names.any(name => name.size > max_name_size) { fail Problem.name_too_long }
  names
}

// Returns where a path's last name starts, if it ends in a valid one. The rest isn't checked.
pub inline fn last_name_at(path: [u8]) -> Size? {
  var at = path.size
  while at > 0 and path[at - 1] != '/' {
    if path[at - 1] == 0 { return none }
    at -= 1
  }

  name = path[at..]
  if not 1 <= name.size <= max_name_size { return none }
  if name.size <= 2 and name[0] == '.' and name[name.size - 1] == '.' { none } else { at }
}

// Returns whether a path is that of a directory, or of anything below it.
pub fn is_inside(path: Str, directory: Str) -> Bool {
  outer = split(directory)
  split(path).first_items(outer.size) == outer
}

expect is_inside("/a//b", "/a/") and not is_inside("/ab", "/a") and not is_inside("/", "/a")
expect split("/").is_empty()
expect split("//a/.b/") == ["a", ".b"]
expect split(each("", "a/b", "/a/../b", "/.", "/a\0")) fails :invalid_path
expect split("/" + "x".repeat(max_name_size)).size == 1
expect split("/" + "x".repeat(max_name_size + 1)) fails :name_too_long
expect last_name_at("/a/.b") == 3 and last_name_at("/...") == 1

expect last_name_at(each("", "/a/", "/.", "/..", "/a\0", "/" + "x".repeat(max_name_size + 1)))
  is none
