// The ways in which a call can fail.

pub type Problem =
  | not_found
  | already_exists
  | not_a_directory
  | is_a_directory
  | not_empty
  | invalid_path
  | name_too_long
  | is_the_root
  | into_itself
  | no_space
  | disk_too_small
  | too_many_chunks
  | not_formatted
  | device_failed

  // The root block is damaged. Despite the name, which callers match on, a damaged block of dirty
  // flags doesn't cause this, since a mount recovers from that.
  | damaged_flags
  | damaged_chunk(Int)
  | needs_mount
  | no_such_chunk
  | has_other_name

pub Problem is Shown {
  fn text(self) -> LogLine {
    match self {
      :not_found => "no such file or directory"
      :already_exists => "that name is taken"
      :not_a_directory => "not a directory"
      :is_a_directory => "is a directory"
      :not_empty => "the directory isn't empty"
      :invalid_path => "a path must begin with /, and have no NUL and no name that's . or .."
      :name_too_long => "a name is longer than max_name_size"
      :is_the_root => "the root directory can't be moved, replaced or removed"
      :into_itself => "a directory can't be moved into itself"
      :no_space => "the volume is full"
      :disk_too_small => "the disk is too small for the volume"
      :too_many_chunks => "the disk is too large for chunks this small"
      :not_formatted => "the disk holds no volume"
      :device_failed => "the device failed or lost power"
      :damaged_flags => "the root block is damaged"
      :damaged_chunk(chunk) => "chunk {chunk} is damaged"
      :needs_mount => "a change was cut short, so the volume must be mounted again"
      :no_such_chunk => "the volume has no such chunk"
      :has_other_name => "the file has another name, so it can't be shredded"
    }
  }
}

// Returns whether the disk is at fault, and not the request.
pub fn Problem.is_fault(self) -> Bool {
  self is :device_failed | :damaged_flags | :damaged_chunk(_) | :needs_mount
}
