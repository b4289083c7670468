// How groups are named.

pub const max_names = 100

// Names, outermost first. The empty path is the frame's.
pub type GroupPath = List<Text>

// The innermost group that holds both.
pub fn shared_path(a: [Text], b: [Text]) -> GroupPath {
  var size = 0
  while size < min(a.size, b.size) and a[size] == b[size] { size += 1 }
  copy a[..size]
}
