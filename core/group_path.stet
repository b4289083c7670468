// How groups are named.

// The most names in a path. Placing newcomers recurses once for each, so there has to be a limit.
pub const max_names = 100

// Names, outermost first. The empty path is the frame's.
pub type GroupPath = List<Text>

// The group at `inner` is the one at `outer`, or is inside it.
pub spec fn is_within(inner: [Text], outer: [Text]) -> Bool {
  outer.size <= inner.size and every at in 0..outer.size { inner[at] == outer[at] }
}

// `path` is that of the innermost group that holds both.
pub spec fn is_shared(path: [Text], a: [Text], b: [Text]) -> Bool {
  is_within(a, path)
    and is_within(b, path)
    and (path.size == a.size or path.size == b.size or a[path.size] != b[path.size])
}

pub fn shared_path(a: [Text], b: [Text]) -> GroupPath {
  claim is_shared(result, a, b)

  var size = 0
  while size < min(a.size, b.size) and a[size] == b[size] {
    invariant every at in 0..size { a[at] == b[at] }

    size += 1
  }

  copy a[..size]
}
