// Returns a group that isn't in any directory, for a test of a part that's handed one.
pub fn fake_group(kind: Kind, name: Str, first: Size, size: Size) -> Frozen<Group> {
  entry = Entry { number: first, first, size, kind, shift: 0, name_at: 0, name_size: name.size }
  Frozen.of(Group { entry, name })
}
