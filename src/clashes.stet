// Reports each use of an array or a map to the check in races, and words the clashes that it finds.
part of machine

// Every use of an array's item, or with no index its length, is reported here. Each use of an item
// reads the length, so `push` and `pop` only have to write that. The same goes for a map, with its
// entries for items and the whole set of its keys for a length.
inline fn Machine.touch(edit self, id: Id, index: Size?, access: Access) {
  if not @branches.is_forked() { return }
  clash = @heap.touch(@branches, id, index, access, @line) else return
  fail @race(id, index, access, clash)
}

fn Machine.race(self, id: Id, index: Size?, access: Access, clash: Clash) -> Mistake {
  place = match (@heap.is_map(id), index) {
    (false, some(item)) => "item {item} of an array"
    (false, none) => "the length of an array"
    (true, some(entry)) =>
      "the value of key {answers.text_of(@heap, @heap.written_key(id, entry))} in a map"
    (true, none) => "the keys of a map"
  }

  other = "a parallel branch {clash.access.verb} at line {clash.line}"
  @mistake("this {access.verb} {place}, which {other}")
}
