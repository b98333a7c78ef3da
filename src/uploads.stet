// The lists that the office is part of the way through sending. They aren't saved until they're
// whole, so after a restart the office is told to go back to the start.
must not panic

import ./assembly { Assembly }
import ./frames { Fragment, GateId, EntryCount }
import ./tags { Tag }

// Beyond this, a new upload displaces the one that has been quiet for longest.
const max_uploads = 256

pub shared port Uploading = Uploads { accept }

data Upload { gate: GateId, assembly: Assembly }

pub type Uploads { unfinished: List<Upload> = [] }
  claim @unfinished.size <= max_uploads

pub fn new() -> Uploads { Uploads {} }

pub type Progress = partial(EntryCount) | whole(List<Tag>)

pub fn Uploads.accept(edit self, piece: Fragment) -> Progress {
  found = @unfinished.find_where(it => it.gate == piece.gate and it.assembly.list == piece.list)
  var assembly = if found is some(at) { @unfinished.remove(at).assembly } else { Assembly() }
  assembly.accept(piece)
  if assembly.is_complete() { return :whole(assembly.entries) }

  held = assembly.entries.size
  if held > 0 {
    if @unfinished.size == max_uploads { _ = @unfinished.remove(0) }
    @unfinished.push(Upload { gate: piece.gate, assembly })
  }

  :partial(held)
}

test "an upload that's abandoned is displaced in the end" {
  var uploads = new()
  for id in 0..=max_uploads { _ = uploads.accept(frames.cut(1, u32(id), [7, 8], 0, 1)) }

  expect uploads.accept(frames.cut(1, 0, [7, 8], 1, 1)) == :partial(0)
  expect uploads.accept(frames.cut(1, 1, [7, 8], 1, 1)) == :whole([7, 8])
}
