// The lists that the office is part of the way through sending. They aren't saved until they're
// whole, so after a restart the office is told to go back to the start.
must not panic

import ./assembly { Assembly }
import ./frames { Fragment, GateId, EntryCount }
import ./tags { Tag }

// Beyond this, a new upload displaces the one that has been quiet for longest.
const max_uploads = 256

pub shared port Uploading = Uploads { accept }

// Some of a list's `total` tags, which start at `offset`. The office picks the upload's number.
pub data Piece { gate: GateId, upload: u32, total: EntryCount, offset: EntryCount, tags: List<Tag> }

// Cuts out `size` tags, or as many as are left.
pub fn cut(gate: GateId, upload: u32, tags: [Tag], offset: EntryCount, size: Size) -> Piece {
  require offset <= tags.size <= frames.max_list_size

  Piece { gate, upload, total: tags.size, offset, tags: tags[offset..].first_items(size) }
}

data Upload { gate: GateId, number: u32, assembly: Assembly }

pub type Uploads { unfinished: List<Upload> = [] }
  claim @unfinished.size <= max_uploads

pub fn new() -> Uploads { Uploads {} }

pub type Progress = partial(EntryCount) | whole(List<Tag>)

pub fn Uploads.accept(edit self, piece: Piece) -> Progress {
  Piece { gate, upload, total, offset, tags } = piece
  found = @unfinished.find_where(it => it.gate == gate and it.number == upload)
  var assembly = if found is some(at) { @unfinished.remove(at).assembly } else { Assembly() }

  // The list has no number yet, and needs none here since each upload has an assembly of its own.
  assembly.accept(Fragment { gate, list: 0, total, offset, entries: tags })
  if assembly.is_complete() { return :whole(assembly.entries) }

  held = assembly.entries.size
  if held > 0 {
    if @unfinished.size == max_uploads { _ = @unfinished.remove(0) }
    @unfinished.push(Upload { gate, number: upload, assembly })
  }

  :partial(held)
}

test "an upload that's abandoned is displaced in the end" {
  var uploads = new()
  for id in 0..=max_uploads { _ = uploads.accept(cut(1, u32(id), [7, 8], 0, 1)) }

  expect uploads.accept(cut(1, 0, [7, 8], 1, 1)) == :partial(0)
  expect uploads.accept(cut(1, 1, [7, 8], 1, 1)) == :whole([7, 8])
}
