// The latest finished uploads and retirements under a gate's number, which outlast the gate. The
// office and the network both repeat datagrams, and a late copy mustn't be taken for a new request.
import xxh
import server/store
import ./tags { Tag }

const remembered_uploads = 64
const remembered_retirements = 64

data FinishedUpload { number: u32, checksum: u64 }

fn checksum_of(tags: [Tag]) -> u64 {
  var hash = xxh.Xxh64()
  for tag in tags { hash.add(u64(tag).be_bytes()) }

  hash.digest()
}

pub type History {
  uploads: List<FinishedUpload> = [],
  pub readonly retirements: List<u32> = [],  // The numbers of the office's latest requests.
  pub readonly times_retired: Size = 0,
}

pub History is store.Row { uploads as "latest" }

pub fn History.new() -> History { History {} }

pub spec fn History.has_upload(self, number: u32) -> Bool {
  @uploads.any(it => it.number == number)
}

// Returns false if it's a copy. Other tags under an old number are a new upload, since an office
// that used a number twice would otherwise be told of a list that wasn't saved.
pub fn History.add_upload(edit self, number: u32, tags: [Tag]) -> Bool {
  claim result or (old self).has_upload(number)
  claim @has_upload(number)

  upload = FinishedUpload { number, checksum: checksum_of(tags) }
  if @uploads.has(upload) { return false }
  @uploads.retain(it => it.number != number)
  @uploads = @uploads.last_items(remembered_uploads - 1) + [upload]
  true
}

// Returns false if it's a copy.
pub fn History.add_retirement(edit self, request: u32) -> Bool {
  if @retirements.has(request) { return false }
  @retirements = @retirements.last_items(remembered_retirements - 1) + [request]
  @times_retired += 1
  true
}

test "a copy of a retirement is known until 64 more have come" {
  var history = History()
  for request in 0..64 { expect history.add_retirement(u32(request)) }

  expect not history.add_retirement(0) and history.add_retirement(64)
  expect not history.add_retirement(1) and history.add_retirement(0)
}

test "a copy of an upload is known until 64 more have come" {
  var history = History()
  for number in 0..64 { expect history.add_upload(u32(number), [7]) }

  expect not history.add_upload(0, [7])
  expect history.add_upload(64, [7])
    and not history.add_upload(1, [7])
    and history.add_upload(0, [7])
}

test "an office that always uses the same number can go back to an earlier list" {
  var history = History()
  expect history.add_upload(1, [7, 8])
    and history.add_upload(1, [8, 7])
    and history.add_upload(1, [7, 8])
}
