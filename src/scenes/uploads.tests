// How the server takes lists from the office.
import tasks
import server/scenarios { kill, power_loss, set_disk_fault, start, udp_connect_to, wait }
import ../frames { GateId }
import ../protocol { Request }
import ../tags { Tag }
import ../testing/fake_gateways { Listener }
import ../testing/fixtures { flock }
import ../testing/scene { call, fragment_in, read_status, send, status_of, upload, with_server }
import ../testing/status_table { Row }
import ../uploads

with scenarios

// Each list comes from an office of its own, in two pieces.
fn upload_at_once(lists: [(GateId, u32, List<Tag>)]) {
  for i in 0..lists.size { udp_connect_to("office-{i}", 8090) }

  receipts = simulate(only: [], () => tasks.map_index(lists.size, i => {
    (gate, number, tags) = lists[i]
    pieces = [0, 2].map(offset => uploads.cut(gate, number, tags, offset, 2 + offset))
    pieces.map(piece => send("office-{i}", Request.upload(piece).line(), 5s)).join("")
  }))

  expect receipts == lists.map(((_, number, _)) => "HELD {number} 2\nSAVED {number}\n")
}

test "a list is saved once all of it has come, and outlasts a power loss" {
  with_server(() => {
    expect upload(7, flock(5), size: 2) == "HELD 1 2\n"
    expect upload(7, flock(5), offset: 4) == "HELD 1 2\n"
    expect read_status().rows.is_empty()
    expect upload(7, flock(5), offset: 2) == "SAVED 1\n"
    power_loss()
    start([])
    expect status_of(7) is Row { state: "unheard", tags: "0/5", .. }
  })
}

test "an upload that a crash interrupts has to start again" {
  with_server(() => {
    (first, second) = ("LIST 7 9 2 0 982000000000001", "LIST 7 9 2 1 982000000000002")
    expect send("office", first) == "HELD 9 1\n"
    kill()
    start([])
    expect send("office", second) == "HELD 9 0\n" and read_status().rows.is_empty()
    expect send("office", first) == "HELD 9 1\n" and send("office", second) == "SAVED 9\n"
  })
}

test "a list that names a tag twice is refused, and the earlier list stays" {
  with_server(() => {
    expect upload(7, flock(5)) == "SAVED 1\n"
    expect send("office", "LIST 7 9 2 0 982000000000001 982000000000001")
      == "REPEATED 9 982000000000001\n"
    expect status_of(7).tags == "0/5"
  })
}

test "a list isn't called saved while the disk is full" {
  with_server(() => {
    set_disk_fault(:full)
    expect upload(7, flock(5)) == "UNSURE 1\n"
    set_disk_fault(:ok)
    wait(1m)
    expect upload(7, flock(5)) == "SAVED 1\n"
  })
}

test "a late copy of an upload doesn't bring back a list that has been replaced" {
  with_server(() => {
    expect send("office", "LIST 7 11 1 0 982000000000001") == "SAVED 11\n"
    expect send("office", "LIST 7 12 2 0 982000000000002 982000000000003") == "SAVED 12\n"
    expect send("office", "LIST 7 11 1 0 982000000000001") == "SAVED 11\n"
    expect status_of(7).tags == "0/2"
  })
}

test "a gate's list is the one that was uploaded last, whichever datagrams come again" {
  set_time_limit(120s)
  with_server(() => {
    restarts = each(false, true)
    var lines = List<Text>(), tags = List<Tag>()
    for number in 0..3 {
      // There are three lists, of one or two pieces, and the office may send one more than once.
      size = each(1, 2, 3)
      tags = flock(size, first: 10 * size)
      for offset in 0..size by 2 {
        line = Request.upload(uploads.cut(7, u32(number), tags, offset, 2)).line()
        expect send("office", line).starts_with("SAVED") == (offset + 2 >= size)
        lines.push(line)
      }

      if restarts {
        power_loss()
        start([])
      }

      for line in lines + lines.reversed() {
        _ = send("office", line)
        expect status_of(7).tags == "0/{size}"
      }
    }

    expect fragment_in(call(7)).entries == tags
  })
}

test "lists that are uploaded for one gate at once aren't mixed" {
  with_server(() => {
    // Only their numbers tell apart uploads of the same length.
    sizes = each([3, 4, 5], [5, 5, 5])
    lists = List.filled_by(3, i => flock(sizes[i], first: 100 * i))
    upload_at_once(List.filled_by(3, i => (u8(7), u32(i), lists[i])))

    sent = fragment_in(call(7))
    expect lists.has(sent.entries) and status_of(7).tags == "0/{sent.entries.size}"
  })
}

test "lists that are uploaded at once under one number each reach their own gate" {
  with_server(() => {
    upload_at_once(List.filled_by(3, i => (u8(i), u32(9), flock(5, first: 100 * i))))
    power_loss()
    start([])

    var listener = Listener([0, 1, 2])
    listener.listen_for(1m)
    for i in 0..3 { expect listener.tags_at(u8(i)) == flock(5, first: 100 * i) }
  })
}
