// When a gate is sent changes, and when the whole list.
import server/scenarios {
  power_loss, read_file, run_command, start, start_command, wait, write_file,
}
import ../testing/fake_gateways { Listener, Relay, relay_with_100_tags }
import ../testing/fixtures { flock }
import ../testing/scene { list_text, send, status_of, upload, with_server }
import ../testing/status_table { Row, seconds_in }
import ../yards { Yard }

with scenarios

fn with_3000_tags(allowance: Str = "1h", scenario: fn(edit Relay)) {
  with_server(allowance, () => {
    var relay = Relay {}
    relay.send_list(flock(3_000))
    relay.catch_up()
    expect status_of(1) is Row { tags: "3000/3000", changes: "whole", complete: "yes", .. }
    expect status_of(1).speed == "sf7"
    relay.aired.clear()
    scenario(edit relay)
  })
}

// Sends tags 1 to 3,200, and returns how many changes were in the one fragment that's acknowledged.
fn begin_200_changes(edit relay: Relay) -> Int {
  relay.send_list(flock(3_200))
  relay.pass_on(relay.air_next())
  relay.aired[0].fragment.entries.size - 1
}

test "one more tag takes one short fragment" {
  with_3000_tags(allowance: "36s", (edit relay) => {
    relay.send_list(flock(3_001))
    expect status_of(1) is Row { tags: "0/3001", changes: "0/1", .. }
    expect status_of(1).has_forecast() and status_of(1).forecast() - Clock.now() < 1m
    relay.pass_on(relay.air_next())
    expect status_of(1) is Row { tags: "3001/3001", changes: "1/1", complete: "yes", .. }
    expect seconds_in(status_of(1).airtime) < 0.1
    expect relay.yard.sorting_by == flock(3_001)
  })
}

test "tags are added and removed together, and the same tags in another order send nothing" {
  with_3000_tags(scenario: (edit relay) => {
    relay.send_list(flock(3_015, first: 26).reversed())
    relay.air_all()
    expect status_of(1) is Row { tags: "3015/3015", changes: "65/65", complete: "yes", .. }
    expect seconds_in(status_of(1).airtime) < 1.0
    expect relay.yard.sorting_by == flock(3_015, first: 26)

    before = status_of(1)
    relay.send_list(flock(3_015, first: 26))
    relay.pass_on(relay.report())
    expect relay.orders.is_empty() and send("gateway", "", 2m) == "" and status_of(1) == before
  })
}

test "changes are sent only if there are fewer of them than tags" {
  with_3000_tags(scenario: (edit relay) => {
    (first, size, changes) = each((1_500, 1_501, "1499/1499"), (1_501, 1_500, "whole"))
    relay.send_list(flock(size, first))
    relay.air_all()
    row = status_of(1)
    expect row.tags == "{size}/{size}" and row.changes == changes and row.complete == "yes"
    expect relay.yard.sorting_by == flock(size, first)
  })
}

test "a restart keeps the progress of changes, and the list that the next are counted from" {
  with_3000_tags(scenario: (edit relay) => {
    held = begin_200_changes(edit relay)
    power_loss()
    start([])
    expect held > 0 and status_of(1).changes == "{held}/200"
    expect status_of(1) is Row { tags: "0/3200", complete: "not until it calls", .. }
    expect relay.yard.sorting_by == flock(3_000)

    if each(true, false) {
      tags = flock(2_999, first: 2) + flock(1, first: 5_000)
      relay.send_list(tags)
      relay.catch_up()
      expect status_of(1) is Row { tags: "3000/3000", changes: "2/2", complete: "yes", .. }
      expect relay.yard.sorting_by == tags
    } else {
      relay.catch_up()
      expect relay.aired[1].fragment.offset == relay.aired[0].fragment.end()
      expect status_of(1) is Row { tags: "3200/3200", changes: "200/200", complete: "yes", .. }
      expect relay.yard.sorting_by == flock(3_200)
    }
  })
}

test "going back to the list that the gate sorts by puts no tag on the air, but is confirmed" {
  with_3000_tags(scenario: (edit relay) => {
    base = relay.yard.list_number else panic("the gate has a list")
    _ = begin_200_changes(edit relay)
    relay.send_list(flock(3_000))
    expect status_of(1) is Row { tags: "0/3000", changes: "0/0", .. }
    expect status_of(1).has_forecast()

    relay.catch_up()
    expect relay.aired.size == 2 and relay.aired[1].fragment.entries == [Int(base)]
    expect status_of(1) is Row { tags: "3000/3000", changes: "0/0", complete: "yes", .. }
    expect relay.yard.sorting_by == flock(3_000)
  })
}

test "a late report doesn't confirm a list that the gate has moved on from" {
  with_3000_tags(scenario: (edit relay) => {
    early = relay.report()
    relay.send_list(flock(3_001))
    _ = relay.air_next()
    relay.send_list(flock(3_000))
    relay.pass_on(early)
    expect status_of(1) is Row { tags: "0/3000", changes: "0/0", .. }
    expect status_of(1).has_forecast()

    // The gate hears that there are no changes from a list that it no longer sorts by.
    relay.orders.push(send("gateway", "", 10s))
    relay.pass_on(relay.air_next())
    expect status_of(1) is Row { tags: "0/3000", changes: "whole", .. }
    expect status_of(1).has_forecast() and relay.yard.sorting_by == flock(3_001)
    relay.pass_on(early)
    expect status_of(1).complete != "yes"

    relay.catch_up()
    expect status_of(1) is Row { tags: "3000/3000", changes: "whole", complete: "yes", .. }
    expect relay.yard.sorting_by == flock(3_000)
  })
}

test "a second correction costs the whole list, if it comes before the first is acknowledged" {
  with_server(() => {
    var relay = relay_with_100_tags()
    relay.send_list(flock(101))
    report = relay.air_next()
    relay.send_list(flock(102))
    expect status_of(1) is Row { tags: "0/102", changes: "0/2", .. }

    relay.pass_on(report)
    relay.air_all()
    expect status_of(1) is Row { tags: "102/102", changes: "whole", complete: "yes", .. }
    expect relay.yard.sorting_by == flock(102)
  })
}

test "a gate that loses its memory partway through changes is sent the whole list" {
  with_3000_tags(scenario: (edit relay) => {
    earlier = seconds_in(status_of(1).airtime)
    _ = begin_200_changes(edit relay)
    relay.yard = Yard(1, 1.0, seed: 1)
    relay.catch_up()
    expect status_of(1) is Row { tags: "3200/3200", changes: "whole", complete: "yes", .. }
    expect relay.yard.sorting_by == flock(3_200) and relay.yard.lists_finished == 1

    // The list's airtime includes the changes that were given up.
    expect status_of(1).hour == "{(earlier + seconds_in(status_of(1).airtime)).to_fixed(3)}s"
  })
}

test "a gate that sends only short reports is sent whole lists" {
  set_time_limit(120s)
  with_server(allowance: "1h", () => {
    // A listener panics at any frame that isn't a fragment of a whole list.
    var listener = Listener([1])
    for size in [3_000, 3_001] {
      expect upload(1, flock(size), size: size) == "SAVED 1\n"
      listener.listen_for(2m)
      expect status_of(1) is Row { changes: "whole", complete: "yes", .. }
      expect status_of(1).tags == "{size}/{size}" and listener.tags_at(1) == flock(size)
    }
  })
}

test "the gateway writes the list that changes lead to, in ascending order" {
  set_time_limit(120s)
  with_server(allowance: "1h", () => {
    _ = start_command("--port 8090 gateway --gate 1=1 --out yards")
    for tags in [flock(3_000), flock(3_015, first: 26).reversed()] {
      write_file("ewes.txt", list_text(tags))
      expect run_command("--port 8090 send 1 ewes.txt").exit_code == 0
      wait(1m)
    }

    expect status_of(1) is Row { tags: "3015/3015", changes: "65/65", complete: "yes", .. }
    expect read_file("yards/gate-1.txt") == list_text(flock(3_015, first: 26))
  })
}
