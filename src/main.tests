// Starting and stopping the server, and the office's commands. The other scenes are in scenes/.
import server/scenarios {
  checkpoint, kill, power_loss, run_command, send_sigterm, start, start_command, wait, write_file,
}
import ./testing/fake_gateways { Listener }
import ./testing/fixtures { flock }
import ./testing/scene { call, list_text, read_status, send, status_of, with_server }

with scenarios

test "a gate is active for 15 minutes after it calls, even across a restart" {
  with_server(() => {
    expect read_status().rows.is_empty()
    expect call(7) == ""
    kill()
    start([])
    wait(14m)
    expect status_of(7).state == "active"
    wait(1m)
    expect status_of(7).state == "silent"
  })
}

test "a datagram that isn't a request gets no reply, and changes nothing" {
  with_server(() => {
    for junk in ["HEARD", "HEARD 07", "HEARD 07zz", "HEARD 0700000000ffffff", "status", "\0"] {
      expect send("gateway", junk) == ""
    }

    expect read_status().rows.is_empty()
  })
}

test "the server stops promptly when it's told to" {
  with_server(() => {
    since = checkpoint()
    send_sigterm()
    expect since.exit_codes() == [0] and checkpoint().at - since.at < 1000
  })
}

// ## The office's commands

test "the office sends a long list, sees it in the status, and its gate gets it" {
  with_server(() => {
    write_file("ewes.txt", list_text(flock(1_234)))
    sent = run_command("--port 8090 send 7 ewes.txt")
    expect sent.exit_code == 0 and sent.stdout == "saved 1,234 tags for gate 7\n"
    expect run_command("--port 8090 status").stdout.contains(" 0/1234 ")

    var listener = Listener([7])
    listener.listen_for(1m)
    expect listener.tags_at(7) == flock(1_234)
  })
}

test "the office is told what's wrong with a list, and nothing is saved" {
  with_server(() => {
    (text, message) = each(
      ("982000000000001\nwether\n", "line 2"),
      ("", "no tags"),
      ("982000000000001\n982 000000000001\n", "982000000000001"),
    )
    write_file("ewes.txt", text)
    sent = run_command("--port 8090 send 7 ewes.txt")
    expect sent.exit_code == 1 and sent.stderr.contains(message) and read_status().rows.is_empty()
  })
}

test "the office keeps trying while the server restarts, and gives up if it doesn't" {
  with_server(() => {
    write_file("ewes.txt", list_text(flock(600)))
    kill()
    sent = run_command("--port 8090 send 7 ewes.txt")
    expect sent.exit_code == 1 and sent.stderr.contains("didn't answer")

    sender = start_command("--port 8090 send 7 ewes.txt")
    wait(3s)
    _ = start_command("--port 8090 serve")  // `start` would stop the sender too.
    expect sender.wait_for_exit(10s) == 0 and status_of(7).tags == "0/600"
  })
}

test "whatever fails, a list that the office is told is saved is there" {
  with_server(() => {
    write_file("ewes.txt", list_text(flock(600)))
    sent = simulate(() => run_command("--port 8090 send 7 ewes.txt"))
    power_loss()
    start([])
    expect (sent.exit_code != 0 and read_status().rows.is_empty()) or status_of(7).tags == "0/600"
  })
}

test "an allowance that's out of range is refused" {
  with_server(() => {
    expect run_command("serve --allowance {each("2999ms", "61m")}").exit_code == 2
  })
}

test "a gate that's given to the gateway twice is refused" {
  with_server(() => {
    ran = run_command("gateway --gate 1=2 --gate 1=3")
    expect ran.exit_code == 2 and ran.stderr.contains("give each gate once")
  })
}

test "with no server running, the office is told so and gets no status" {
  with_server(() => {
    kill()
    ran = run_command("--port 8090 status")
    expect ran.exit_code == 1 and ran.stderr.contains("the server didn't answer")
    expect ran.stdout == ""
  })
}
