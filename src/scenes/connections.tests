// Signing in, watching the board, and the ways that a connection ends.
import server/scenarios { checkpoint, close, kill, send_sigterm, start, wait, write_bytes }
import ../main { with_relay }
import ../scene { dial, feed_pen_2_with_selector_stopped, hello, receive, send, token }

test "a client signs in with its own token, and no other" with scenarios {
  with_relay(() => {
    expect dial("barge").last() == "ok"
    expect send("barge", "ping") == ["ok"]

    for line in ["ping", "hello barge wrong", "hello barge {token("shore-1")}", hello("boat")] {
      reply = write_bytes(line, "{line}\nping\n", 1s)
      expect reply.bytes() == "bye denied\n"
      expect reply.is_closed()
    }
  })
}

test "a token is never sent back or logged, and a near miss looks like any other" with scenarios {
  with_relay(() => {
    since = checkpoint()
    secret = token("barge")
    for line in [
      "hello shore-1 {secret}",
      "hello {secret} barge",
      "hello barge {secret} again",
      "hello barge {secret}x",
      "hello barge {secret[..secret.size - 1]}",
      "hello barge",
    ] {
      expect send(line, line) == ["bye denied"]
    }

    _ = dial("shore-1")
    expect dial("barge") == send("again", hello("shore-1"))
    expect send("barge", "{hello("barge")}\nstop {secret}") == ["no bad-line", "no unknown-machine"]
    close("barge")
    expect since.was_logged("lost") and not since.was_logged(secret)
  })
}

test "every desk watches a machine come and go" with scenarios {
  with_relay(() => {
    expect dial("barge").has("machine blower-1 nobody stopped offline free")
    _ = dial("shore-1")
    expect dial("blower-1") == ["ok"]
    expect send("blower-1", "status 0 stopped speed=40") == ["order 1 stop speed=40", "ok"]
    for _ in 0..2 {
      expect send("blower-1", "status 1 stopped speed=40") == ["ok"]
    }

    close("blower-1")

    for desk in ["barge", "shore-1"] {
      expect receive(desk) == [
        "machine blower-1 nobody stopped busy free speed=40",
        "machine blower-1 nobody stopped steady free speed=40",
        "machine blower-1 nobody stopped offline free speed=40",
      ]
    }
  })
}

test "a client that dials in again displaces its old connection" with scenarios {
  with_relay(() => {
    _ = dial("barge")
    expect send("again", hello("barge")).last() == "ok"
    expect receive("barge") == ["bye replaced"]
    expect send("again", "ping") == ["ok"]
  })
}

test "a client that goes silent is dropped" with scenarios {
  with_relay("5s", () => {
    _ = dial("shore-1")
    wait(4s)
    expect send("shore-1", "ping") == ["ok"]
    wait(4s)
    expect receive("shore-1") == []
    wait(1s)
    expect receive("shore-1") == ["bye silent"]
  })
}

test "nonsense costs a machine its connection, but not a desk" with scenarios {
  with_relay(() => {
    for name in ["barge", "blower-1"] { _ = dial(name) }
    expect send("barge", "dance\nping") == ["no bad-line", "ok"]
    expect send("blower-1", "status 0 stopped speed=101") == ["bye bad-status"]
  })
}

test "a line that's too long ends the connection, after the replies before it" with scenarios {
  with_relay(() => {
    _ = dial("shore-1")
    expect send("shore-1", "ping".pad_end(1024)) == ["ok"]
    expect send("shore-1", "ping\n{"ping".pad_end(1025)}") == ["ok", "bye bad-line"]
  })
}

test "a shutdown tells the machines, and doesn't wait for them" with scenarios {
  with_relay(() => {
    _ = dial("blower-1")
    since = checkpoint()
    send_sigterm()
    expect since.exit_codes() == [0]
    expect checkpoint().at - since.at < 1000
    expect receive("blower-1") == ["bye shutdown"]
  })
}

test "after a restart nobody holds anything, and what's running is told to stop" with scenarios {
  with_relay(() => {
    feed_pen_2_with_selector_stopped("shore-1")
    kill()
    start([])
    for name in ["doser-1", "shore-1"] { close(name) }
    _ = dial("doser-1")
    expect send("doser-1", "status 0 running rate=200") == ["order 1 stop rate=200", "ok"]
    expect dial("shore-1").has("machine doser-1 nobody stopping busy free rate=200")
  })
}
