// These tests run the real main on a simulated network, disk and clock.
import server/scenarios { write_bytes }

with scenarios

fn with_server(scenario: fn()) {
  scenarios.run(main, settings: ["--listen", "127.0.0.1:8090"], scenario)
}

// Sends a line on the named connection, which stays open, and returns the lines that arrive.
fn send(connection: Str, line: Str) -> List<Text> { exchange(connection, "{line}\n") }

fn exchange(connection: Str, text: Str) -> List<Text> {
  write_bytes(connection, text, 1s).bytes().utf8_lossy().lines().map(line => "{line}")
}

const kickoff = "ball=0,0 h1=0,-50 h2=24,-32 h3=-24,-32 h4=8,-36 h5=-8,-36 h6=-8,-20 h7=24,-16 "
  + "h8=8,-20 h9=0,-1 h10=-10,-3 h11=-24,-16 a1=0,50 a2=-24,32 a3=24,32 a4=-8,36 a5=8,36 a6=8,20 "
  + "a7=-24,16 a8=-8,20 a9=0,10 a10=10,10 a11=24,16"

// ## Joining

test "whoever joins is sent the board" {
  with_server(() => {
    expect send("ana", "JOIN Ana es") == ["OK", "BOARD 1 {kickoff}"]
  })
}

test "a bad first line closes the connection, and the lines after it aren't run" {
  with_server(() => {
    for (line, refusal) in [("HELLO", "unknown_command"), ("JOIN Ana", "bad_arguments")] {
      reply = write_bytes(line, "{line}\nJOIN Ana es\n", 1s)
      expect reply.bytes() == "ERR {refusal}\n"
      expect reply.is_closed()
    }
  })
}

test "a line that's too long closes the connection" {
  with_server(() => {
    expect send("ana", "x".repeat(2000)) == ["BYE line_too_long"]
  })
}
