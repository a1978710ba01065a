// The simulated helper. Its name says how it starts and ends, and a request how it's answered.
import io
import sockets
import tasks

type Crash {}

// Answers a request in capitals, apart from those that name a way to misbehave.
fn serve(line: Str) {
  (number, some(request)) = line.cut(' ') else panic("a request has a number")
  _ = tasks.sleep(if request == "slow" { 700ms } else { 10ms })
  match request {
    "crash" => fail Crash {}
    "crash aloud" => {
      Log.line("crashing")
      fail Crash {}
    }
    "say goodbye" => {
      Log.line("crashing")
      io.write_stdout("goodbye\n")
      _ = tasks.sleep(1ms)
      fail Crash {}
    }
    "hang" => _ = tasks.sleep(24h)
    "twice" => io.write_stdout("{number} TWICE\n{number} TWICE\n")
    "stray" => io.write_stdout("999 STRAY\n")
    "half" => {
      io.write_stdout("{number} HA")
      fail Crash {}
    }
    "aloud" => {
      Log.line("serving {number}")
      io.write_stdout("{number} ALOUD\n")
    }
    else => io.write_stdout("{number} {request.upper_ascii()}\n")
  }
}

pub fn run(name: Str) -> u8 {
  if name == "slow-to-die" { sockets.ignore_signals([:term], () => act(name)) } else { act(name) }
}

fn act(name: Str) -> u8 {
  _ = tasks.sleep(if name == "never-ready" { 24h } else { 2s })
  if name == "fails-to-start" { return 1 }
  if name == "prints-a-banner" { Console.print("Helper 1.0") }
  var served = 0
  {
    if name != "silent" { io.write_stdout("ready\n") }
    io.each_stdin_line(line => {
      served += 1
      if name == "answers-nothing" { fail Crash {} }
      if name == "wears-out" and served == 3 { fail Crash {} }
      serve(line.utf8_lossy())
    })
  } catch _ {
    return 1
  }

  0
}
