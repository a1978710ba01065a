// These tests stand in for the helper, and read the pipe themselves. It holds 64 KiB.
import exec { FakeExec, FakeStreams, Scripts }

with Exec, Scripts = FakeExec.new(), Net = FakeStreams.new()

table Amount | bytes: Int {
  one_byte   | 1
  line       | 9
  most       | 40_000
  pipeful    | 65_536
  too_much   | 200_000
}

type Step = add(Amount) | write | read(Amount)

// Returns what's in the pipe, up to that many bytes.
fn Feed.read(self, max_bytes: Int) -> List<u8> {
  var got = List<u8>()
  while Net.read_some(@reader, edit got, max_bytes - got.size) is :ok(count) and count > 0 {}
  got
}

test "a request that's larger than the pipe is read only if the helper took some of it" {
  var feed = Feed.open()
  feed.add_request("a".repeat(each(65_537, 100_000, 200_000)))
  feed.write_some()
  taken = feed.read(each(0, 1))
  feed.write_some()
  expect feed.was_read() == not taken.is_empty()
}

test "the helper gets the bytes in order, and has read just if it got past the warm-up" (
  warm_up: Amount?,
  steps: List<Step>,
  is_killed: Bool,
) {
  var feed = Feed.open(), got = List<u8>()
  warm_up_bytes = warm_up?.bytes else 0
  var added = List.filled(warm_up_bytes, u8(0))
  feed.add_warm_up(added)
  for index, step in steps.first_items(12) {
    match step {
      :add(amount) => {
        request = List.filled(amount.bytes, u8(index + 1))
        feed.add_request(request)
        added.extend(request)
      }
      :write => feed.write_some()
      :read(amount) => got.extend(feed.read(amount.bytes))
    }
  }

  if is_killed {
    // Whatever it does from now on, it gets no more.
    feed.withdraw()
    feed.write_some()
    expect feed.read(1).is_empty()
  }

  expect added.starts_with(got)
  expect feed.was_read() == (got.size > warm_up_bytes)
}
