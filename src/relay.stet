// Passes a check's output on to a terminal, so that the check only ever sees a pipe.
part of programs

// The check only has to wait for a slow or paused terminal once it's this far ahead, about 16 MB.
const max_chunks = 16_384
const chunk_bytes = 1024

pub data Streams { output: exec.Stdio, error: exec.Stdio }

// Lends `work` the streams to give a check, and returns once all that it wrote has been shown.
pub fn relay_output<R: Copy + Owned, E>(work: fn(Streams) -> R fails E) -> R {
  relay_stream(Terminal.is_terminal(:output), :output, output => {
    relay_stream(Terminal.is_terminal(:error), :error, error => work(Streams { output, error }))
  })
}

fn relay_stream<R: Copy + Owned, E>(
  is_terminal: Bool,
  stream: exec.Stream,
  work: fn(exec.Stdio) -> R fails E,
) -> R {
  if not is_terminal { return work(:inherit) }
  terminal = Exec.standard_stream(stream)
  :ok(reader, writer) = Exec.pipe() else fail error.other("can't make a pipe for the check")
  from = reader.id()
  to = writer.id()
  queue.Queue<List<u8>>.new(max_chunks).with_handle(chunks => {
    (result, _, _) = tasks.all(
      () => {
        result = work(:conn(to))
        Net.close(to)
        result
      },
      () => {
        while next_chunk(from, to) is some(chunk) and queue.put(chunks, chunk) {}
        queue.close(chunks)
      },
      () => while queue.pop(chunks) is :ok(chunk) { show(chunk, stream, terminal) },
    )

    result
  })
}

// Another user's terminal, as after su, may not open as a Conn. A write to it then blocks.
fn show(chunk: [u8], stream: exec.Stream, terminal: Exec.standard_stream) {
  match terminal {
    :ok(conn) => _ = Net.write(conn, chunk)
    _ if stream is :error => _ = Stderr.write(chunk)
    else => io.write_stdout(chunk) catch _ {}
  }
}

// A process that couldn't be killed may keep the pipe open, so once `writer` has been closed, a
// silence is the end too.
fn next_chunk(reader: net.ConnId, writer: net.ConnId) -> List<u8>? {
  var chunk = List<u8>()
  loop {
    was_open = Net.is_open(writer)
    match tasks.limit_waits(200ms, () => Net.read(reader, edit chunk, chunk_bytes)) {
      :ok(_) => return chunk
      :timed_out if was_open => {}
      else => return none
    }
  }
}
