// Standard output or standard error, written without waiting for its reader. An ordinary print
// stops the whole program while a pipe is full or a terminal is paused, even past the deadline.
import exec
import net
import tasks
import unix { Stderr }

// Once this much is waiting for the reader, more is dropped.
const max_unsent_bytes = 1 << 20

pub type Stream = output | error

pub type Outlet {
  stream: Stream,
  connection: net.ConnId?,
  unsent: List<u8> = [],
  dropped_bytes: Int = 0,
}

pub fn Outlet.open(stream: Stream) -> Outlet {
  opened = Exec.standard_stream(if stream is :output { :output } else { :error })
  Outlet { stream, connection: if opened is :ok(connection) { connection } else { none } }
}

pub fn Outlet.line(edit self, line: LogLine) { @write("{line}\n") }

pub fn Outlet.write(edit self, bytes: [u8]) {
  // Where the stream can't be opened again, as on a simulated machine, there's only one way to
  // print.
  if @connection is none { return write_blocking(@stream, bytes) }

  if @unsent.size < max_unsent_bytes { @unsent.extend(bytes) } else { @dropped_bytes += bytes.size }
  @flush()
}

fn write_blocking(stream: Stream, bytes: [u8]) {
  match stream {
    :output => Stdout.write(bytes)
    :error => _ = Stderr.write(bytes)
  }
}

// Sends as much as the reader has room for.
pub fn Outlet.flush(edit self) {
  if @unsent.is_empty() { return }
  connection = @connection else return
  :sent(count) = Net.write_some(connection, @unsent) else return @unsent.clear()  // It's closed.
  @unsent.remove_range(0, count)
  if @dropped_bytes > 0 and @unsent.size < max_unsent_bytes {
    @unsent.extend("\n[{@dropped_bytes} bytes were dropped, since they weren't read in time]\n")
    @dropped_bytes = 0
  }
}

// Gives a slow reader this long to take the rest.
pub fn Outlet.drain(edit self, patience: Duration) {
  tasks.limit_waits(patience, () => {
    while @connection is some(connection) and not @unsent.is_empty() {
      if Net.wait_for_any([], [connection]) is not :ready(_) { break }
      @flush()
    }
  })
}
