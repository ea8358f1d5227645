// Reads a file's bytes, for as long as it's the one that was inspected.
part of upload

const chunk_size = 256 * 1024

// All that the reads of files have returned so far, in the function whose claim this is in.
pub spec fn bytes_received() -> Int { io.File.read_at.calls.sum(call => call.result else 0) }

// Passes the file's bytes to `add`, and charges `bytes_read` for each one that's read. Fails with a
// Refusal unless it's the file that was inspected, and stays unchanged to the end. What was added
// has to be thrown away then, though it's still charged.
pub fn Upload.read_file<E>(
  self,
  path: Str,
  expected: Stamp,
  edit bytes_read: Allowance,
  edit lease_wait: LeaseWait,
  add: fn([u8]) fails E,
) {
  claim bytes_read.used == old bytes_read.used + bytes_received()
  claim bytes_read.limit == old bytes_read.limit

  // Nothing is read until the open file has been checked, and it's checked again after the last
  // read.
  claim before read_chunk(_, _, _, _) {
    confirm_unchanged(expected: expected) returned _ and Upload.confirm_not_mounted returned _
  }

  claim if succeeds {
    after read_chunk(_, _, _, _) returned _ { confirm_unchanged(expected: expected) returned _ }
  }

  if expected.size > bytes_read.left() { fail Refusal.too_many_bytes }

  file = blaming_entry(() => lease_wait.open(@top, path))
  confirm_unchanged(file, expected)
  @confirm_not_mounted(file.handle, path, expected.identity)

  // Asking for one byte more shows up a file that holds more than it says.
  var buffer = List.filled(min(expected.size + 1, chunk_size), u8(0)), at = 0
  loop {
    invariant bytes_read.used == old bytes_read.used + bytes_received()

    wanted = min(buffer.size, expected.size + 1 - at)
    size = blaming_entry(() => read_chunk(file, at, edit buffer[..wanted], edit bytes_read))
    at += size
    if size == 0 or at > expected.size { break }
    add(buffer[..size])
  }

  if at != expected.size { fail Refusal.swapped }
  confirm_unchanged(file, expected)
}

// Reads as much as both `buffer` and the allowance have room for, and returns how much that was.
fn read_chunk(file: io.File, at: Int, edit buffer: [u8], edit bytes_read: Allowance) -> Size {
  claim never uses files except [io.File.read_at]
  claim io.File.read_at.calls.size <= 1
  claim before io.File.read_at(_, _, into) {
    old bytes_read.used + into.size <= old bytes_read.limit
  }

  claim every io.File.read_at(_, _, _) returned count {
    bytes_read.used == old bytes_read.used + count
  }

  claim bytes_read.used == old bytes_read.used + bytes_received()
  claim bytes_read.limit == old bytes_read.limit

  wanted = min(buffer.size, bytes_read.left())
  size = file.read_at(at, edit buffer[..wanted])
  bytes_read.spend(size)
  size
}

fn confirm_unchanged(file: io.File, expected: Stamp) {
  if Stamp.of(file_details.metadata_of(file)) != expected { fail Refusal.swapped }
}
