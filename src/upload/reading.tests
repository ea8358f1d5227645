import system { FakeDisk }
import unix { FileControl }
import ../fixtures { add_file, add_folder, add_link, add_pipe }

with Fs, Disk, FileInfo, FileControl = FakeDisk.new()

test "a file is read whole, and charged to the byte" {
  size = each(0, 1, chunk_size - 1, chunk_size, chunk_size + 1, 2 * chunk_size)
  contents = List.filled_by(size, i => u8.wrap(i % 251))
  add_file("a", contents)

  var bytes_read = Allowance(size + each(0, 1, 9))
  expect read_all("a", stamp_of("a"), edit bytes_read) == contents
  expect bytes_read.used == size
}

test "a file that doesn't fit isn't read at all" {
  add_file("a", "12345")
  var bytes_read = Allowance(4)
  expect read_all("a", stamp_of("a"), edit bytes_read) fails Refusal.too_many_bytes
  expect bytes_read.used == 0
}

type Swap = for_file | for_link | for_pipe | for_folder | for_nothing | parent_for_link | rewritten

test "a file that's swapped after inspection is refused unread" {
  add_file("d/a", "mine")
  io.make_folders("outside")
  io.save("outside/a", "ours")
  inspected_as = stamp_of("d/a")

  swap = each(Swap.all)
  if swap is not :rewritten { io.remove("up/d/a") }
  match swap {
    :for_file => add_file("d/a", "next")
    :for_link => add_link("d/a", "../../outside/a")
    :for_pipe => add_pipe("d/a")
    :for_folder => add_folder("d/a")
    :for_nothing => {}
    :parent_for_link => {
      io.remove("up/d")
      add_link("d", "../outside")
    }
    :rewritten => {
      io.open_to_write("up/d/a").write_at(0, "next")
      file_details.set_times("up/d/a", inspected_as.modified, inspected_as.modified)
    }
  }

  var bytes_read = Allowance(99)
  expect read_all("d/a", inspected_as, edit bytes_read) fails Refusal.swapped
  expect bytes_read.used == 0
}

test "a file that keeps growing is refused, and costs one byte more than it first held" {
  add_file("a", "1234")
  var bytes_read = Allowance(99)
  grow = io.open_to_write("up/a")
  expect read_with("a", stamp_of("a"), edit bytes_read, _ => grow.add("more")) fails Refusal.swapped
  expect bytes_read.used == 5
}

test "a file that's overwritten as it's read is refused" {
  add_file("a", "1234")
  var bytes_read = Allowance(99)
  writer = io.open_to_write("up/a")
  expect read_with("a", stamp_of("a"), edit bytes_read, _ => {
    writer.write_at(0, "x")
  }) fails Refusal.swapped
}

test "a file that ends before its stated size is refused" {
  add_file("a", "1234")
  var bytes_read = Allowance(99)
  Disk.read_at_yielding.answer_next(:ok(0))
  expect read_all("a", stamp_of("a"), edit bytes_read) fails Refusal.swapped
}
