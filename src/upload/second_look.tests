import sim
import system { FakeDisk }
import unix { FileControl }
import ../admission { admit_with }
import ../disks/moving_hard_links { Move, Spot, Supplier }
import ../budget { Limits }
import ../fixtures { add_file, add_folder, add_link, patterns_of, stored }
import ../random_uploads { build }

with Fs, Disk, FileInfo, FileControl = FakeDisk.new()

test "a folder that's swapped after it's listed is refused, and nothing in it counts" {
  add_file("d/e/a", "")
  add_folder("empty")
  add_file("steady", "")
  upload = Upload.open("up")
  var found = upload.inspect(request_for(entries: 9)).found

  for name in ["d", "empty"] {
    io.rename("up/{name}", "./{name}")
    if each(false, true) { add_folder(name) } else { add_link(name, "../{name}") }
  }

  upload.take_second_look(edit found)
  expect described(found)
    == ["/", "d swapped", "empty swapped", "steady", "d/e swapped", "d/e/a swapped"]
}

test "a skipped name that's gone by the second look stays skipped, and no longer counts as found" {
  add_file("d/junk", "")
  upload = Upload.open("up")
  patterns = Patterns { skip: patterns_of(["junk"]) }
  var found = upload.inspect(request_for(entries: 9, patterns: patterns)).found
  expect found.nodes[2].content is :skipped(some(_))

  if each(false, true) { io.remove("up/d/junk") } else { io.rename("up/d", "away") }
  upload.take_second_look(edit found)
  expect found.nodes[2].content is :skipped(none)
}

fn expect_secret_stays_out(
  names: [Spot],
  turns: [List<Move>],
  is_coarse: Bool,
  skipped: [Spot] = [],
) {
  sim.set_max_delay(0ms)  // The clock only ticks if the program waits for it.
  build([])
  var supplier = Supplier { is_coarse, last_move: Clock.now() }
  for spot in Spot.all {
    if names.has(spot) { supplier.make(:link(spot), spot) }
  }

  for turn in turns { supplier.turns.push_back(turn) }
  patterns = Patterns { skip: patterns_of(skipped.map(spot => copy spot.name)) }
  with FileInfo = edit supplier {
    _ = admit_with(Limits { depth: 9, entries: 99, bytes: 99 }, [], patterns)
  }

  expect stored() == ["job/", "job/a/", "job/a/b/", "job/b/"]
}

test "a file that has a name outside never gets in, however its other names come and go" (
  names: List<Spot>,
  turns: List<List<Move>>,
  is_coarse: Bool,
) {
  expect_secret_stays_out(names, turns, is_coarse)
}

test "a name that's removed as it's looked at doesn't count towards its file's links" {
  turns = List.filled(each(0..12), List<Move>()) + [[Move.remove(:x)]]
  expect_secret_stays_out([:x, :y], turns, each(false, true))
}

test "a name that's moved ahead of every look isn't counted twice, even on a coarse clock" {
  turn: List<Move> = [:bring(:x), :bring(:y)]
  expect_secret_stays_out([:x], List.filled(each(0..12), turn), each(false, true))
}

test "a skipped name is no way to get in a file that has a name outside" (
  names: List<Spot>,
  turns: List<List<Move>>,
  is_coarse: Bool,
  skipped: Spot,
) {
  expect_secret_stays_out(names, turns, is_coarse, [skipped])
}

test "a skipped name that's removed or moved as it's looked at doesn't count as found" {
  (count, is_coarse, skipped) = (each(0..12), each(false, true), [each(Spot.x, :y)])
  if each(false, true) {
    turns = List.filled(count, List<Move>()) + [[Move.remove(:x)]]
    expect_secret_stays_out([:x, :y], turns, is_coarse, skipped)
  } else {
    turn: List<Move> = [:bring(:x), :bring(:y)]
    expect_secret_stays_out([:x], List.filled(count, turn), is_coarse, skipped)
  }
}
