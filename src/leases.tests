import sim
import system { FakeDisk }
import unix { FileControl, FileInfo }
import ./admission { admit_with, findings_of }
import ./budget { Limits }
import ./disks/leased_files { Leases }
import ./fixtures { add_file, stored }

with Fs, Disk, FileInfo, FileControl = FakeDisk.new()

test "leases delay the run for one minute in all, and other files are still read after that" {
  sim.set_max_delay(0ms)  // Only the leases take any time.
  io.make_folders("store")
  for name in ["leased1", "leased2", "leased3", "plain"] { add_file(name, "") }

  most = 1m + 20ms  // Inspection has a short wait of its own.
  (hold, delay, kept) = each((10s, 30s, 3), (25s, most, 2), (45s, most, 1), (1h, most, 0))
  started = Clock.monotonic()
  with Disk = Leases { started, hold } {
    findings = findings_of(admit_with(Limits { depth: 9, entries: 9, bytes: 9 }))
    expect findings.entries.count(entry => entry.fate is :refused(:unreadable)) == 3 - kept
  }

  expect Clock.monotonic() - started == delay
  expect stored() == ["job/"] + List.filled_by(kept, at => "job/leased{at + 1}=") + ["job/plain="]
}
