import system { FakeDisk }
import unix { FileControl, FileInfo }
import ./admission { admit_with }
import ./budget { Limits }
import ./fixtures { patterns_of }
import ./models/failures { expected_failure }
import ./patterns { Patterns }
import ./random_uploads { Folder, Kind, Name, Small, build }

with Fs, Disk, FileInfo, FileControl = FakeDisk.new()

// "a-b" sorts between "a" and "a/b", and "a0" just after all that's in "a".
table Step | text: Str {
  a        | "a"
  b        | "b"
  c        | "c"
  dashed   | "a-b"
  zero     | "a0"
}

type Steps = List<Step> where 1 <= it.size <= 4

test "each required document fails for the model's reason" (
  items: List<(Folder, Name, Kind)>,
  wanted: List<Steps>,
  entries: Small,
  skipped: Name?,
) {
  build(items)
  documents = wanted.map(steps => Document(steps.map(step => copy step.text).join("/")))
  patterns = Patterns {
    skip: patterns_of(if skipped is some(name) { ["*/{name.name}"] } else { [] }),
  }

  report = admit_with(Limits { depth: 3, entries, bytes: 9 }, documents, patterns)
  :inspected(findings) = report else {
    failures = failures_of(Paths(documents, none), [])
    expect documents.all(path => failures.get(path) == expected_failure(path, []))
    return
  }

  expect findings.failures == documents.map(path => expected_failure(path, findings.entries))
}
