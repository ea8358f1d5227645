# Reviews

## 2027-01-07, after `--unwrap`

I found one bug, which is one of speed and needs `--max-depth` to be raised. I saw no panic, nothing
from outside in a tree, and no answer that SPEC.md, README.md or NOTES.md rules out.

### What I tried
- 6,000 random uploads that mixed `--unwrap`, patterns, `--require` and tight limits with links, hard
  links, pipes and clashing names. Each tree was checked against its report, the bytes sent and the
  limits.
- Every one-byte name, the longest names that aren't UTF-8, extreme file times, huge sparse files, a
  device, and files, folders and wrappers that can't be read.
- About 2,800 runs while entries and the wrapper were swapped for links to outside, pipes, sockets and
  devices, at short paths and at ones of over 4,096 bytes. A swap of the wrapper during the copy.
- Twelve runs at once for three names, a kill and a rerun, 120 signals at random moments, a file that
  can't be written in full, and an output that's closed, full or slow.
- Odd spellings of UPLOAD, STORE, `--require` and sizes, one folder inside the other, and links to each.
- 100,000 entries, 9,000 `--require` paths, 1,000 patterns and the longest link targets, in 5 s at most
  for each. README.md's slowest upload took 18 s and 630 MB.

I didn't try mounts, leases, power cuts or a network disk.

### Bug: with a raised `--max-depth`, a small upload of long paths takes minutes
The input is 3,000 empty folders, each inside the last:

    mkdir upload store
    python3 -c "
    import os
    os.chdir('upload')
    for _ in range(3000): os.mkdir('d'); os.chdir('d')"
    admit upload store job --max-depth 5000

It should take a few seconds. It's well inside the limits, which are there to bound what a supplier
can cost, and tar reads it in under a second. The program admitted it correctly, but took 150 s. A
chain of 2,000 took 1 s, one of 2,100 took 7 s, and one of 2,500 took 61 s.

A lower limit shows it too. With `--max-depth 200`, 9,800 empty folders at the end of a chain of 199
that have 255-letter names took 195 s. At the end of a chain of 15 they took 1 s.

### For the owner to decide
Each of these follows the written rules, and I saw each happen. The ones that could hurt most are first.

1. **A file that's still being written can be admitted cut short, with exit code 0.** I sent a.pdf and
   a large file, with `--require a.pdf`, and added a second half to a.pdf while the large file was
   copied. That was before the last look. The report said "survived" and "The upload is admitted.", and
   the tree had only the first half. Should the last look count a write to a file that's been copied?
2. **A file that's written through a memory mapping can be admitted as it never was.** I changed a
   large file's first byte and then its last during the copy. The copy had the old first byte and the
   new last one, and the exit code was 0.
3. **A refused wrapper publishes an empty tree.** With `--unwrap` and nothing required, PO-17/ with
   10,001 files gives exit code 1, "admitted without its refused entries", and an empty tree that takes
   NAME. The same files without the wrapper give exit code 3, and leave NAME free for another try.
4. **`--unwrap` drops a lone folder that a pattern names.** This is the open question in NOTES.md. For
   drawings/a.pdf alone, `--allow 'drawings/*.pdf'` admits an empty tree. `--require-any 'drawings/*.pdf'`
   refuses the upload, with `accepted "drawings/a.pdf"` just above "no match with content survived", so
   the supplier can't tell what to mend.
5. **Other links can take the entry that a required link needs.** Send v2.pdf, docs/spec.pdf as a link
   to it, lib/ with five files, and `a` as a link to lib. With `--require docs/spec.pdf`, that's admitted
   at `--max-entries 15` and refused whole at 16. README.md warns only of oversized folders and of the
   upload's own entries, which are ten here.
6. **The order of `--require-any` options can decide an upload.** Send a.pdf of 900 bytes, b.pdf of 10 and
   c.stp of 200, with `--max-bytes 1000`. Asking for `*.pdf` and then `*.stp` refuses it whole, and the
   other order admits it.
7. **One oversized folder shuts out those after it.** cache/ with 10,000 files gets drawings/ refused
   too, so `--require-any '*.pdf'` fails though drawings/a.pdf was sent.
8. **A Mac's accents fail `--require`.** Träger.pdf with a combining accent gets `accepted "Träger.pdf"`
   and then `required "Träger.pdf": FAILED, it's missing`. README.md gives this limit only for patterns.
9. **A hard link brings in the bytes of a skipped or disallowed file,** though README.md says that a link
   can't. With `--allow '*.pdf'`, a.pdf is admitted as a hard link to a.exe. A supplier gains no more
   than by renaming the file.

### What's called proved
In scratch copies, each of these slips left all 98 claims proved, though README.md called it proved that
each entry is written at its path as sent and that no clean name changes:
- Lowering the case of the path that `Draft.add_file` creates. The claims stop at the call to it.
- Lowering the case of names below the top in `Planner.open_folder`, both as sent and as repaired. No
  claim ties the path that the plan calls "sent" to the entry that inspection found.

The claim that "admitted" means published also leaves out a run that ends with no report. And README.md
didn't say that a write to a copied file goes unnoticed. The next commit corrects it on all of these.
