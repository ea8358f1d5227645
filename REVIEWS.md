# Reviews

## 2027-01-07, after `--unwrap`

I found one bug, which is one of speed and needs `--max-depth` to be raised. I saw no panic, nothing
from outside in a tree, and no answer that SPEC.md, README.md or NOTES.md rules out.

### What I tried
- 6,000 random uploads that mixed `--unwrap`, patterns, `--require` and tight limits with links, hard
  links, pipes and clashing names. Each tree was checked against its report, the bytes sent and the
  limits.
- Every one-byte name, the longest names that aren't UTF-8, extreme file times, huge sparse files, a
  device, and files, folders and wrappers that can't be read.
- About 2,800 runs while entries and the wrapper were swapped for links to outside, pipes, sockets and
  devices, at short paths and at ones of over 4,096 bytes. A swap of the wrapper during the copy.
- Twelve runs at once for three names, a kill and a rerun, 120 signals at random moments, a file that
  can't be written in full, and an output that's closed, full or slow.
- Odd spellings of UPLOAD, STORE, `--require` and sizes, one folder inside the other, and links to each.
- 100,000 entries, 9,000 `--require` paths, 1,000 patterns and the longest link targets, in 5 s at most
  for each. README.md's slowest upload took 18 s and 630 MB.

I didn't try mounts, leases, power cuts or a network disk.

### Bug: with a raised `--max-depth`, a small upload of long paths takes minutes
The input is 3,000 empty folders, each inside the last:

    mkdir upload store
    python3 -c "
    import os
    os.chdir('upload')
    for _ in range(3000): os.mkdir('d'); os.chdir('d')"
    admit upload store job --max-depth 5000

It should take a few seconds. It's well inside the limits, which are there to bound what a supplier
can cost, and tar reads it in under a second. The program admitted it correctly, but took 150 s. A
chain of 2,000 took 1 s, one of 2,100 took 7 s, and one of 2,500 took 61 s.

A lower limit shows it too. With `--max-depth 200`, 9,800 empty folders at the end of a chain of 199
that have 255-letter names took 195 s. At the end of a chain of 15 they took 1 s.

### For the owner to decide
Each of these follows the written rules, and I saw each happen. The ones that could hurt most are first.

1. **A file that's still being written can be admitted cut short, with exit code 0.** I sent a.pdf and
   a large file, with `--require a.pdf`, and added a second half to a.pdf while the large file was
   copied. That was before the last look. The report said "survived" and "The upload is admitted.", and
   the tree had only the first half. Should the last look count a write to a file that's been copied?
2. **A file that's written through a memory mapping can be admitted as it never was.** I changed a
   large file's first byte and then its last during the copy. The copy had the old first byte and the
   new last one, and the exit code was 0.
3. **A refused wrapper publishes an empty tree.** With `--unwrap` and nothing required, PO-17/ with
   10,001 files gives exit code 1, "admitted without its refused entries", and an empty tree that takes
   NAME. The same files without the wrapper give exit code 3, and leave NAME free for another try.
4. **`--unwrap` drops a lone folder that a pattern names.** This is the open question in NOTES.md. For
   drawings/a.pdf alone, `--allow 'drawings/*.pdf'` admits an empty tree. `--require-any 'drawings/*.pdf'`
   refuses the upload, with `accepted "drawings/a.pdf"` just above "no match with content survived", so
   the supplier can't tell what to mend.
5. **Other links can take the entry that a required link needs.** Send v2.pdf, docs/spec.pdf as a link
   to it, lib/ with five files, and `a` as a link to lib. With `--require docs/spec.pdf`, that's admitted
   at `--max-entries 15` and refused whole at 16. README.md warns only of oversized folders and of the
   upload's own entries, which are ten here.
6. **The order of `--require-any` options can decide an upload.** Send a.pdf of 900 bytes, b.pdf of 10 and
   c.stp of 200, with `--max-bytes 1000`. Asking for `*.pdf` and then `*.stp` refuses it whole, and the
   other order admits it.
7. **One oversized folder shuts out those after it.** cache/ with 10,000 files gets drawings/ refused
   too, so `--require-any '*.pdf'` fails though drawings/a.pdf was sent.
8. **A Mac's accents fail `--require`.** Träger.pdf with a combining accent gets `accepted "Träger.pdf"`
   and then `required "Träger.pdf": FAILED, it's missing`. README.md gives this limit only for patterns.
9. **A hard link brings in the bytes of a skipped or disallowed file,** though README.md says that a link
   can't. With `--allow '*.pdf'`, a.pdf is admitted as a hard link to a.exe. A supplier gains no more
   than by renaming the file.

### What's called proved
In scratch copies, each of these slips left all 98 claims proved, though README.md called it proved that
each entry is written at its path as sent and that no clean name changes:
- Lowering the case of the path that `Draft.add_file` creates. The claims stop at the call to it.
- Lowering the case of names below the top in `Planner.open_folder`, both as sent and as repaired. No
  claim ties the path that the plan calls "sent" to the entry that inspection found.

The claim that "admitted" means published also leaves out a run that ends with no report. And README.md
didn't say that a write to a copied file goes unnoticed. The next commit corrects it on all of these.

## 2027-01-07, a second look at the same program

I found one more bug of speed, which needs a raised `--max-entries` and thousands of `--require` paths.
I saw no panic, no wrong report and nothing from outside the folder that UPLOAD led to. The bug and
the questions above still stand, since no code has changed.

### What I tried
- About 4,400 runs under strace, each with an error or a kill forced on one system call, and about 200
  with SIGTERM sent while one call was held up. No partial tree was published, and a failed sync gave
  exit code 2. Three left a folder setgid, but only when told that a folder in the draft wasn't there.
- Leases: released, held to the end of the minute, and with the file written, moved or swapped for a
  pipe or a link meanwhile. Locks on the upload. The mounts and devices that /dev already has.
- Every Unicode character in names and link targets, and 2,400 short names made of dots, backslashes
  and the like. Hostile names for UPLOAD, and in error messages.
- Six real trees of up to 23,000 files, each compared with its source and then admitted again.
- A file of over 4 GiB, partly cached files on an exact budget, the largest limits, few file
  descriptors, a default ACL, and link bombs. The worst at the default limits was 99 links to one deep
  folder with the longest names. It took 15 s and 806 MB, and its report was 640 MB.
- 2,100 runs while a hard link to an outside file moved between skipped and other names. It never got in.

I didn't try new mounts, another user's account, real power cuts or a network disk.

### Bug: requiring a large delivery's list of files takes minutes
The input is 90,000 one-byte files, of which every third is required:

    mkdir upload store
    python3 -c "
    import os
    for i in range(90000):
        folder = 'upload/drawings/assembly-%02d' % (i % 100)
        os.makedirs(folder, exist_ok=True)
        open('%s/bracket-%06d.pdf' % (folder, i), 'w').write('x')"
    (cd upload; find drawings -type f | sort | awk 'NR % 3 == 0 { print "--require=" $0 }') > list
    admit upload store job --max-entries 100000 $(cat list)

It should take a few seconds, since the same upload takes 3 s with nothing required, and the list only
has to be checked against it. The program admitted it, but the release build took 186 s, with other
runs beside it. With 10,000 of those paths it took 58 s. At the default limit, 9,000 files that were all
required took 5 s.

A signal goes unheard for much of that time, though README.md says that one stops a run at any stage
and leaves no draft. I sent SIGTERM 2 s after the last file was copied. The run went on for 30 s, ended
with "the grace period after a signal ran out", and left its draft in the store.

### For the owner to decide
I saw each of these happen. The ones that could hurt most are first.

1. **A link earlier in UPLOAD's path is followed.** With upload/PO-17 as a link to another supplier's
   folder, `admit upload/PO-17 …` is refused, but `admit upload/PO-17/drawings …` admits the other
   supplier's files with exit code 0. That matters if the portal ever points inside a delivery.
   README.md doesn't warn that suppliers must control no earlier part of the path.
2. **A signal can leave a published tree with no report.** SIGTERM just before the rename, or while the
   report waited for its reader, left the whole tree and none or part of the report. The run ended by
   the signal, just as one that published nothing does, and not with exit code 4. Only standard error
   says that it was admitted, and a retry fails because NAME is taken.
3. **An UPLOAD inside STORE/.admitting-… is deleted.** I gave a killed run's draft as UPLOAD, to rescue
   its 2,019 files. The run removed them as leftovers, refused them all and published an empty tree
   with exit code 1. A folder of my own, store/.admitting-mine, went the same way.
4. **A clashing name's number splits a double extension.** Mä.tar.gz and Mö.tar.gz, sent in Latin-1, become
   M_.tar.gz and M_.tar~1.gz. With `--allow '*.tar.gz'` the second "isn't an allowed kind of file",
   which doesn't tell the supplier what to mend.
5. **Exit code 0 doesn't always mean that something arrived.** An empty upload, one of only skipped
   files, and one whose required spec.pdf has no bytes are all admitted. And a NAME of `-h` prints the
   help and exits with 0, so a portal that passes on a supplier's name needs `--` before it.
6. **One blank character is kept, and one everyday space isn't.** spec.pdf followed by U+2800, the
   blank Braille pattern, is accepted beside spec.pdf. The Japanese space U+3000 becomes `_`, and
   `--require` refuses a path that has it.
