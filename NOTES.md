# Notes

## Open questions
None.

## Rules that must always hold
1. The admitted tree holds only plain files and folders, with printable names and no risky modes.
2. Nothing from outside the upload gets into it, at any depth, whatever is swapped or moved while the
   program runs.
3. No upload gets past the limits on depth, entries or bytes read, whatever is required and whatever
   arrives late, and every expansion of a link counts against them.
4. If a required document fails, nothing is admitted. Nor is anything admitted unless the tree has a
   nonempty match for each `--require-any`.
5. A named pipe never stalls the run.
6. The admitted tree appears whole or not at all, and never replaces anything.
7. The report is true of the admitted tree, and no name can forge a line in it.
8. Exit code 0 means that every entry in the upload when the last look began is in the report and
   the tree, apart from what's skipped. A wrapper is only in the report. It also means that no
   admitted file's size or times changed between inspection and the start of the last look.
9. A folder that isn't named in any required path never takes the entries that those named need. A
   wrapper counts as named, since those paths start inside it.
10. With `--allow`, every file in the tree has an allowed path, and has the bytes of a file that was
    sent under one, whatever is linked, repaired or swapped.
11. Nothing that's skipped reaches the tree.
12. If a wrapper is dropped, each admitted file is at its path below the wrapper, with only the usual
    repairs to its names, and has the bytes that were sent. Without a wrapper, `--unwrap` changes nothing.
13. A run never removes or changes anything in its own UPLOAD.

## Other rules

### Limits
- An upload is refused whole if its top folder can't be listed within the limit on entries. That report
  has no totals. Any other that's refused whole still says how each entry would have fared.
- Among the required folders, and then among the rest, the shallowest gets its entries first, and then
  they go by path, compared name by name. Links get only the entries that the upload's own leave.
- A folder whose names don't fit is refused whole. One below the top that's reached with no entries left
  is refused because "the limit on entries was already used up". After either, the report shows the whole
  limit as used, though links can still spend what the refused folders didn't get.
- A refused folder has one line in the report, and what's in it has none.
- In each turn for the bytes, the upload's own files go first, shallowest first, and then links' copies.
  A `--require-any` tries its nonempty matches until one survives.
- A file that's too large for what's left isn't read. One that's refused midway still costs the bytes
  that were read. A sparse file counts at its full size.

### Links
- A link is refused if it's absolute, or if it leaves the upload at any step, even to come back.
- What a link led to at inspection is what's copied. A link to a folder becomes a plain folder with
  copies in it. Both a copy and what it leads to have to be within the limit on depth.
- A hard-linked file is admitted, as separate files, only if all its names were found in the upload.
  A name that's skipped or disallowed counts, unless it's inside a skipped folder or has changed by
  the second look. One that's too deep counts only if it's also skipped.

### Changes during a run
- Inspection looks at each file and folder twice, at least 20 ms apart. A file that has changed by the
  second look is refused, and so is a folder that has been replaced. Being open for writing is no reason.
- A path as sent is the one that inspection finds an entry under, even if it has just been moved there.
  An entry that arrives after its folder's listing isn't copied and gets no line.
- The last look also counts an entry that came and went, a move of UPLOAD itself, and a new mode, owner,
  time or hard link on a listed folder or a copied file, even if only a link copied it. A read doesn't
  count. The line that tells of a change replaces the one about refused entries. An upload that's refused
  whole gets no last look, and a disk failure during it is exit code 2.
- Once leases have delayed a run for its minute, a file that's still leased is refused as unreadable.

### Names and modes
- Each unprintable or invisible character in a name, and each byte that isn't UTF-8, becomes `_`. If
  that name is taken, even by a refused or skipped entry, it gets a number, as in `a_~1.pdf`.
- Files get mode 644 and folders 755, less the umask, whatever they had. Owners, times, ACLs and
  attributes aren't copied. Only the loss of a risky bit is reported as a repair.
- A setgid STORE gives its group to everything that's admitted, but no admitted folder is setgid. A
  default ACL on STORE takes the umask's place, and can't widen those modes.

### Options
- A required document is named by its exact path as sent. A file that was only renamed to that path
  doesn't count. A path that's skipped, or inside something skipped, fails because "it's skipped", but one
  that matches `--skip` and wasn't sent is missing.
- A skipped entry costs one entry, and its line has no final slash and takes the place of any refusal.
  It's never followed or listed, so a change inside it isn't a change to the upload. In a linked folder's
  copy, an entry is skipped if its original is, or if its own path through the link matches. Only the
  first refuses a link that leads to or through it.
- A path as sent and as repaired may match different `--allow` patterns. A link's copy meets
  `--require-any` by its own path.
- A file that isn't allowed is left unread. The reasons from inspection, and from following a link,
  come before that one. A link to a file whose sent path isn't allowed "leads to or through an entry
  that's refused", but that file's copy in a linked folder "isn't an allowed kind of file".

### Wrappers
- The top's listing settles which folder is the wrapper, whatever is in it. A refused entry beside it
  means that there's none, and one that arrives later is only a change. A `--require` path keeps the
  folder by its exact name, and a pattern by its name as sent.
- A wrapper's line says "unwrapped" and nothing else, whatever its name and mode. If it's refused, it has
  its usual line, and each `--require` fails because "its folder is refused".
- A path as sent has the wrapper's name in it, in the report too, and a repaired path doesn't. A link may
  lead out of the wrapper and back in, as ../PO-17/a.pdf does, but a `--require` path never means a
  skipped entry beside it.

### The store
- STORE can't be inside UPLOAD, and NAME can't start with a dot.
- A run waits for the store's lock after inspection, and says nothing while it waits. That minute is
  apart from the one for leases. If it runs out, standard error says "STORE is locked by another
  process". Another process's shared lock delays nothing.
- A killed run's draft is removed by the next run that makes a draft while no other is using the store.
  One that can't be searched in full for UPLOAD isn't removed.
- Whether UPLOAD is in a draft goes by where links lead, so a link named STORE/.admitting-… isn't one.
  If a mount or a later move hides the draft from UPLOAD's path, the run finds it only when it's about
  to clear up, and exits with 2 then.
- A tree that's left by a disk failure as it's published may not be durable.
