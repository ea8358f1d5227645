# Notes

## Open questions
None.

## Rules that must always hold
1. The admitted tree holds only plain files and folders, with printable names and no risky modes.
2. Nothing from outside the upload gets into it, at any depth, whatever is swapped or moved while the
   program runs.
3. No upload gets past the limits on depth, entries or bytes read, whatever is required and whatever
   arrives late, and every expansion of a link counts against them.
4. If a required document fails, nothing is admitted. Nor is anything admitted unless the tree has a
   nonempty match for each `--require-any`.
5. A named pipe never stalls the run.
6. The admitted tree appears whole or not at all, and never replaces anything.
7. The report is true of the admitted tree, and no name can forge a line in it.
8. Exit code 0 means that every entry in the upload when the last look began is in the report and
   the tree, apart from what's skipped. A wrapper is only in the report. It also means that no
   admitted file's size or times changed between inspection and the start of the last look.
9. A folder that isn't named in any required path never takes the entries that those named need. A
   wrapper counts as named, since those paths start inside it.
10. With `--allow`, every file in the tree has an allowed path, and has the bytes of a file that was
    sent under one, whatever is linked, repaired or swapped.
11. Nothing that's skipped reaches the tree.
12. If a wrapper is dropped, each admitted file is at its path below the wrapper, with only the usual
    repairs to its names, and has the bytes that were sent.
13. Without a wrapper, `--unwrap` changes nothing.
14. A run never removes or changes anything in its own UPLOAD.

## Other rules
- An entry that's over a budget is refused by itself, and the rest of the upload is admitted.
- The default budgets are a depth of 32, 10,000 entries and 1 GiB.
- An upload is refused whole if its top folder can't be listed within the limit on entries.
  That report has no totals.
- The folders named in required paths get their entries first, and then the rest. In each group the
  shallowest goes first, and then they go by path, compared name by name.
- A folder whose names don't fit that limit is refused whole, and uses up the limit for inspection.
  A folder below the top that's reached with none of it left is refused because "the limit on entries
  was already used up", unless it's empty. After either refusal the report shows the whole limit as
  used, though links can still spend what the refused folders didn't get.
- A refused folder has one line in the report, and what's in it has none.
- When bytes run short, required documents get them first. Then each `--require-any` in turn, unless
  a file that's been copied already meets it, tries its nonempty matches until one survives. The rest
  follow. Each of these takes the upload's own files, shallowest first, and then links' copies.
- Links get only the entries that the upload's own leave.
- A file that's too large for what's left isn't read. One that's refused midway still costs the
  bytes that were read. A sparse file counts at its full size.
- A link to a folder becomes a plain folder with copies in it, which all count against the budgets.
- A link is refused if it's absolute, or if it leaves the upload at any step, even to come back.
- Inspection looks at each file and folder twice, at least 20 ms apart. A file that has changed by
  the second look is refused, and so is a folder that has been replaced.
- What a link led to at inspection is what's copied.
- An entry that arrives after its folder's listing isn't copied and gets no line. The last line that
  tells of a change replaces the one about refused entries. An upload that's refused whole gets no
  last look, and a disk failure during that look is exit code 2, like any other.
- The last look counts an entry that came and went, a change to a listed folder's own mode, owner or
  times, and a move of UPLOAD itself.
- It also counts a change to a file that has a copy in the tree, even if only a link's. A new mode,
  owner or hard link counts, since each moves one of the file's times, but a read doesn't.
- Both a link's copy and what it leads to have to be within the limit on depth.
- A hard-linked file is admitted, as separate files, only if all its names were found in the upload.
  A name that's skipped or disallowed counts, unless it's inside a skipped folder or has changed by
  the second look. One that's too deep counts only if it's also skipped.
- Owners aren't checked, so a hard link to someone else's file is admitted once that file's other
  names are gone.
- A file isn't refused just for being open for writing. So one that's written through a memory mapping
  during the copy can be accepted with a mix of old and new bytes.
- UPLOAD itself can't be a link, STORE can't be inside it, and NAME has to be printable and can't
  start with a dot.
- Files get mode 644 and folders 755, less the umask, whatever they had. Owners, times, ACLs and
  attributes aren't copied. Only the loss of a risky bit is reported as a repair.
- A setgid STORE gives its group to everything that's admitted, but no admitted folder is setgid. A
  default ACL on STORE takes the umask's place, and can't widen those modes.
- Each unprintable or invisible character in a name, and each byte that isn't UTF-8, becomes `_`. If
  that name is taken, it gets a number, as in `a_~1.pdf`. A name that was sent clean never changes.
- A required document is named by its exact path as sent, and has to end up as a file, which may be
  empty. A file that was only renamed to that path doesn't count.
- The report of an upload that's refused whole still says how each entry would have fared.
- A skipped entry's line has no final slash, and takes the place of any refusal. The entry costs one
  of the limit, and is never read, followed or listed, so a change inside it isn't a change to the
  upload. It keeps its name from repaired ones, as a refused entry does.
- An entry in a linked folder's copy is skipped if its original is, or if its own path through the
  link matches. Only the first refuses a link that leads to or through it.
- A required path that's skipped, or inside something skipped, fails because "it's skipped". One that
  matches `--skip` but wasn't sent is missing.
- A path as sent is the one that inspection finds an entry under, even if it has just been moved
  there. A name that's only repaired into a match for `--skip` isn't skipped.
- A path as sent and as repaired may match different `--allow` patterns, but both have to match the
  same `--require-any`. A link's copy meets `--require-any` by its own path.
- A file that isn't allowed is left unread. The reasons from inspection, and from following a link,
  come before that one. A link to a file whose sent path isn't allowed "leads to or through an entry
  that's refused", but that file's copy in a linked folder "isn't an allowed kind of file".
- With `--unwrap`, the wrapper is the top's only entry that isn't skipped, if inspection found it to
  be a folder and no option keeps it. A refused entry beside it means that there's no wrapper, and one
  that arrives after the top's listing is only a change.
- A `--require` path keeps a folder by its exact name, and a pattern by its name as sent. Either does
  so whatever is in the folder.
- A wrapper's line says "unwrapped" and nothing else, whatever its name and mode. It costs one entry
  and one name of depth. The other lines have their paths as sent, and so does "a plain copy of".
- A wrapper that's refused, for any reason, has its usual line, and each `--require` fails because
  "its folder is refused". If nothing is required, an empty tree is admitted with exit code 1.
- A path as sent has the wrapper's name in it, and a repaired path doesn't. A `--require` path starts
  inside the wrapper, so it never means a skipped entry beside it.
- A link in a wrapper may still lead out of it and back in, as ../PO-17/a.pdf does.
- A file that another local process holds a lease on delays the run until the lease is broken. All
  such delays together take a minute at most, and after that a leased file is refused as unreadable.
- A run waits for the store's lock after inspection, and says nothing while it waits. That minute is
  apart from the one for leases. If it runs out, standard error says "STORE is locked by another
  process". Another process's shared lock delays nothing.
- A draft is a private folder STORE/.admitting-…. One that a kill leaves behind is removed by the
  next run that makes a draft while no other run is using the store.
- Whether UPLOAD is in a draft goes by where links lead, so a link named STORE/.admitting-… isn't one.
  If a mount or a later move hides the draft from UPLOAD's path, the run finds it only when it's about
  to clear up, and exits with 2 then. A leftover that can't be searched in full isn't removed.
- If the disk fails just as the tree is published, the exit code is 2, and the whole tree may be
  there without being durable.
