# admit

Copies a supplier's upload into a fresh folder that holds only plain files and folders, and prints a
report for the supplier. Safe links become copies, risky modes are dropped and unprintable names are
cleaned up. Special files, links and mounts that lead outside, entries that are swapped during the
run and entries over a limit are refused. It runs on Linux.

Build it with `stet release -o out/admit`.

    admit UPLOAD STORE NAME [--require PATH]... [--require-any PATTERN]... [--unwrap]
      [--skip PATTERN]... [--allow PATTERN]... [--max-depth N] [--max-entries N] [--max-bytes SIZE]

The new tree is STORE/NAME. STORE has to exist, and only trusted users should be able to write there.
Runs can work side by side. Anyone who can read STORE can lock it, and a run then waits for a minute
at most before it gives up with exit code 2.

A run builds its tree in a draft, STORE/.admitting-…, and removes those that killed runs left. So an
UPLOAD that's in a draft of the same STORE gives exit code 2. To rescue a draft's files, admit it into
another store, or move it out first.

Suppliers must control no earlier part of UPLOAD's path. UPLOAD itself can't be a link, but a link on
the way to it is followed. So `admit upload/PO-17/drawings …` admits whatever a link named PO-17 leads
to, even another supplier's files.

Keep Linux's `fs.protected_hardlinks` set to 1 on the machine that receives uploads. The program
doesn't check who owns a file. Without that setting, a supplier could hard-link someone else's file
into the upload, and it would be admitted once its own name had been removed or replaced. With it,
suppliers can link only files that they own, or can already read and write.

| Option | Default | Meaning |
|-|-|-|
| `--require PATH` | | Refuse the whole upload unless this file survives. It can be repeated. |
| `--require-any PATTERN` | | Refuse the whole upload unless a nonempty file survives that matches, both as sent and as repaired. It can be repeated, and each has to be met. |
| `--skip PATTERN` | | Leave out, unread and without blame, each entry whose path as sent matches, and all that's in it. It can be repeated. |
| `--allow PATTERN` | any file | Refuse each file whose path, as sent or as repaired, matches none of these. Folders aren't judged. It can be repeated. |
| `--unwrap` | off | If all that isn't skipped is in one folder, put what's in that folder at the top of the tree. |
| `--max-depth N` | 32 | The most names in a path. A file at the top has one. |
| `--max-entries N` | 10000 | The most entries. Each link that's followed, and each entry that it adds, counts too. |
| `--max-bytes SIZE` | 1G | The most bytes to read from files, again for each copy. K, M and G are powers of 1,024. |

| Exit code | Meaning |
|-|-|
| 0 | Everything is admitted but what's skipped, perhaps with repairs. |
| 1 | Admitted, but some entries were refused, or the upload changed during the run and may be incomplete. |
| 2 | It couldn't run, as with a wrong argument, a name that's taken, a full disk or a STORE that stays locked. There's no report. |
| 3 | Refused whole. Nothing was admitted. |
| 4 | The report couldn't be written. Standard error says whether the upload was admitted. |

A signal that comes as the tree is published, or later, can leave the whole tree with no report, or
only part of one. The run ends by that signal, just as one that published nothing does, so look for
STORE/NAME before you try again.

Exit code 0 doesn't mean that anything arrived. An empty upload is admitted, and so is one that's all
skipped, or whose `--require` file has no bytes. A NAME of `-h` prints the help and exits with 0, so
put `--` before the operands if a supplier chose one.

When entries run short, the folders named in `--require` paths get theirs first, such as a/ and a/b/
for a/b/c.pdf. Only those go first. A folder that a required link leads into doesn't, so an oversized
folder elsewhere can still fail such a document. So can an upload whose own entries leave none for
following the link, or whose other links take them first. An oversized folder uses up the limit, so the
folders after it are refused too, unless they're empty.

`--require` compares exact characters, so accents that are spelled differently don't match. Unusual
spaces, such as the Japanese U+3000, count as unprintable: they become `_`, and `--require` refuses a
path that has one. The blank Braille pattern U+2800 is kept, so two names can look alike.

## Example

    mkdir -p upload/docs store
    echo drawing > upload/docs/spec.pdf
    ln -s docs/spec.pdf upload/latest.pdf
    ln -s /etc/passwd upload/notes.txt
    mkfifo upload/pipe
    chmod 755 upload/docs; chmod 644 upload/docs/spec.pdf
    out/admit upload store order-17 --require docs/spec.pdf

prints this, and exits with 1:

    accepted "docs/"
    accepted "docs/spec.pdf"
    repaired "latest.pdf": a plain copy of "docs/spec.pdf"
    refused  "notes.txt": the link leads out of the upload
    refused  "pipe": it's a named pipe

    required "docs/spec.pdf": survived

    2 accepted, 1 repaired, 2 refused.
    Used 7 of 10,000 entries, and read 16 of 1,073,741,824 bytes.
    The upload is admitted without its refused entries.

## Patterns

A pattern is one or more names joined by `/`, and matches a path's last names. So `drawings/*.pdf`
matches PO-17/Drawings/a.PDF, but not drawings/old/a.pdf. `*` stands for any run of characters within
a name, even none or a leading dot. ASCII letters match in either case, and other characters match
only themselves. A pattern has to be printable, and none of its names can be empty, `.` or `..`.

    mkdir -p delivery/PO-17/Drawings delivery/__MACOSX/PO-17 store
    echo bracket > delivery/PO-17/Drawings/Bracket.PDF
    echo junk > delivery/PO-17/Drawings/Thumbs.db
    echo step > delivery/PO-17/part.stp
    echo program > delivery/PO-17/setup.exe
    echo junk > delivery/__MACOSX/PO-17/._part.stp
    chmod -R go-w delivery
    out/admit delivery store order-18 --skip __MACOSX --skip thumbs.db \
      --allow '*.pdf' --allow '*.stp' --require-any 'drawings/*.pdf'

prints this, and exits with 1 because of setup.exe:

    accepted "PO-17/"
    accepted "PO-17/Drawings/"
    accepted "PO-17/Drawings/Bracket.PDF"
    skipped  "PO-17/Drawings/Thumbs.db"
    accepted "PO-17/part.stp"
    refused  "PO-17/setup.exe": it isn't an allowed kind of file
    skipped  "__MACOSX"

    required any "drawings/*.pdf": 1 survived

    4 accepted, 0 repaired, 1 refused, 2 skipped.
    Used 7 of 10,000 entries, and read 13 of 1,073,741,824 bytes.
    The upload is admitted without its refused entries.

A symbolic link can't bring in a file that's skipped or isn't allowed. When bytes run short,
`--require` documents get them first, and then one match of each `--require-any` that isn't met yet. So
the order of those options can decide whether an upload is admitted.

Patterns have these limits:
- Names are judged, never contents. A program that's sent as drawing.pdf is allowed by `*.pdf`, and
  meets it.
- A hard link is judged by its own name. So a.pdf is allowed by `*.pdf` even if it's a hard link to
  a.exe, or to a file that's skipped.
- A clashing name's number goes before its last extension. M_.tar~1.gz isn't allowed by `*.tar.gz`.
- Accents that are spelled differently don't match. An é that's one character isn't an e with a
  combining accent, as a Mac may send it.
- No folder gets its entries first for a pattern, so an oversized folder that isn't skipped can still
  fail a `--require-any`.
- Each pattern is tried on each entry. Thousands of them on a large upload can take minutes, and a
  signal may then go unheard and leave a draft. Give a list of exact files to `--require` instead.

## A wrapping folder

Some suppliers send docs/spec.pdf, and others PO-17/docs/spec.pdf. With `--unwrap`, both give the same
tree. If the top of UPLOAD has just one entry that isn't skipped, and it's a folder and not a link,
that's the wrapper. What's in it goes at the top of the tree, and `--require` paths start inside it.

    mkdir -p order/PO-17/docs order/__MACOSX store
    echo spec > order/PO-17/docs/spec.pdf
    echo step > order/PO-17/part.stp
    chmod -R go-w order
    out/admit order store order-19 --unwrap --skip __MACOSX --require docs/spec.pdf

makes store/order-19/docs/spec.pdf and store/order-19/part.stp, and prints this:

    repaired "PO-17/": unwrapped
    accepted "PO-17/docs/"
    accepted "PO-17/docs/spec.pdf"
    accepted "PO-17/part.stp"
    skipped  "__MACOSX"

    required "docs/spec.pdf": survived

    3 accepted, 1 repaired, 0 refused, 1 skipped.
    Used 5 of 10,000 entries, and read 10 of 1,073,741,824 bytes.
    The upload is admitted.

Only one level is dropped, and the wrapper still costs one entry and one name of depth. If it's
refused and nothing is required, an empty tree takes NAME, with exit code 1.

A lone folder is kept, as it would be without `--unwrap`, if an option asks for it: a `--require` path
starts with its name and a slash, or its name matches the first of two or more names in a
`--require-any` or `--allow` pattern. So `drawings/*.pdf` keeps Drawings/. A first name made only of `*`
keeps nothing, and nor does `--skip`.

Beyond that, the program can't tell a wrapper from a lone folder that was meant to stay. A file's
repaired path is the one in the tree, so Drawings/a.pdf alone, once it's a.pdf, is refused by
`--allow '*/*.pdf'` and doesn't meet `--require-any '*/*.pdf'`. And a real wrapper stays if its name
happens to match, as PO-17/ does `p*/*.pdf`. `--require` paths then don't start inside it.

## How sure it is

The program inspects the upload, plans the tree in memory, and then copies what the plan says. Before
it publishes the tree, it takes a last look at every folder that it listed in full, and at every file
that has a copy in the tree. If a folder has gained, lost or renamed an entry, or can no longer be
looked at, or a file's size or times have changed since inspection, the report's last line says that
the upload changed, and the exit code is 1. A change after this last look goes unnoticed, so let an
upload finish before you run the program.

**Proved**

These rules are about the plan and the steps that the program takes. They rely on two things that are
only tested: that the plan has each entry's true path as sent, and that writing an entry puts it on the
disk at the planned path.
- A run never asks to read more bytes than are left of `--max-bytes`, and the report counts exactly
  the bytes that it got. A read that fails counts as none.
- Inspection records no more entries than `--max-entries`, and a run that ends with a report has
  written no more, links' copies included. Each link that's expanded costs at least one entry beyond
  those that it adds.
- No path that's written has more names than `--max-depth`, even counting a wrapper's.
- The plan copies only from entries that inspection recorded as regular files.
- A file is read only after the checks for a swap and a mount have passed, and the report keeps it
  only if the check for a swap passes again after the last read. What those checks notice is only tested.
- The program makes only files and folders, and never with a risky mode. A draft's folder is made
  with mode 700. The modes that end up on the disk, as in a setgid store, are only tested.
- A folder is the wrapper if four things hold, and only then: `--unwrap` is given, it's the only entry
  at the top that inspection didn't skip, no `--require` path starts with its name and a slash, and no
  `--require-any` or `--allow` pattern keeps it. Which names a pattern keeps is only tested, and so is
  that a refused folder still counts as a folder.
- Each file and folder is planned at its path as sent, less the wrapper's name, and printable names
  stay as they are. If there's a wrapper, nothing beside it is written. What an unprintable name
  becomes is only tested.
- Nothing is published unless the report keeps a file at each `--require` path, inside any wrapper.
  For each `--require-any`, it also has to keep a file that wasn't empty at inspection, and whose path
  matches both as sent and as repaired.
- No entry is written whose own path as sent matches `--skip`. With `--allow`, a file is written only
  if its path as sent, its repaired path and the path that it's read from are all allowed. What a
  pattern matches is only tested.
- A report admits the upload if its tree was published, and only then. Each entry that it keeps, apart
  from a wrapper, was written before that. Publishing is a sync and then a rename that replaces nothing.
  This doesn't cover a run with no report: if the disk fails just as the tree is published, the exit
  code is 2, and the whole tree may be there.
- An upload is admitted only after a last look, and nothing is copied after that look. The look is
  given the original of every file that the report keeps. A report earns exit code 0 if it admits the
  upload, refuses nothing and the look found no change, and only then. What the look notices is only
  tested.
- A run asks to wait for the store's lock once at most, and for no more than a minute.
- No line of the report has a line break or any other ASCII control character in it, whatever the
  names are. Escaping quotes, Unicode's own separators and invisible characters is only tested.

The proofs take the library and Linux on trust. A program that refused every upload would pass them,
so it's the tests that show that good files get in.

**Checked at run time**
- Every admitted name is printable, NAME included.
- The program can read only UPLOAD and STORE, and can write only in STORE.

**Only tested**
- That each copy has the right bytes, that the printed report and the exit code describe the tree,
  and that a refused file leaves nothing behind. Some of this is on random uploads on a real disk.
- That the folders in required paths get their entries first, and why each other folder is refused,
  against a model.
- What a pattern matches, and who gets the bytes when they run short, against models. Whole reports
  and trees with random patterns, with and without `--unwrap`, are compared with a model's on a real
  disk.
- That a wrapped upload gives the tree that a bare one does, under random limits, once it has one more
  entry and one more name of depth. That a swap of the wrapper lets nothing in from outside, at every
  file operation on a simulated disk.
- That nothing gets in from inside a skipped folder or by a symbolic link to what's skipped, and that no
  swap passes off a skipped or disallowed file as another, at every file operation on a simulated disk.
- Where links lead, against a model and against Linux. Hard links and clashing names.
- That nothing from outside gets in and no pipe stalls the run: thirteen kinds of swap at every file
  operation on a simulated disk, two of them of UPLOAD itself, and a race on a real one. Mounts and
  devices are tested only in simulation. So is a folder that's moved out of a path that's too long for
  one call to Linux, at every fifth file operation.
- That a file with a name outside stays out while its other names are added, moved and removed, in a
  race on a real disk. Coarse file times, and skipped names in that race, are tested only in simulation.
- That with exit code 0 nothing is missing that was in the upload when the last look began, unless
  it's skipped: with entries moved at every moment on a simulated disk with coarse times, and during a
  copy on a real one.
- That a file that's written or given new times during the copying is a change if the tree has a copy
  of it, and only then, on random uploads.
- That the tree appears whole or not at all through kills, power cuts, disk failures and two runs
  at once, and that a draft is private at every moment.
- That a run leaves its UPLOAD as it was, wherever that is in or around the store and however either
  is spelled. A draft that only a mount leads into isn't tested, but one that UPLOAD is moved into is.
- That a signal stops a run at any stage before it publishes, and leaves no draft, unless there are
  thousands of patterns.
- Why a required document failed, against a model. That thousands of `--require` paths add little
  time, whatever becomes of them.
- That leases delay a run for a minute in all, and a signal still stops it. The full minute is tested
  in simulation, and on a real disk by slow/leases.py, which is run by hand.
- That a run gives up on a locked store after that minute and leaves nothing there, and that a signal
  ends the wait. On a real disk that's slow/locked_store.py.

A file that changes is noticed by its size and times. So a write that moves neither, as one through a
memory mapping may, can go unnoticed, and leave a copy with a mix of old and new bytes. The checks for
swaps and hard links, and the last look, need a local disk whose times move on at least every 10 ms. One
that keeps whole seconds, or a network disk, can hide a change.

Within the default limits, 10,000 folders at the greatest depth, with the longest names, none of them
UTF-8, took 6 s and 480 MB in a setgid store. Such names can make a report of over 300 MB.

With a raised `--max-depth`, time and memory grow about as the report does. A chain of 3,000 folders
took 3 s and 370 MB. 9,800 folders below a chain of 199 with 255-letter names took 16 s and 1.2 GB, for
a report of 500 MB. Every path is opened afresh from the top, so that a moved folder is noticed, and
with paths of over about 100 KB the time grows faster than the report. A chain of 500 of those names
took 2 s, and one of 1,000 took 13 s.
