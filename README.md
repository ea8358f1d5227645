# admit

Suppliers send folders of drawings, and some of those folders hold surprises. This Linux program copies
such an upload into a new folder that has only plain files and folders, and prints a report for the
supplier. It turns safe links into copies, drops risky modes and cleans up unprintable names. It refuses
special files, links and mounts that lead outside, entries that are swapped while it runs, and entries
that go over a limit.

## Admit an upload

These commands build the program, make an upload with two bad entries, and admit it as store/order-17.

    stet release -o out/admit
    mkdir -p upload/docs store
    echo drawing > upload/docs/spec.pdf
    ln -s docs/spec.pdf upload/latest.pdf
    ln -s /etc/passwd upload/notes.txt
    mkfifo upload/pipe
    chmod 755 upload/docs; chmod 644 upload/docs/spec.pdf
    out/admit upload store order-17 --require docs/spec.pdf

The last one prints this report, and exits with 1 because some entries were refused.

    accepted "docs/"
    accepted "docs/spec.pdf"
    repaired "latest.pdf": a plain copy of "docs/spec.pdf"
    refused  "notes.txt": the link leads out of the upload
    refused  "pipe": it's a named pipe

    required "docs/spec.pdf": survived

    2 accepted, 1 repaired, 2 refused.
    Used 7 of 10,000 entries, and read 16 of 1,073,741,824 bytes.
    The upload is admitted without its refused entries.

The command is `admit UPLOAD STORE NAME`, and the new tree is STORE/NAME. STORE has to exist, and only
trusted users should be able to write there. Several runs can use it at once.

## Two warnings

**Suppliers must control no earlier part of UPLOAD's path.** UPLOAD itself can't be a link, but a link on
the way to it is followed. So `admit upload/PO-17/drawings …` admits whatever a link named PO-17 leads
to, even another supplier's files.

**Keep Linux's `fs.protected_hardlinks` set to 1** on the machine that receives uploads. The program
doesn't check who owns a file. Without that setting, a supplier could hard-link someone else's file
into the upload, and it would be admitted once its own name had been removed or replaced. With it,
suppliers can link only files that they own, or can already read and write.

## Options and exit codes

The first four options can be repeated.

| Option | Default | Meaning |
|-|-|-|
| `--require PATH` | | Refuse the whole upload unless this file survives. |
| `--require-any PATTERN` | | Refuse the whole upload unless a nonempty file survives that matches, both as sent and as repaired. Each pattern has to be met. |
| `--skip PATTERN` | | Leave out, unread and without blame, each entry whose path as sent matches, and all that's in it. |
| `--allow PATTERN` | any file | Refuse each file whose path, as sent or as repaired, matches none of these. Folders aren't judged. |
| `--unwrap` | off | If all that isn't skipped is in one folder, put what's in that folder at the top of the tree. |
| `--max-depth N` | 32 | The most names in a path. A file at the top has one. |
| `--max-entries N` | 10000 | The most entries. Each link that's followed, and each entry that it adds, counts too. |
| `--max-bytes SIZE` | 1G | The most bytes to read from files, again for each copy. K, M and G are powers of 1,024. |

| Exit code | Meaning |
|-|-|
| 0 | Everything is admitted but what's skipped, perhaps with repairs. |
| 1 | The upload is admitted, but some entries were refused, or it changed during the run and may be incomplete. |
| 2 | The program couldn't run, as with a wrong argument, a name that's taken, a full disk or a STORE that stays locked. There's no report. |
| 3 | The upload is refused whole, and nothing was admitted. |
| 4 | The report couldn't be written. Standard error says whether the upload was admitted. |

### Patterns

A pattern is one or more names joined by `/`, and matches a path's last names. So `drawings/*.pdf`
matches PO-17/Drawings/a.PDF, but not drawings/old/a.pdf. `*` stands for any run of characters within
a name, even none or a leading dot. ASCII letters match in either case, and other characters match
only themselves. A pattern has to be printable, and none of its names can be empty, `.` or `..`. A
symbolic link can't bring in a file that's skipped or isn't allowed.

### A wrapping folder

Some suppliers send docs/spec.pdf, and others PO-17/docs/spec.pdf. With `--unwrap`, both give the same
tree. If the top of UPLOAD has just one entry that isn't skipped, and it's a folder and not a link,
that's the wrapper. What's in it goes at the top of the tree, and `--require` paths start inside it.
Only one level is dropped, and the wrapper still costs one entry and one name of depth.

    mkdir -p order/PO-17/docs order/__MACOSX store
    echo spec > order/PO-17/docs/spec.pdf
    echo program > order/PO-17/setup.exe
    chmod -R go-w order
    out/admit order store order-18 --unwrap --skip __MACOSX --allow '*.pdf' --require-any 'docs/*.pdf'

That makes store/order-18/docs/spec.pdf, prints this report and exits with 1.

    repaired "PO-17/": unwrapped
    accepted "PO-17/docs/"
    accepted "PO-17/docs/spec.pdf"
    refused  "PO-17/setup.exe": it isn't an allowed kind of file
    skipped  "__MACOSX"

    required any "docs/*.pdf": 1 survived

    2 accepted, 1 repaired, 1 refused, 1 skipped.
    Used 5 of 10,000 entries, and read 5 of 1,073,741,824 bytes.
    The upload is admitted without its refused entries.

A lone folder is kept if an option asks for it: a `--require` path starts with its name and a slash, or
its name matches the first of two or more names in a `--require-any` or `--allow` pattern. So
`drawings/*.pdf` keeps Drawings/. A first name made only of `*` keeps nothing, and nor does `--skip`.

## How a run goes

The program inspects the upload, and copies what it can admit into a draft, which is a private folder
STORE/.admitting-…. Then it takes a last look at every folder that it listed in full, and at every file
that it copied. If a folder has gained, lost or renamed an entry, or can no longer be looked at, or a
file's size or times have changed, the report's last line says that the upload changed. Finally, one
rename publishes the tree as STORE/NAME.

## What is proved

The proofs take Stet's library and Linux on trust. They also rely on two things that are only tested:
that the program records each entry's true path, and that a file or folder lands where the program asks
Linux to put it. A program that refused every upload would pass them, so it's the tests that show that
good files get in.

- **The limits hold.** A run never asks to read more bytes than are left, and the report counts exactly
  the bytes that it got, with none for a read that fails. Inspection records no more entries than the
  limit, and a run that ends with a report has written no more. Each link that's expanded costs at least
  one entry beyond those that it adds. No path that's written is too deep, even counting a wrapper.
- **Only plain files and folders are made,** never with a risky mode, and a draft is made private. The
  modes that end up on the disk are only tested.
- **Only what was inspected as a regular file is copied.** It's checked for a swap and a mount before it's
  read, and is kept only if it passes the check for a swap again afterwards. What those checks notice
  is only tested.
- **Each entry keeps the path that it was sent with,** less any wrapper, and printable names stay as they
  are. What an unprintable name becomes is only tested.
- **Nothing is published without what's required:** a file at each `--require` path, and for each
  `--require-any` a match that wasn't empty at inspection.
- **No entry is written whose own path matches `--skip`.** With `--allow`, a file is written only if it's
  allowed as sent, as repaired and where it's read from. What a pattern matches is only tested.
- **`--unwrap` picks the wrapper just as this page says,** and nothing beside it is written. Which
  names a pattern keeps is only tested, and so is that a refused folder still counts as a folder.
- **A report admits the upload just when its tree was published,** and each file and folder that it keeps
  was written first. The tree is synced before it gets its name, and replaces nothing.
- **An admitted upload gets a last look after all the copying,** which is asked to check every file that
  has a copy in the tree. A report earns exit code 0 just when it admits the upload, refuses nothing and
  the look found no change. What the look notices is only tested.
- **A run asks to wait for the store's lock once at most,** and for no more than a minute.
- **No name can put a line break in the report,** or any other ASCII control character. The escaping of
  quotes, Unicode's own separators and invisible characters is only tested.

Two more rules are checked on every run. Every admitted name is printable, NAME included, and the program
can read only UPLOAD and STORE, and write only in STORE.

## What is only tested

- Each copy has the right bytes, a refused file leaves nothing behind, and the printed report and the
  exit code describe the tree. Some of these tests use random uploads on a real disk.
- Nothing from outside gets in, and no pipe stalls the run. The tests make many kinds of swap at every
  file operation on a simulated disk, or at every fifth for very long paths, and race the program on a
  real disk. Mounts, devices and coarse file times are only simulated.
- A file with a hard link outside stays out, however its other names come and go. A race with
  skipped names is only simulated.
- Nothing gets in from inside a skipped folder, and no symbolic link or swap passes off a skipped or
  disallowed file as another.
- Links lead where Linux would take them, and clashing names stay apart.
- Simple models agree with the program on what a pattern matches, on who gets the entries and the bytes
  when they run short, and on why a required document failed.
- A wrapped upload gives the tree that a bare one does, once it has one more entry and name of depth.
- With exit code 0, nothing but what's skipped is missing from the upload as it was when the last look
  began. A file that's written during the copying is a change just when the tree has a copy of it.
- The tree appears whole or not at all through kills, power cuts, disk failures and two runs at once, and
  a draft is private at every moment.
- A run leaves UPLOAD as it was, wherever that is in or around the store. A draft that only a mount leads
  into isn't tested.
- A signal stops a run at any stage before it publishes, and leaves no draft, unless there are thousands
  of patterns.
- Thousands of `--require` paths add little time.
- Other processes' leases on files delay a run for a minute in all, and so does a locked store. On a real
  disk, the full minute is tested only by the scripts in slow/, which are run by hand.

## Limits

### Uploads that are still changing
- A change after the last look goes unnoticed, so let an upload finish before you run the program.
- A file's change is noticed by its size and times. A write that moves neither, as one through a memory
  mapping may, can leave a copy with a mix of old and new bytes.
- The checks for swaps, hard links and changes need a local disk whose times move on at least every
  10 ms. One that keeps whole seconds, or a network disk, can hide a change.

### Exit codes and the store
- Exit code 0 doesn't mean that anything arrived. An empty upload is admitted, and so is one that's all
  skipped, or whose `--require` file has no bytes.
- A NAME of `-h` prints the help and exits with 0, so put `--` before the operands if a supplier chose one.
- A signal that comes as the tree is published, or later, can leave the whole tree with no report, or
  only part of one. The run ends by that signal, just as one that published nothing does. A disk failure
  as it's published can also leave the whole tree, with exit code 2. So look for STORE/NAME before you
  try again.
- Anyone who can read STORE can lock it. A run then waits for a minute at most, and exits with 2.
- A run removes the drafts that killed runs left, so an UPLOAD that's in a draft of the same STORE gives
  exit code 2. To rescue a draft's files, admit it into another store, or move it out first.

### When entries or bytes run short
- An oversized folder uses up the limit on entries, so the folders after it are refused too, unless
  they're empty.
- The folders named in `--require` paths get their entries first, such as a/ and a/b/ for a/b/c.pdf. No
  folder goes first for a pattern, or because a required link leads into it. So an oversized folder
  elsewhere can still fail such a link or a `--require-any`.
- A required link also fails if the upload's own entries, or its other links, leave none for following it.
- `--require` documents get the bytes first, and then one match of each `--require-any` that isn't met
  yet. So the order of those options can decide whether an upload is admitted.

### Names and patterns
- Names are judged, never contents. A program that's sent as drawing.pdf is allowed by `*.pdf`, and
  meets it.
- A hard link is judged by its own name. So a.pdf is allowed by `*.pdf` even if it's a hard link to
  a.exe, or to a file that's skipped.
- Accents that are spelled differently don't match, in `--require` or in a pattern. An é that's one
  character isn't an e with a combining accent, as a Mac may send it.
- Unusual spaces, such as the Japanese U+3000, count as unprintable. They become `_`, and `--require`
  refuses a path that has one. The blank Braille pattern U+2800 is kept, so two names can look alike.
- A clashing name's number goes before its last extension, so M_.tar~1.gz isn't allowed by `*.tar.gz`.

### Wrappers
- The program can't tell a wrapper from a lone folder that was meant to stay, unless an option asks for
  it. Drawings/a.pdf alone becomes a.pdf, which is refused by `--allow '*/*.pdf'` and doesn't meet
  `--require-any '*/*.pdf'`.
- A real wrapper stays if its name happens to match, as PO-17/ does `p*/*.pdf`. `--require` paths then
  don't start inside it.
- If a wrapper is refused and nothing is required, an empty tree takes NAME, with exit code 1.

### Time and memory
- Each pattern is tried on each entry. Thousands of them on a large upload can take minutes, and a signal
  may then go unheard and leave a draft. Give a list of exact files to `--require` instead.
- Within the default limits, 10,000 folders at the greatest depth, with the longest names, none of them
  UTF-8, took 6 s and 480 MB in a setgid store. Such names can make a report of over 300 MB.
- With a raised `--max-depth`, time and memory grow about as the report does. A chain of 3,000 folders
  took 3 s and 370 MB. 9,800 folders below a chain of 199 with 255-letter names took 16 s and 1.2 GB, for
  a report of 500 MB.
- With paths of over about 100 KB, time grows faster than the report, since paths are opened afresh from
  the top to notice a moved folder. A chain of 500 of those names took 2 s, and one of 1,000 took 13 s.
