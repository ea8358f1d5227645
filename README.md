# admit

Copies a supplier's upload into a fresh folder that holds only plain files and folders, and prints a
report for the supplier. Safe links become copies, risky modes are dropped and unprintable names are
cleaned up. Special files, links and mounts that lead outside, entries that are swapped during the
run and entries over a limit are refused. It runs on Linux.

Build it with `stet release -o out/admit`.

    admit UPLOAD STORE NAME [--require PATH]... [--max-depth N] [--max-entries N] [--max-bytes SIZE]

The new tree is STORE/NAME. STORE has to exist, and only trusted users should be able to write there.

| Option | Default | Meaning |
|-|-|-|
| `--require PATH` | | Refuse the whole upload unless this file survives. It can be repeated. |
| `--max-depth N` | 32 | The most names in a path. A file at the top has one. |
| `--max-entries N` | 10000 | The most entries. Each link that's followed, and each entry that it adds, counts too. |
| `--max-bytes SIZE` | 1G | The most bytes to read from files, again for each copy. K, M and G are powers of 1,024. |

| Exit code | Meaning |
|-|-|
| 0 | Admitted, perhaps with repairs. |
| 1 | Admitted, without some entries that were refused. |
| 2 | It couldn't run, as with a wrong argument, a name that's taken or a full disk. There's no report. |
| 3 | Refused whole. Nothing was admitted. |
| 4 | The report couldn't be written. Standard error says whether the upload was admitted. |

## Example

    mkdir -p upload/docs store
    echo drawing > upload/docs/spec.pdf
    ln -s docs/spec.pdf upload/latest.pdf
    ln -s /etc/passwd upload/notes.txt
    mkfifo upload/pipe
    chmod 755 upload/docs; chmod 644 upload/docs/spec.pdf
    out/admit upload store order-17 --require docs/spec.pdf

prints this, and exits with 1:

    accepted "docs/"
    accepted "docs/spec.pdf"
    repaired "latest.pdf": a plain copy of "docs/spec.pdf"
    refused  "notes.txt": the link leads out of the upload
    refused  "pipe": it's a named pipe

    required "docs/spec.pdf": survived

    2 accepted, 1 repaired, 2 refused.
    Used 7 of 10,000 entries, and read 16 of 1,073,741,824 bytes.
    The upload is admitted without its refused entries.

## How sure it is

The program inspects the upload, plans the tree in memory, and then copies what the plan says.

**Proved**
- The plan has no more entries than the limit, links' copies included, and keeps none that's too
  deep. Each link that's expanded costs at least one entry beyond those that it adds.
- The plan copies only from entries that inspection recorded as regular files.
- One function reads the upload's files. It never asks for more bytes than are left in the budget
  that it's given, and charges that budget for each byte that it gets.
- Nothing is published unless the report has every required document as a file that wasn't refused.

**Checked at run time**
- Every admitted name is printable.
- The program can read only UPLOAD and STORE, and can write only in STORE.

**Only tested**
- That the tree on the disk matches the plan and the report, that the options reach the code above,
  and that one byte budget covers the run.
- Where links lead, against a model on generated uploads. Hard links, modes and clashing names.
- That nothing from outside gets in and no pipe stalls the run: eleven kinds of swap at every file
  operation on a simulated disk, and a race on a real one. Mounts are tested only in simulation.
- That the tree appears whole or not at all through kills, power cuts, disk failures and two runs
  at once.

A file that changes is noticed by its size and times. So a write that moves neither, as one through a
memory mapping may, can go unnoticed. The slowest upload that we could make within the default limits
took 13 seconds and 215 MB.
