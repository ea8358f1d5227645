# Notes

## Open questions
- **Does going over a budget refuse the whole upload?** The spec names only a failed required
  document as a reason for that. So an entry that doesn't fit is refused by itself, the rest is
  admitted, and the exit code says that something was left out.
- **What becomes of a link to a folder?** The spec only speaks of turning links into files. Such a
  link becomes a plain folder with copies in it, and all of them count against the budgets.
- **How large are the budgets?** The spec gives no numbers, so they're options. The defaults are
  in README.md.

## Rules that must always hold
1. The admitted tree holds only plain files and folders, with printable names and no risky modes.
2. Nothing from outside the upload gets into it, even if entries are swapped while the program runs.
3. No upload gets past the limits on depth, entries or bytes read, and every expansion of a link
   counts against them.
4. If a required document fails, nothing is admitted.
5. A named pipe never stalls the run.
6. The admitted tree appears whole or not at all, and never replaces anything.
7. The report is true of the admitted tree, and no name can forge a line in it.
