// admit UPLOAD STORE NAME
//
// Copies the folder UPLOAD to the new folder STORE/NAME, and prints the supplier's report.
import cli
import io
import settings
import sockets
import system { Setting }
import unix { FileControl }
import ./admission
import ./budget { Limits }
import ./names { CleanName }
import ./patterns { Pattern, Patterns }
import ./report { Report }
import ./request { Request }
import ./required { Document }
import ./store { Overlap, Store, StoreLocked }
import ./upload { Upload }

// Each of these has one way in, and the claims there are about every use of it.
claim never uses Store.publish except [admission.publish_if_admitted]
claim never uses store.Draft.add_file except [admission.copy_entry]
claim never uses store.Draft.add_folder except [admission.copy_entry]
claim never uses Disk.read_at except [upload.read_chunk]
claim never uses Fs.read except [upload.read_chunk]
claim never uses Disk.copy_range
claim never uses FileControl.clone_file

// There's one admission, under the options that the command line gave.
claim never uses upload.read_chunk except [admission.admit]
claim never uses admission.publish_if_admitted except [admission.admit]

claim before admission.admit(_, _, name, request) {
  not admission.admit called and any cli.read<Options>(_, _, _, _, _) returned options {
    name == options.name
      and request.documents == options.documents
      and request.patterns.skip == options.skip
      and request.patterns.allow == options.allow
      and request.patterns.require_any == options.require_any
      and request.should_unwrap == options.unwrap
      and request.limits.depth == options.max_depth
      and request.limits.entries == options.max_entries
      and request.limits.bytes == options.max_bytes.bytes
  }
}

// These are all the ways in which the program changes the disk. None makes a link or a special
// file, or replaces anything.
claim never uses files except [
  files.read,
  io.Folder.open_to_edit,
  io.Folder.lock,
  io.Folder.make_folders,
  io.Folder.create_new,
  io.File.add,
  io.File.close,
  io.Folder.remove,
  store.Store.discard,
  store.Store.publish,
]

// No mode that's asked for is setuid, setgid, sticky or writable by others, and no file's is
// executable.
claim before io.Folder.make_folders(_, _, mode, _) { mode is some(bits) and (bits & 0o7022) == 0 }

claim before io.Folder.create_new(_, _, replacing, mode, _) {
  replacing is none and mode is some(bits) and (bits & 0o7133) == 0
}

// Only the last lock that a run asks for may wait, and for a minute at most.
claim before io.Folder.lock(_, wait, _) {
  wait <= 1m
    and every io.Folder.lock(_, earlier, _) returned _ { earlier == 0s }
    and every io.Folder.lock(_, earlier, _) failed _ { earlier == 0s }
}

// Apart from the help, standard output gets only whole lines with no control character inside them.
claim before io.write_stdout(written) {
  written.ends_with("\n") and report.is_inert(written[..written.size - 1])
}

claim never uses Stdout except [io.write_stdout, cli.read, cli.report]

// Copies an untrusted folder to STORE/NAME as plain files and folders, and prints a report.
data Options {
  upload: cli.File,  // the supplier's folder
  store: cli.File,  // the folder that holds admitted trees
  name: TreeName,  // the name of the new tree
  documents: List<Document>,  // refuse the whole upload unless this file survives
  require_any: List<Pattern>,  // refuse the whole upload unless a nonempty match survives
  skip: List<Pattern>,  // leave out what matches, without blame
  allow: List<Pattern>,  // refuse each file that matches none of these
  unwrap: Bool,  // if all that isn't skipped is in one folder, put what's in it at the top
  max_depth: Size = 32,  // the most names in a path
  max_entries: Size = 10_000,  // the most entries
  max_bytes: ByteCount = ByteCount { bytes: 1 << 30 },  // the most bytes to read, such as 200M
}

Options is cli.Cli {
  upload as "UPLOAD",
  store as "STORE",
  name as "NAME",
  documents as "--require PATH",
  require_any as "--require-any PATTERN",
  skip as "--skip PATTERN",
  allow as "--allow PATTERN",
  max_bytes as "--max-bytes SIZE"
}

fn Options.request(self) -> Request {
  Request {
    limits: Limits { depth: @max_depth, entries: @max_entries, bytes: @max_bytes.bytes },
    documents: @documents,
    patterns: Patterns { skip: @skip, allow: @allow, require_any: @require_any },
    should_unwrap: @unwrap,
  }
}

// Names that start with a dot are kept for the store's drafts.
type TreeName = CleanName
  where not it.is_empty() and not it.has('/') and not it.starts_with("."),
    "must be one name that doesn't start with a dot"

data ByteCount { bytes: Size }

ByteCount is Shown {
  fn text(self) -> Text { "{@bytes}" }
}

ByteCount is FromText {
  misfit = "must be a size, such as 5000, 64K, 200M or 2G"

  fn read(text: Str) -> ByteCount? {
    ByteCount { bytes: try Size.of(try settings.SizeBase.binary.parse_size(text)) }
  }
}

table Exit      | code: u8 {
  admitted      | 0
  admitted_part | 1
  could_not_run | 2
  refused_whole | 3
  report_lost   | 4
}

fn exit_for(report: Report) -> Exit {
  claim (result.code == 0)
    == (report is :inspected(findings)
      and findings.is_admitted
      and not findings.has_changed
      and every entry in findings.entries { entry.fate is not :refused(_) })

  :inspected(findings) = report else return :refused_whole
  if not findings.is_admitted { return :refused_whole }
  if findings.has_refusals() or findings.has_changed { :admitted_part } else { :admitted }
}

// Linux would follow a link that's spelled "link/.", so that `Upload.open` never saw it.
fn without_final_dots(folder: Setting) -> Path {
  parts = folder.split_settings("/")
  last = parts.find_last_where(part => part != "." and part != "") else return "{folder}"
  var kept = copy parts[0]
  for part in parts[1..=last] { kept = "{kept}/{part}" }
  "{kept}"
}

fn run(options: Options) -> Report {
  upload_path = without_final_dots(options.upload.setting())
  upload = Upload.open(upload_path)
  store = Store.open(options.store.path(), upload_path, upload.identity())
  admission.admit(upload, store, options.name, options.request())
}

fn run_and_report(options: Options) -> u8 {
  report = run(options) catch e {
    return match e {
      io.Error(cause) => io.report(Exit.could_not_run.code, "admit: {cause}")
      StoreLocked(_) =>
        io.report(Exit.could_not_run.code, "admit: STORE is locked by another process")
      Overlap(:store_in_upload) => cli.report(cli.invalid("admit", "STORE can't be inside UPLOAD"))
      Overlap(:upload_in_draft) =>
        io.report(Exit.could_not_run.code, "admit: UPLOAD is in a draft in STORE")
    }
  }

  report.each_line(line => io.write_stdout("{line}\n")) catch e {
    outcome: LogLine = if report.is_admitted() { "admitted" } else { "refused" }
    return io.report(
      Exit.report_lost.code,
      "admit: the upload was {outcome}, but its report was lost: {e}",
    )
  }

  exit_for(report).code
}

fn main() -> u8 {
  options = cli.read<Options>("admit") catch e { return cli.report(e) }

  // A signal cancels the work, so that the draft is removed before the program ends.
  (exit_code, received) =
    sockets.until_signal([:int, :term, :hup], 30s, () => run_and_report(options))
  if received is some(signal) { Signals.exit_with_signal(signal) }
  exit_code
}
