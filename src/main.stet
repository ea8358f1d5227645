// admit UPLOAD
import cli
import io
import ./budget { Limits }
import ./plan
import ./refusals { Refusal }
import ./report { Report }
import ./upload { Upload }

// Reports on what's in an untrusted folder.
data Options {
  upload: cli.File,            // the supplier's folder
  max_depth: Size = 32,        // the most names in a path
  max_entries: Size = 10_000,  // the most entries
}

Options is cli.Cli { upload as "UPLOAD" }

fn main() -> u8 {
  options = cli.read<Options>("admit") catch e { return cli.report(e) }
  limits = Limits { depth: options.max_depth, entries: options.max_entries, bytes: 0 }
  planned = plan.make(Upload.open(options.upload.path()).inspect(limits), limits) catch e {
    return match e {
      Refusal(reason) => io.report(3, "admit: the upload is refused: {reason.name}")
      io.Error(cause) => io.report(2, "admit: {cause}")
    }
  }

  findings = Report { entries: planned.entries }
  io.write_stdout(findings.text()) catch e { return io.report(4, "admit: {e}") }
  if findings.has_refusals() { 1 } else { 0 }
}
