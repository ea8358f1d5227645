// admit UPLOAD
import cli
import io
import ./budget { Limits }
import ./survey
import ./upload { Upload }

// Lists what's in an untrusted folder.
data Options {
  upload: cli.File,            // the supplier's folder
  max_depth: Size = 32,        // the most names in a path
  max_entries: Size = 10_000,  // the most entries
}

Options is cli.Cli { upload as "UPLOAD" }

fn main() -> u8 {
  options = cli.read<Options>("admit") catch e { return cli.report(e) }
  limits = Limits { depth: options.max_depth, entries: options.max_entries, bytes: 0 }
  found = Upload.open(options.upload.path()).inspect(limits) catch e {
    return io.report(2, "admit: {e}")
  }

  for id: survey.NodeId, node in found.nodes {
    if node.content is :refused(reason) { Console.line("{found.path_of(id)}: {reason.name}") }
  }

  0
}
