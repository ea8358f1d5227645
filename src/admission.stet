// Admits one upload: inspects it, plans the tree, copies it into a draft and publishes that.
import ./budget { Allowance, Limits }
import ./plan { Entry }
import ./refusals { Refusal }
import ./report { Report }
import ./store { Draft, Store }
import ./survey { Survey }
import ./upload { Upload }

pub fn admit(source: Upload, target: Store, name: Str, limits: Limits) -> Report {
  target.fail_if_taken(name)
  found = source.inspect(limits)
  planned = plan.make(found, limits) catch Refusal(reason) {
    return Report.of_refused_folder(reason, limits)
  }

  target.with_draft(draft => {
    var entries = copy planned.entries, bytes_read = Allowance(limits.bytes)
    for edit entry in entries {
      copy_entry(source, found, entry, draft, edit bytes_read) catch Refusal(reason) {
        entry.fate = :refused(reason)
      }
    }

    target.publish(draft, name)
    Report { entries, entries_used: planned.entries_used, bytes_read }
  })
}

fn copy_entry(
  source: Upload,
  found: Survey,
  entry: Entry,
  draft: Draft,
  edit bytes_read: Allowance,
) {
  match entry.fate {
    :folder => draft.add_folder(entry.path.join("/"))
    :file(original) => draft.add_file(entry.path.join("/"), add => {
      source.read_file(found.path_of(original.node), original.stamp, edit bytes_read, add)
    })
    :refused(_) => {}
  }
}
