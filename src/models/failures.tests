// The model of why a required document failed.
import ../plan { Entry }
import ../required

// This goes over all the entries for each one.
pub fn expected_failure(path: Str, entries: [Entry]) -> required.Failure? {
  for entry in entries {
    sent = entry.sent.join("/")
    if sent != path and not path.starts_with("{sent}/") { continue }

    match entry.fate {
      :skipped => return :skipped
      :refused(reason) => return if sent == path {
        :refused(reason)
      } else {
        :folder_refused(reason)
      }
      :file(_) if sent == path => return none
      :folder if sent == path => return :is_folder
      else => {}
    }
  }

  :missing
}
