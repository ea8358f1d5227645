// A signal cancels the work only at its next wait, and looking at entries or making folders never
// waits. So a step that's repeated for each entry has to ask.
import io
import tasks

// `folder` is the one that's being worked on, for the message.
pub fn fail_if_stopped(folder: io.Folder) {
  if not tasks.yield_now() { fail folder.error("", :canceled) }
}
