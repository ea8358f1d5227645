// Finds the folder that `--unwrap` drops.
import ./required { Document }
import ./survey { Survey }

// Returns the wrapper's name as sent. The answer is settled once the top has been listed, since a
// folder that's refused is still a wrapper, and what's skipped stays skipped.
pub fn find(found: Survey, documents: [Document], should_unwrap: Bool) -> Text? {
  if not should_unwrap { return none }

  var wrapper: Text? = none
  for name, id in found.nodes[found.top()].children {
    node = found.nodes[id]
    if node.content is :skipped(_) { continue }
    if wrapper is not none or not node.is_folder() or required.names_folder(documents, name) {
      return none
    }

    wrapper = name
  }

  wrapper
}
