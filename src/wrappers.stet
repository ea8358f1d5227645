// Finds the folder that `--unwrap` drops.
import ./request { Request }
import ./survey { Survey }

// True if `name` is a folder at the top, and all else there is skipped.
pub spec fn is_lone_folder(found: Survey, name: Str) -> Bool {
  top = found.nodes.get(0) else return false
  top.children.has(name) and every other, id in top.children {
    found.nodes.get(Int(id)) is some(node)
      and if other == name { node.is_folder() } else { node.content is :skipped(_) }
  }
}

// True if `wrapper` names the folder that has to be dropped, or is none and there's no such folder.
pub spec fn is_wrapper_of(found: Survey, request: Request, wrapper: Text?) -> Bool {
  every name: Text {
    (wrapper == name)
      == (request.should_unwrap
        and is_lone_folder(found, name)
        and every document in request.documents { not document.starts_with("{name}/") }
        and every pattern in request.patterns.require_any { not pattern.starts_with_folder(name) }
        and every pattern in request.patterns.allow { not pattern.starts_with_folder(name) })
  }
}

// Returns the wrapper's name as sent. The answer is settled once the top has been listed, since a
// folder that's refused is still a wrapper, and what's skipped stays skipped.
pub fn find(found: Survey, request: Request) -> Text? {
  claim is_wrapper_of(found, request, result)

  if not request.should_unwrap { return none }

  var wrapper: Text? = none
  children = found.nodes[found.top()].children
  for name, id in children {
    invariant every seen, at in children {
      _rest.has(seen)
        or (found.nodes.get(Int(at)) is some(node)
          and (wrapper == seen or node.content is :skipped(_)))
    }

    invariant if wrapper is some(seen) {
      not _rest.has(seen)
        and children.get(seen) is some(at)
        and found.nodes.get(Int(at)) is some(node)
        and node.is_folder()
        and not is_asked_for(seen, request)
    }

    node = found.nodes[id]
    if node.content is :skipped(_) { continue }
    if wrapper is not none or not node.is_folder() or is_asked_for(name, request) { return none }

    wrapper = name
  }

  wrapper
}

fn is_asked_for(folder: Str, request: Request) -> Bool {
  request.documents.any(document => document.starts_with("{folder}/"))
    or request.patterns.asks_for_folder(folder)
}
