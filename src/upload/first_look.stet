// The first look lists the folders that the limits allow, and records each entry in a survey.
part of upload

// `wrapper` is the name of the folder that `--unwrap` drops, and `required_paths` start inside it.
pub data Inspection { found: Survey, wrapper: Text?, required_paths: required.Paths }

// Takes the first look and then the second, and reads no file. The folders that the documents'
// paths name go first, so that no other can take the entries that they need.
pub fn Upload.inspect(self, request: Request) -> Inspection {
  claim if succeeds { result.found.nodes.size - 1 <= request.limits.entries }  // The top is free.

  // The wrapper is found as soon as the top has been listed, and nothing later makes that wrong.
  claim if succeeds {
    wrappers.is_wrapper_of(result.found, request, result.wrapper)
  }

  claim if succeeds {
    result.required_paths.are_of(request.documents, result.wrapper)
  }

  var found = Survey(@stamp), names_read = Allowance(request.limits.entries)
  var listed = Set<Identity>()
  @list_folder(edit found, found.top(), request, edit names_read, edit listed)
  wrapper = wrappers.find(found, request)
  required_paths = required.Paths(request.documents, wrapper)
  spec with_top_listed = found
  for is_first_round in [true, false] {
    invariant found.keeps_shape_of(with_top_listed)
    invariant found.nodes.size - 1 <= names_read.used and names_read.limit == request.limits.entries

    // Each round goes shallowest first, and then by path. The second starts from the top again, so
    // what's inside the first round's folders keeps its place in that order.
    var waiting = Deque<NodeId>()
    waiting.push_back(found.top())
    while waiting.pop_front() is some(id) {
      if id != found.top() and found.nodes[id].listed_as is none {
        @list_folder(edit found, id, request, edit names_read, edit listed)
      }

      for _, child in found.nodes[id].children {
        if found.nodes[child].content is not :folder(_) { continue }
        if is_first_round and required_paths.below(found.path_of(child)).is_empty() { continue }

        waiting.push_back(child)
      }
    }
  }

  @take_second_look(edit found)
  found.refuse_escaping_hard_links()

  // So the wrapper is still the same.
  prove every name: Text {
    wrappers.is_lone_folder(found, name) == wrappers.is_lone_folder(with_top_listed, name)
  }

  Inspection { found, wrapper, required_paths }
}

// Adds all of a folder's entries to the survey, or else refuses it.
fn Upload.list_folder(
  self,
  edit found: Survey,
  id: NodeId,
  request: Request,
  edit names_read: Allowance,
  edit listed: Set<Identity>,
) {
  claim found.nodes.size - old found.nodes.size <= names_read.used - old names_read.used
  claim names_read.limit == old names_read.limit
  claim if succeeds and Int(id) != 0 { found.keeps_shape_of(old found) }

  :folder(stamp) = found.nodes[id].content else return

  // A folder that's met again has been moved, perhaps to have a hard link in it counted twice.
  if listed.has(stamp.identity) { return found.refuse(id, :swapped) }

  listed.add(stamp.identity)
  path = found.names_of(id)
  was_used_up = names_read.left() == 0 and id != found.top()
  (listed_as, entries) = @look_inside(
    path,
    stamp.identity,
    request.patterns,
    edit names_read,
  ) catch Refusal(reason) {
    is_starved = was_used_up and reason is :too_many_entries
    return found.refuse(id, if is_starved { :entries_used_up } else { reason })
  }

  found.mark_listed(id, listed_as)
  is_too_deep = found.nodes[id].depth >= request.limits.depth
  for at, (name, seen) in entries {
    invariant found.nodes.size == old found.nodes.size + at

    child = found.add(id, name, seen)
    if is_too_deep and seen is not :skipped(_) { found.refuse(child, :too_deep) }
  }
}

// Returns the folder's stamp from just before it was listed, and its entries.
fn Upload.look_inside(
  self,
  path: List<Text>,
  expected: Identity,
  patterns: Patterns,
  edit names_read: Allowance,
) -> (Stamp, List<(Text, Content)>) {
  @with_folder(path.join("/"), expected, folder => {
    stamp = Stamp.of(file_details.metadata_of(folder))
    names = blaming_entry(() => list_names(folder, edit names_read))
    var entry_path = path + [""]
    entries = names.map(name => {
      entry_path[path.size] = name
      if patterns.skips(entry_path) { return (copy name, skipped_content_of(folder, name)) }
      (copy name, content_of(folder, name))
    })

    (stamp, entries)
  })
}
