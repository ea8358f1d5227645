// Writes admitted trees. Each is built in a draft, which is a private folder of the store, and one
// rename then moves it out and gives it its name.
//
// This doesn't use `file_trees.save_tree_with`, which can't take back a single file that turns out
// to have changed while it was copied.
import codec
import file_details
import io
import ./long_paths
import ./modes { Risk }
import ./names { CleanName }
import ./stopping { fail_if_stopped }
import ./survey { Identity, Stamp }

const draft_prefix = ".admitting-"

// Anyone who can read the store can lock it, so a run can't count on ever getting its turn.
const longest_lock_wait = 1m

pub data StoreLocked {}

// A run must leave its upload as it was. It would write in one that the store is inside, and would
// clear up one that's in a draft as a leftover.
pub type Overlap = store_in_upload | upload_in_draft

// The folder that holds the admitted trees. `upload` is the folder that this run admits.
pub type Store { folder: io.Folder, upload: Identity }

// `folder` is STORE/.admitting-…, and `tree` is the folder in it that will be published.
pub type Draft { folder: io.Folder, tree: io.Folder }

// Fails with an Overlap if the paths show one. `has_upload_in` checks the drafts again later.
pub fn Store.open(path: Path, upload_path: Path, upload: Identity) -> Store {
  folder = io.Folder.open_to_edit(path)
  if io.is_within(path, upload_path) { fail Overlap.store_in_upload }

  start_of_drafts = "{io.real_path(path).trim_suffix("/")}/{draft_prefix}"
  if io.real_path(upload_path).starts_with(start_of_drafts) { fail Overlap.upload_in_draft }

  Store { folder, upload }
}

// True if the upload is this draft, or is anywhere inside it. A mount or a late move can hide that
// from the paths.
fn Store.has_upload_in(self, draft_name: Str) -> Bool {
  if @folder.stat(draft_name)?.kind != :folder { return false }

  var is_found = false
  long_paths.each_folder(@folder, draft_name, folder => {
    if Stamp.of(file_details.metadata_of(folder)).identity == @upload { is_found = true }
  })

  is_found
}

// This only saves wasted work. It's `publish` that settles a race for the name.
pub fn Store.fail_if_taken(self, name: Str) {
  if @folder.exists(name) { fail @folder.error(name, :exists) }
}

// Calls `fill` with an empty draft, which is then thrown away unless it has been published. Fails
// with StoreLocked, and makes no draft, if another process keeps the store locked.
pub fn Store.with_draft<T: Owned, E>(self, fill: fn(Draft) -> T fails E) -> T {
  @clear_leftovers()
  _in_use = @folder.lock(longest_lock_wait, shared: true) catch io.Error { reason: :busy, .. } {
    fail StoreLocked {}
  }

  name = draft_prefix + codec.hex(Random.bytes(16))
  filled = fill(@new_draft(name)) catch e {
    @discard(name)
    fail e
  }

  @discard(name)
  filled
}

fn Store.new_draft(self, name: Str) -> Draft {
  claim before io.Folder.make_folders(_, _, mode, _) {
    io.Folder.make_folders called or mode == 0o700  // The outer folder is private from the start.
  }

  @folder.make_folders(name, mode: 0o700, durable: false)
  folder = @folder.subfolder(name)
  folder.make_folders("tree", mode: modes.folder_mode, durable: false)
  tree = folder.subfolder("tree")
  Draft { folder, tree }
}

// Removes the drafts of runs that were killed. Each run holds a shared lock while it has a draft,
// so they can only be told from live ones when no other run is at work.
fn Store.clear_leftovers(self) {
  _alone = @folder.lock(wait: 0s) catch io.Error { reason: :busy, .. } { return }
  leftovers = @folder.list_names().filter(name => name.starts_with(draft_prefix))

  // All are searched before any is removed, and one that can't be searched is kept.
  var removable = List<Text>()
  for name in leftovers {
    has_upload = @has_upload_in(name) catch e {
      log_kept_draft(e)
      continue
    }

    if has_upload { fail Overlap.upload_in_draft }
    removable.push(name)
  }

  for name in removable { @discard(name) }
}

// A failure here changes no upload's outcome, and a later run tries again.
fn Store.discard(self, draft_name: Str) {
  proved require draft_name.starts_with(draft_prefix)
  claim never uses files except [io.Folder.remove_tree]

  @folder.remove_tree(draft_name) catch e { log_kept_draft(e) }
}

fn log_kept_draft(cause: io.Error) { Log.line("admit: couldn't remove a draft: {cause}") }

// Fails with :exists if the name is taken. The tree is durable when this returns.
pub fn Store.publish(self, draft: Draft, name: CleanName) {
  claim never uses files except [
    Draft.drop_inherited_setgid,
    io.Folder.sync_tree,
    io.Folder.rename_new,
  ]
  claim before io.Folder.rename_new(_, _, to, durable, _) {
    to == name and durable and io.Folder.sync_tree returned _
  }

  claim before io.Folder.sync_tree(_, _) { Draft.drop_inherited_setgid returned _ }
  claim if succeeds { io.Folder.rename_new returned _ }

  draft.drop_inherited_setgid()
  draft.tree.sync_tree()
  draft.folder.rename_new("tree", name, into: @folder)
}

// In a setgid store, Linux makes every new folder setgid, whatever mode is asked for. The bit is
// left on until the tree is full, since it's also what gives each entry the store's group.
fn Draft.drop_inherited_setgid(self) {
  claim never uses files except [files.read, file_details.set_metadata]

  inherited = file_details.metadata_of(@tree).mode
  mode = inherited & ~Risk.set_group_id.bits
  if mode == inherited { return }

  long_paths.each_folder(@folder, "tree", folder => file_details.set_metadata(folder, mode: mode))
}

pub fn Draft.add_folder(self, path: Str) {
  fail_if_stopped(@tree)

  // Given the whole path, `make_folders` would go over every folder above this one again.
  long_paths.approach(@tree, path, (folder, rest) => folder.with_parent(rest, (parent, name) => {
    parent.make_folders(name, mode: modes.folder_mode, durable: false)
  }))
}

// Makes a file of the bytes that `fill` adds. If `fill` fails, the file is removed again.
pub fn Draft.add_file<E>(self, path: Str, fill: fn(fn([u8]) fails io.Error) fails E) {
  fail_if_stopped(@tree)
  long_paths.approach(@tree, path, (folder, rest) => {
    file = folder.create_new(rest, replacing: none, mode: modes.file_mode)
    fill(chunk => file.add(chunk)) catch e {
      folder.remove(rest, durable: false)
      fail e
    }

    file.close()
  })
}
