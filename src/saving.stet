// Puts a folder of slices in place, whole or not at all, and never at the cost of the user's files.
//
// A set is the snapshots and the timeline from one pick, and the target is the folder that --out
// names. The new set is built in a hidden folder beside the target, called the stage, and is then
// renamed to the target or swapped with it. A file of the user's can arrive at any moment, even in
// the old set after the swap. So no folder that the user could reach is removed with what's in it:
// pick's files are removed one at a time, and any other is given back to the target.
//
// A kill can leave any of these in the stage, for the next pick to that target to deal with:
// - `lock`, which keeps other picks out, and `probe`, which shows whose stage it is. Both are empty
//   files, and are removed.
// - A hidden folder of std's, with a new set that was never finished. It's removed whole.
// - `aside`, on a disk that can't swap folders. It's what the target was when a swap began. If the
//   target is still missing, it's put back, and otherwise it's cleared as the numbered ones are.
// - Subfolders named 1, 2 and so on. Each is one of the following. Its name doesn't say which, and
//   needn't, since all are cleared in the same way, a file at a time.
//   - The new set, before the swap or after the swap was undone.
//   - The old set, after the swap.
//   - A target that the user made again while the real one was aside.
//   - Scratch space, with a file that was being judged while another subfolder was cleared.
import error
import file_details
import file_trees
import io
import system
import unix { FileInfo }
import ./layout

// The folder couldn't be saved. The message names it, and says why.
pub type Unsaved { pub message: Text }

// A reason of our own not to save. `save` makes it an Unsaved, as it does the disk's errors.
type Refusal { reason: Text }

const lock_name = "lock"
const probe_name = "probe"
const aside_name = "aside"

const max_name_bytes = 255

type Stage {
  out: Path,
  parent: read io.Folder,  // The folder that holds the target and the stage.
  target: Text,            // The target's name there.
  name: Text,              // The stage's name there.
  folder: io.Folder,       // The stage itself.
  lock: io.File,
  known: Map<Text, io.Stat> = Map(),  // Files that were found to be pick's, so each is read once.
}

// Saves the files that `fill` adds, and returns its result. That may take hours, so a name that
// can't be used is refused before it's called. `typed` is `out` as the user wrote it, for messages.
pub fn save<T: Owned, E>(
  out: Path,
  typed: Str,
  may_replace: Bool,
  fill: fn(edit file_trees.TreeWriter) -> T fails E | error.Error,
) -> T fails E | Unsaved {
  // Nothing is replaced without leave.
  claim never uses io.Folder.swap except [Stage.swap]
  claim before Stage.swap(_) { may_replace }

  // Apart from the stage's own, a file is only removed just after it was found to be pick's.
  claim before io.Folder.remove(_, removed) {
    removed == lock_name
      or removed == probe_name
      or last is_saved_by_pick(name: judged) returned true and judged == removed
  }

  // There's no other way to remove or overwrite a file, except in a set that was never finished.
  claim before file_trees.save_tree_in_with(_, _, options) { not options.replace_target }
  claim never uses files except [
    fill,
    files.read,
    FileInfo.open_parent,
    file_details.folder_of,
    file_details.with_parent,
    file_details.copy_permissions,
    file_details.set_metadata,
    file_trees.remove_stale_trees_in,
    file_trees.save_tree_in_with,
    io.File.close,
    io.File.lock,
    io.Folder.create_new,
    io.Folder.make_folders,
    io.Folder.open_to_write,
    io.Folder.remove,
    io.Folder.remove_folder_if_empty,
    io.Folder.rename_new,
    io.Folder.swap,
    io.Folder.sync,
    io.sync_parent,
  ]

  save_through_stage(out, may_replace, fill) catch e {
    reason = match e {
      Refusal(refusal) => refusal.reason
      io.Error(failed) => if failed.path == typed { "{failed.reason}" } else { "{failed}" }
      error.Error(failed) => "{failed}"
      else => fail e
    }

    fail Unsaved { message: "can't save {typed}: {reason}" }
  }
}

fn save_through_stage<T: Owned, E>(
  out: Path,
  may_replace: Bool,
  fill: fn(edit file_trees.TreeWriter) -> T fails E | error.Error,
) -> T {
  target = system.decode_file_name((out.name() else refuse(:invalid)).bytes)
  with_parent(out, parent => {
    var stage = Stage.open(out, parent, target, may_replace)
    result = stage.save(may_replace, fill) catch e {
      stage.close() catch _ {}  // The next pick tries again.
      fail e
    }

    stage.close()
    result
  })
}

// Calls `f` with the folder that holds `out`.
fn with_parent<T: Owned, E>(out: Path, f: fn(io.Folder) -> T fails E) -> T {
  if not out.display().ends_with("/") {
    return file_details.with_parent(out, (parent, _) => f(parent))
  }

  // Given "slices/", that would open the target itself, so the parent is opened through the port.
  // The handle then needs a name, such as "slices/..". That's only a label for error messages, and
  // is never opened, so it doesn't matter that the target may be missing or a link.
  label = "{out}.."
  match FileInfo.open_parent(out, :manage) {
    :ok(handle) => f(file_details.folder_of(io.File.of(handle, label)))
    :failed(reason) => refuse(reason)
  }
}

fn refuse(reason: system.FsError) -> never { fail Refusal { reason: "{reason}" } }

// Makes the stage, or takes over one that a kill left, and locks it.
fn Stage.open(out: Path, parent: io.Folder, target: Str, may_replace: Bool) -> Stage {
  if parent.stat(target) is some(found) and found.kind != :folder {
    check_kind(found.kind, may_replace)
  }

  // Beside the target, package.stet's limits allow only a temporary name of std's form.
  name = Text(".partial-tree-of-{target}".first_bytes(max_name_bytes))
  (folder, lock) = lock_stage(parent, name) catch io.Error { reason: :missing | :busy, .. } {
    refuse(:busy)
  }

  Stage { out, parent, target, name, folder, lock }
}

fn lock_stage(parent: io.Folder, name: Str) -> (io.Folder, io.File) {
  parent.make_folders(name, 0o700)
  folder = parent.subfolder(name)
  lock = folder.open_to_write(lock_name, durable: false)
  lock.lock(0s)

  // Another pick may have just removed the stage.
  if not (folder.stat(lock_name) is some(found) and found.is_same_file(lock.stat())) {
    refuse(:busy)
  }

  // Nor is another user's stage ours. Only a new file shows who this disk takes us for.
  folder.remove(probe_name, durable: false)
  user = file_details.metadata_of(folder.create_new(probe_name, replacing: none)).user
  folder.remove(probe_name, durable: false)
  if file_details.metadata_of(folder).user != user { refuse(:busy) }
  (folder, lock)
}

fn check_kind(kind: system.FileKind, may_replace: Bool) {
  if not may_replace { refuse(:exists) }
  if kind == :folder { return }
  what = if kind == :link { "a link" } else { "a file" }
  fail Refusal { reason: "it's {what}, and only a folder can be replaced" }
}

// Builds the new set, and puts it in place. An old set stays in the stage until that's closed.
fn Stage.save<T: Owned, E>(
  edit self,
  may_replace: Bool,
  fill: fn(edit file_trees.TreeWriter) -> T fails E | error.Error,
) -> T {
  // The old set is only given up if it passed a check after the new one was written.
  claim before Stage.replace_with(_) {
    after file_trees.save_tree_in_with returned _ { Stage.check_target returned _ }
  }

  @clear_leftovers()
  @check_target(may_replace)

  subfolder = @free_number()
  options = system.TreeOptions {
    max_total_bytes: Size.largest(),
    max_entries: Size.largest(),
    mode: 0o666,
  }

  result = file_trees.save_tree_in_with(@folder, subfolder, options, fill)
  @folder.rename_new(subfolder, @target, into: @parent) catch io.Error { reason: :exists, .. } {
    if not may_replace { refuse(:exists) }
    @check_target(may_replace)
    @replace_with(subfolder)
  }

  result
}

// Refuses unless the target is missing, or may be replaced.
fn Stage.check_target(edit self, may_replace: Bool) {
  found = file_details.metadata_in(@parent, @target) else return
  check_kind(found.kind, may_replace)
  if found.user != file_details.metadata_of(@folder).user { refuse(:denied) }
  check_replaceable(@parent.subfolder(@target), edit @known)
}

fn check_replaceable(folder: io.Folder, edit known: Map<Text, io.Stat>) {
  claim if succeeds {
    after io.Folder.list_names returned names {
      every listed in names { is_saved_by_pick(name: listed) returned true }
    }
  }

  for name in folder.list_names() {
    if not is_saved_by_pick(folder, name, edit known) {
      fail Refusal { reason: "it holds \"{name}\", which isn't one of pick's files" }
    }
  }
}

fn is_saved_by_pick(folder: io.Folder, name: Str, edit known: Map<Text, io.Stat>) -> Bool {
  stat = folder.stat(name) else return false
  if known.get(name) == stat { return true }
  if stat.kind != :file { return false }

  (file, first_line) = (folder.open(name), layout.first_line(name))
  is_saved = file.read_exact(0, first_line.size) is some(found)
    and found == first_line.bytes
    and (name == layout.timeline_name or layout.given_name(file.read_all()) == name)

  if is_saved { known[name] = stat }
  is_saved
}

// Makes the new set in `subfolder` the target, and leaves the old set in `subfolder`.
fn Stage.replace_with(edit self, subfolder: Str) {
  // It only stays replaced if the old folder passed a check after the swap.
  claim if succeeds {
    after Stage.swap returned _ { check_replaceable returned _ }
  }

  new_set = @folder.subfolder(subfolder)
  if not file_details.copy_permissions(@parent.subfolder(@target), new_set) { refuse(:denied) }
  new_set.sync()
  @swap(subfolder)

  // A file that came since the last look gets the old set back, as the new one may use its name.
  check_replaceable(@folder.subfolder(subfolder), edit @known) catch e {
    @swap(subfolder)
    fail e
  }
}

// Has one of the stage's subfolders change places with the target.
fn Stage.swap(self, subfolder: Str) {
  if @parent.swap("{@name}/{subfolder}", @target) { return }

  // This disk can't do it in one step, so the user might make the target again while it's missing.
  // Such a folder is moved into the stage, and its files are given back later.
  @parent.rename_new(@target, aside_name, into: @folder)
  while @folder.exists(subfolder) {
    @folder.rename_new(subfolder, @target, into: @parent) catch io.Error { reason: :exists, .. } {
      remade = @free_number()
      @parent.rename_new(@target, remade, into: @folder)
    }
  }

  @folder.rename_new(aside_name, subfolder)
}

// Returns a name for a new subfolder.
fn Stage.free_number(self) -> Text {
  var number = 1
  while @folder.exists("{number}") { number += 1 }
  "{number}"
}

// Clears the subfolders that this pick, or one that was killed, has left in the stage. That has to
// wait while there's no target to take the user's files.
fn Stage.clear_leftovers(edit self) {
  if @folder.exists(aside_name) and not @parent.exists(@target) {
    @folder.rename_new(aside_name, @target, into: @parent)
  }

  if @parent.stat(@target)?.kind != :folder { return }
  for entry in @folder.list() {
    is_ours = entry.name == aside_name or entry.name.parse_digits(10) is not none
    if is_ours and entry.stat.kind == :folder {
      @sync_renames()
      @clear(entry.name)
    }
  }
}

// A power cut mustn't make a folder the target again once its files have begun to go.
fn Stage.sync_renames(self) {
  io.sync_parent(@out)
  @folder.sync()
}

// Empties a subfolder and removes it. A shell may still be writing there, so each file is first
// moved to a scratch folder, where nobody can change it between being judged and being removed.
fn Stage.clear(edit self, subfolder: Str) {
  scratch_name = @free_number()
  @folder.make_folders(scratch_name)
  (leftover, scratch) = (@folder.subfolder(subfolder), @folder.subfolder(scratch_name))
  make_writable(leftover)

  while not @folder.remove_folder_if_empty(subfolder) {
    for name in leftover.list_names() {
      leftover.rename_new(name, name, durable: false, into: scratch) catch e {
        if e.reason is :missing { continue }
        fail e
      }

      @remove_or_give_back(scratch, name)
    }
  }

  _ = @folder.remove_folder_if_empty(scratch_name)
}

// A leftover may have the target's permissions, which may be read-only.
fn make_writable(leftover: io.Folder) {
  if file_details.metadata_of(leftover).mode & 0o200 == 0 {
    file_details.set_metadata(leftover, mode: 0o700)
  }
}

fn Stage.remove_or_give_back(edit self, scratch: io.Folder, name: Str) {
  if is_saved_by_pick(scratch, name, edit @known) {
    scratch.remove(name, durable: false)
  } else {
    give_back(scratch, name, @parent.subfolder(@target))
  }
}

// Moves a file of the user's. If its name is taken, it gets a number after that.
fn give_back(from: io.Folder, name: Str, to: io.Folder) {
  var new_name = Text(name), number = 1
  loop {
    from.rename_new(name, new_name, into: to) catch io.Error { reason: :exists, .. } {
      number += 1
      ending = ".{number}"
      new_name = "{name.first_bytes(max_name_bytes - ending.size)}{ending}"
      continue
    }

    return
  }
}

fn Stage.close(take self) {
  @clear_leftovers()
  _ = file_trees.remove_stale_trees_in(@folder)
  @folder.remove(lock_name, durable: false)
  (take @lock).close()
  _ = @parent.remove_folder_if_empty(@name, durable: false)
}
