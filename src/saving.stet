// Puts a folder of slices in place, whole or not at all, and never at the cost of the user's files.
//
// The new set is built in a hidden folder beside the target, called the stage, and is swapped with
// the old set. A file can arrive in either at any moment. So no folder is removed with what's in
// it: pick's files are removed one at a time, and any other is moved to the target.
import error
import file_details
import file_trees
import io
import system
import unix { FileInfo }
import ./layout

// The folder couldn't be saved. The message names it, and says why.
pub type Unsaved { pub message: Text }

// A reason of our own not to save. `save` makes it an Unsaved, as it does the disk's errors.
type Refusal { reason: Text }

// A stage holds these, and sets with numbers for names.
const lock_name = "lock"
const probe_name = "probe"
const aside_name = "aside"

const max_name_bytes = 255

type Stage {
  out: Path,
  parent: read io.Folder,
  target: Text,  // This and `name` are in `parent`.
  name: Text,
  folder: io.Folder,
  lock: io.File,
  known: Map<Text, io.Stat> = Map(),  // Files that were found to be pick's, so each is read once.
}

// Saves the files that `fill` adds, and returns its result. That may take hours, so a name that
// can't be used is refused before it's called. `typed` is `out` as the user wrote it, for messages.
pub fn save<T: Owned, E>(
  out: Path,
  typed: Str,
  may_replace: Bool,
  fill: fn(edit file_trees.TreeWriter) -> T fails E | error.Error,
) -> T fails E | Unsaved {
  // Nothing is replaced without leave.
  claim never uses io.Folder.swap except [Stage.swap]
  claim before Stage.swap(_) { may_replace }

  // Apart from the stage's own, a file is only removed just after it was found to be pick's.
  claim before io.Folder.remove(_, removed) {
    removed == lock_name
      or removed == probe_name
      or last is_saved_by_pick(name: judged) returned true and judged == removed
  }

  // There's no other way to remove or overwrite a file, except in a set that was never finished.
  claim before file_trees.save_tree_in_with(_, _, options) { not options.replace_target }
  claim never uses files except [
    fill,
    files.read,
    FileInfo.open_parent,
    file_details.folder_of,
    file_details.with_parent,
    file_details.copy_permissions,
    file_details.set_metadata,
    file_trees.remove_stale_trees_in,
    file_trees.save_tree_in_with,
    io.File.close,
    io.File.lock,
    io.Folder.create_new,
    io.Folder.make_folders,
    io.Folder.open_to_write,
    io.Folder.remove,
    io.Folder.remove_folder_if_empty,
    io.Folder.rename_new,
    io.Folder.swap,
    io.Folder.sync,
    io.sync_parent,
  ]

  save_through_stage(out, may_replace, fill) catch e {
    reason = match e {
      Refusal(refusal) => refusal.reason
      io.Error(failed) => if failed.path == typed { "{failed.reason}" } else { "{failed}" }
      error.Error(failed) => "{failed}"
      else => fail e
    }

    fail Unsaved { message: "can't save {typed}: {reason}" }
  }
}

fn save_through_stage<T: Owned, E>(
  out: Path,
  may_replace: Bool,
  fill: fn(edit file_trees.TreeWriter) -> T fails E | error.Error,
) -> T {
  target = system.decode_file_name((out.name() else refuse(:invalid)).bytes)
  with_parent(out, parent => {
    var stage = Stage.open(out, parent, target, may_replace)
    result = stage.save(may_replace, fill) catch e {
      stage.close() catch _ {}  // The next pick tries again.
      fail e
    }

    stage.close()
    result
  })
}

fn with_parent<T: Owned, E>(out: Path, f: fn(io.Folder) -> T fails E) -> T {
  if not out.display().ends_with("/") {
    return file_details.with_parent(out, (parent, _) => f(parent))
  }

  // After a slash, that would open the target itself.
  match FileInfo.open_parent(out, :manage) {
    :ok(handle) => f(file_details.folder_of(io.File.of(handle, "{out}..")))
    :failed(reason) => refuse(reason)
  }
}

fn refuse(reason: system.FsError) -> never { fail Refusal { reason: "{reason}" } }

fn Stage.open(out: Path, parent: io.Folder, target: Str, may_replace: Bool) -> Stage {
  if parent.stat(target) is some(found) and found.kind != :folder {
    check_kind(found.kind, may_replace)
  }

  // Beside the target, package.stet's limits allow only a temporary name of std's form.
  name = Text(".partial-tree-of-{target}".first_bytes(max_name_bytes))
  (folder, lock) = lock_stage(parent, name) catch io.Error { reason: :missing | :busy, .. } {
    refuse(:busy)
  }

  Stage { out, parent, target, name, folder, lock }
}

fn lock_stage(parent: io.Folder, name: Str) -> (io.Folder, io.File) {
  parent.make_folders(name, 0o700)
  folder = parent.subfolder(name)
  lock = folder.open_to_write(lock_name, durable: false)
  lock.lock(0s)

  // Another pick may have just removed the stage.
  if not (folder.stat(lock_name) is some(found) and found.is_same_file(lock.stat())) {
    refuse(:busy)
  }

  // Nor is another user's stage ours. Only a new file shows who this disk takes us for.
  folder.remove(probe_name, durable: false)
  user = file_details.metadata_of(folder.create_new(probe_name, replacing: none)).user
  folder.remove(probe_name, durable: false)
  if file_details.metadata_of(folder).user != user { refuse(:busy) }
  (folder, lock)
}

fn check_kind(kind: system.FileKind, may_replace: Bool) {
  if not may_replace { refuse(:exists) }
  if kind == :folder { return }
  what = if kind == :link { "a link" } else { "a file" }
  fail Refusal { reason: "it's {what}, and only a folder can be replaced" }
}

fn Stage.save<T: Owned, E>(
  edit self,
  may_replace: Bool,
  fill: fn(edit file_trees.TreeWriter) -> T fails E | error.Error,
) -> T {
  // The old set is only given up if it passed a check after the new one was written.
  claim before Stage.replace_with(_) {
    after file_trees.save_tree_in_with returned _ { Stage.check_target returned _ }
  }

  @clear_sets()
  @check_target(may_replace)

  set = @free_name()
  options = system.TreeOptions {
    max_total_bytes: Size.largest(),
    max_entries: Size.largest(),
    mode: 0o666,
  }

  result = file_trees.save_tree_in_with(@folder, set, options, fill)
  @folder.rename_new(set, @target, into: @parent) catch io.Error { reason: :exists, .. } {
    if not may_replace { refuse(:exists) }
    @check_target(may_replace)
    @replace_with(set)
  }

  result
}

fn Stage.check_target(edit self, may_replace: Bool) {
  found = file_details.metadata_in(@parent, @target) else return
  check_kind(found.kind, may_replace)
  if found.user != file_details.metadata_of(@folder).user { refuse(:denied) }
  check_replaceable(@parent.subfolder(@target), edit @known)
}

fn check_replaceable(folder: io.Folder, edit known: Map<Text, io.Stat>) {
  claim if succeeds {
    after io.Folder.list_names returned names {
      every listed in names { is_saved_by_pick(name: listed) returned true }
    }
  }

  for name in folder.list_names() {
    if not is_saved_by_pick(folder, name, edit known) {
      fail Refusal { reason: "it holds \"{name}\", which isn't one of pick's files" }
    }
  }
}

fn is_saved_by_pick(folder: io.Folder, name: Str, edit known: Map<Text, io.Stat>) -> Bool {
  stat = folder.stat(name) else return false
  if known.get(name) == stat { return true }
  if stat.kind != :file { return false }

  (file, first_line) = (folder.open(name), layout.first_line(name))
  is_saved = file.read_exact(0, first_line.size) is some(found)
    and found == first_line.bytes
    and (name == layout.timeline_name or layout.given_name(file.read_all()) == name)

  if is_saved { known[name] = stat }
  is_saved
}

fn Stage.replace_with(edit self, set: Str) {
  // It only stays replaced if the old folder passed a check after the swap.
  claim if succeeds {
    after Stage.swap returned _ { check_replaceable returned _ }
  }

  new = @folder.subfolder(set)
  if not file_details.copy_permissions(@parent.subfolder(@target), new) { refuse(:denied) }
  new.sync()
  @swap(set)

  // A file that came since the last look gets the old set back, as the new one may use its name.
  check_replaceable(@folder.subfolder(set), edit @known) catch e {
    @swap(set)
    fail e
  }
}

fn Stage.swap(self, set: Str) {
  if @parent.swap("{@name}/{set}", @target) { return }

  // This disk can't do it in one step, so the user might make the folder again while it's missing.
  @parent.rename_new(@target, aside_name, into: @folder)
  while @folder.exists(set) {
    @folder.rename_new(set, @target, into: @parent) catch io.Error { reason: :exists, .. } {
      @parent.rename_new(@target, @free_name(), into: @folder)
    }
  }

  @folder.rename_new(aside_name, set)
}

fn Stage.free_name(self) -> Text {
  var number = 1
  while @folder.exists("{number}") { number += 1 }
  "{number}"
}

// Clears what this pick, or one that was killed, has left in the stage. That has to wait while
// there's no target to take the user's files.
fn Stage.clear_sets(edit self) {
  if @folder.exists(aside_name) and not @parent.exists(@target) {
    @folder.rename_new(aside_name, @target, into: @parent)
  }

  if @parent.stat(@target)?.kind != :folder { return }
  for entry in @folder.list() {
    is_set = entry.name == aside_name or entry.name.parse_digits(10) is not none
    if is_set and entry.stat.kind == :folder { @clear(entry.name) }
  }
}

fn Stage.clear(edit self, set: Str) {
  // A power cut mustn't bring back a set that has begun to go.
  io.sync_parent(@out)
  @folder.sync()

  // A shell may still be in the set's folder, so each file is judged in one that nobody else is in.
  apart_name = @free_name()
  @folder.make_folders(apart_name)
  (from, apart) = (@folder.subfolder(set), @folder.subfolder(apart_name))

  // A set has the target's permissions, which may be read-only.
  if file_details.metadata_of(from).mode & 0o200 == 0 {
    file_details.set_metadata(from, mode: 0o700)
  }

  while not @folder.remove_folder_if_empty(set) {
    for name in from.list_names() {
      from.rename_new(name, name, durable: false, into: apart) catch e {
        if e.reason is :missing { continue }
        fail e
      }

      if is_saved_by_pick(apart, name, edit @known) {
        apart.remove(name, durable: false)
      } else {
        give_back(apart, name, @parent.subfolder(@target))
      }
    }
  }

  _ = @folder.remove_folder_if_empty(apart_name)
}

// If its name is taken, it gets a number after that.
fn give_back(from: io.Folder, name: Str, to: io.Folder) {
  var new_name = Text(name), number = 1
  loop {
    from.rename_new(name, new_name, into: to) catch io.Error { reason: :exists, .. } {
      number += 1
      ending = ".{number}"
      new_name = "{name.first_bytes(max_name_bytes - ending.size)}{ending}"
      continue
    }

    return
  }
}

fn Stage.close(take self) {
  @clear_sets()
  _ = file_trees.remove_stale_trees_in(@folder)
  @folder.remove(lock_name, durable: false)
  (take @lock).close()
  _ = @parent.remove_folder_if_empty(@name, durable: false)
}
