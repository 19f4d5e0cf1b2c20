// Keeps the history in a file, so that it outlasts the daemon.
//
// After its header, the file has a line for each change, which begins with a checksum. Changes are
// added at the end in the background, so that no report waits for the disk. Once most of the lines
// are out of date, the file is rewritten.
//
// The folder may be the user's too. So the header is checked before each change to the file, and a
// file that lacks it is moved out of the way.
import crc
import error
import io
import json
import system
import tasks
import ./history { Change, History }
import ./service { Requests }

const header = "progress-board history 1"

// A kill may lose no more than a second's changes.
const save_every = 250ms
const retry_after = 5s

// A small file isn't worth rewriting.
const spare_lines = 1000

// Other tasks get a turn after this many lines of a rewrite.
const lines_per_turn = 256

data Extent { bytes: Int, changes: Int }

pub type Journal {
  folder: Path?,
  lock: io.Lock? = none,
  as_loaded: io.Stat? = none,
  extent: Extent? = none,            // none unless the file has every change that has been taken
  failed_at: MonotonicTime? = none,  // when a save last failed, if none has worked since
  since_draft: List<Change> = [],    // what a rewrite that's under way has yet to add
}

pub fn Journal.new(take folder: Path?) -> Journal { Journal { folder } }

fn Journal.own_folder(self) -> Path {
  @folder else fail error.other("neither BOARD_DIR nor HOME is set")
}

fn Journal.file(self) -> Path { "{@own_folder()}/history" }

// Daemons that have different sockets may still have the same folder for their history.
fn Journal.take_lock(self) -> io.Lock {
  folder = @own_folder()
  io.make_private_folders(folder)
  io.lock("{folder}/history.lock", 0s) catch io.Error { reason: :busy, .. } {
    fail error.other("another daemon keeps its own in {folder.display()}")
  }
}

fn warn(message: Str) { _ = io.report(0, "board: {system.unquoted_line(message)}") }

fn Journal.note_failure(edit self, reason: Str) {
  if @failed_at is none { warn("history can't be saved: {reason}") }
  @failed_at = Clock.monotonic()
}

fn encode(changes: [Change]) -> Text {
  var text = ""
  for change in changes {
    body = json.encode(change)
    text.add("{checksum(body)} {body}\n")
  }

  text
}

fn checksum(body: [u8]) -> Text { Int(crc.crc32(0, body)).hex(8) }

fn decode(line: [u8]) -> Change? {
  (sum, some(body)) = line.cut(' ') else return none
  if sum == checksum(body).bytes { json.try_decode<Change>(try body.utf8()) } else { none }
}

fn has_header(file: io.File) -> Bool {
  file.read_exact(0, header.size + 1) is some(start) and start == "{header}\n".bytes
}

// False if `path` may hold something of the user's, as it may if it can't be read.
fn may_replace(path: Path) -> Bool {
  {
    stat = io.stat(path) else return true
    stat.kind is not :file or stat.size == 0 or has_header(io.open(path))
  } catch _ {
    false
  }
}

// Moves any file of the user's out of the history's place.
fn Journal.make_way(self, path: Path) {
  claim if succeeds { last may_replace(path) returned true }

  var number = 0
  while not may_replace(path) {
    number += 1
    aside: Path = "{@own_folder()}/history.moved.{number}"
    io.rename_new(path, aside) catch e {
      if e.reason is :exists { continue }
      fail error.other("another file has its name, and can't be moved to {aside.display()}: {e}")
    }

    warn("the file named history can't be read as one, so it was moved to {aside.display()}")
  }
}

// Returns as much of the history as can be read, and warns of whatever is wrong.
pub fn Journal.load(edit self) -> History {
  var history = History.new()
  @lock = @take_lock() catch e {
    @note_failure("{e}")
    none
  }

  if @folder is not none {
    @read_into(edit history) catch e { warn("history can't be read: {e}") }
  }

  if @lock is not none {
    @make_way(@file()) catch e { @note_failure("{e}") }
  }

  history
}

fn Journal.read_into(edit self, edit history: History) {
  path = @file()
  @as_loaded = io.stat(path)
  stat = @as_loaded else return
  if stat.kind is not :file { fail io.error(path, :not_file) }  // A pipe would never end.
  var sound = Extent { bytes: 0, changes: 0 }
  io.open(path).each_line(line => {
    if sound.bytes == 0 and line == header.bytes {
      sound.bytes = line.size + 1
    } else if decode(line) is some(change) {
      history.apply(change)
      sound = Extent { bytes: sound.bytes + line.size + 1, changes: sound.changes + 1 }
    }
  })

  if stat.size == 0 or sound.bytes != stat.size {
    if may_replace(path) {
      warn("the history in {path.display()} is damaged, so some or all of it is lost")
    }
  } else if @lock is not none {
    @extent = sound
  }
}

// Saves each change soon after it's made, until this task is canceled.
pub fn Journal.keep_saving(edit self) {
  loop {
    @append(Requests.take_changes())
    is_resting = @failed_at is some(moment) and Clock.monotonic() - moment < retry_after
    if @needs_rewrite() and not is_resting { @rewrite() }
    if tasks.sleep(save_every) is not :woke { return }
  }
}

fn Journal.needs_rewrite(self) -> Bool {
  extent = @extent else return true
  extent.changes > 2 * Requests.history_size() + spare_lines
}

// Saves what's left, once no more requests will be answered.
pub fn Journal.finish(edit self) {
  @append(Requests.take_changes())
  if @extent is none { tasks.uncanceled(forever, () => @rewrite()) }
}

// If this fails, the file is left to be rewritten, which reports any failure that lasts.
fn Journal.append(edit self, changes: [Change]) {
  if changes.is_empty() { return }
  extent = @extent.take() else return
  @extent = tasks.uncanceled(forever, () => add_to(@file(), extent, changes)) catch _ { none }
}

fn add_to(path: Path, extent: Extent, changes: [Change]) -> Extent {
  claim before io.File.write_at(written, _, _) { has_header(written) returned true }

  file = io.open_to_write(path, create: false, durable: false)
  if file.size() != extent.bytes or not has_header(file) { fail file.error(:changed) }
  text = encode(changes)
  file.write_at(extent.bytes, text)
  file.close()
  Extent { bytes: extent.bytes + text.size, changes: extent.changes + changes.size }
}

// Replaces the file with one that has just the history as it stands.
fn Journal.rewrite(edit self) {
  @replace_file() catch e {
    if not tasks.is_canceled() { @note_failure("{e}") }
    return
  }

  @failed_at = none
}

fn Journal.replace_file(edit self) {
  claim before io.rename(_, replaced, _) { last may_replace(replaced) returned true }

  path = @file()
  if @lock is none {
    lock = @take_lock()
    if io.stat(path) != @as_loaded { fail error.other("another daemon has saved its own") }
    @lock = lock
  }

  draft: Path = "{@own_folder()}/history.new"
  {
    extent = @prepare(draft)

    // A check that was canceled would take the daemon's own file for one that can't be read.
    tasks.uncanceled(forever, () => @make_way(path))
    io.rename(draft, path, durable: false)
    @extent = extent
  } catch e {
    as_cleanup(() => io.remove(draft, durable: false)) catch _ {}  // `e` is the one to report.
    fail e
  }
}

// A large draft takes seconds to write. The changes that are made meanwhile go to the old file as
// usual, and then to the end of the draft.
fn Journal.prepare(edit self, draft: Path) -> Extent {
  // With no wait between these two, each change is either in the copy or still to be taken.
  taken = Requests.take_changes()
  history = Requests.copy_history()
  @append(taken)

  @since_draft.clear()
  extent = tasks.cancel_when_with(
    edit self,
    () => write_draft(draft, history),
    journal => {
      while tasks.sleep(save_every) is :woke {
        changes = Requests.take_changes()
        journal.append(changes)
        journal.since_draft.append(changes)
      }
    },
  )

  add_to(draft, extent, replace(edit @since_draft, []))
}

fn write_draft(draft: Path, take history: History) -> Extent {
  io.save_private(draft, "{header}\n")
  var extent = Extent { bytes: header.size + 1, changes: 0 }
  while history.size() > 0 {
    if not tasks.yield_now() { fail io.error(draft, :canceled) }
    extent = add_to(draft, extent, history.remove_oldest(lines_per_turn))
  }

  io.sync(draft)
  extent
}
