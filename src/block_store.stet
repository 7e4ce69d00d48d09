// A file of 4 KB blocks, which change all together or not at all, by way of a redo log.
//
// A commit adds the new contents of its blocks to the log, syncs that, and only then writes them in
// place. So a crash can only tear a block that the log can write again.
//
// In between, it saves the log's length in a file of its own. The log alone couldn't tell a commit
// that a crash cut off, which never reached the blocks, from one that was damaged afterward.
import io
import ./folders { Folder }
import ./sealed { Damaged, seal_bytes }

pub const block_bytes = 4096 - seal_bytes
const frame_header_bytes = 24
const frame_bytes = frame_header_bytes + block_bytes
const log_length_bytes = 8
const default_checkpoint_frames = 4096

pub type BlockNumber = Size

// One record of the log. Commits are numbered from 0 in each log, and `left` is how many more
// frames this one has.
data Frame { commit: Size, left: Size, block: BlockNumber, contents: List<u8> }

// The methods that take a folder need the one that the store was opened in.
pub type BlockStore {
  blocks: io.File,
  log: io.File,
  // How many of the log's frames the blocks depend on.
  log_length: io.File,
  checkpoint_frames: Size,
  frames: Size = 0,
  commits: Size = 0,
}

fn Frame.encode(self) -> List<u8> {
  var encoded = List<u8>()
  for number in [@commit, @left, @block] { encoded.put_le64(u64(number)) }
  encoded.extend(@contents)
  encoded
}

fn read_frame(log: io.File, position: Size) -> Frame? {
  encoded = try sealed.read(log, position, frame_bytes)
  Frame {
    commit: try Size.of(encoded.load_le64(0)),
    left: try Size.of(encoded.load_le64(8)),
    block: try Size.of(encoded.load_le64(16)),
    contents: copy encoded[frame_header_bytes..],
  }
}

// How many frames at the start of the log belong to whole commits. A crash can only tear the last
// commit, so a bad frame with a later commit after it means that the file was damaged.
fn count_committed_frames(log: io.File) -> Size {
  var committed: Size = 0, commits = 0, is_torn = false
  for position in 0..sealed.count(log, frame_bytes) {
    frame = read_frame(log, position) else {
      is_torn = true
      continue
    }

    if frame.commit != commits { fail Damaged { file: log.name } }
    if frame.left == 0 and not is_torn { (committed, commits) = (position + 1, commits + 1) }
  }

  committed
}

// How many frames the blocks depend on, given how many are `whole`. Fails if the log has lost any.
fn frames_needed(folder: Folder, whole: Size, log_length: Size?) -> Size {
  needed = log_length else whole
  if whole < needed { fail folder.damaged(:log) }
  needed
}

// Fails if `open` would find the log damaged. It changes no file.
pub fn check_log(folder: Folder) {
  whole = if folder.peek(:log) is some(log) { count_committed_frames(log) } else { 0 }
  length = if folder.peek(:log_length) is some(file) { read_log_length(file) } else { none }
  _ = frames_needed(folder, whole, length)
}

// Whether the log has a change to any block after the first `in_use`.
pub fn is_logged_after(folder: Folder, in_use: Size) -> Bool {
  log = folder.peek(:log) else return false
  for position in 0..sealed.count(log, frame_bytes) {
    if read_frame(log, position) is some(frame) and frame.block >= in_use { return true }
  }

  false
}

// Whether any undamaged block after the first `in_use` passes the test.
pub fn has_block_after(folder: Folder, in_use: Size, is_wanted: fn([u8]) -> Bool) -> Bool {
  blocks = folder.peek(:blocks) else return false
  for block in in_use..sealed.count(blocks, block_bytes) {
    if sealed.read(blocks, block, block_bytes) is some(found) and is_wanted(found) { return true }
  }

  false
}

// Opens the store, and finishes any commits that a crash interrupted. The log is emptied whenever
// it reaches `checkpoint_frames` blocks.
pub fn open(
  edit folder: Folder,
  checkpoint_frames: Size = default_checkpoint_frames,
) -> BlockStore {
  var store = BlockStore {
    blocks: folder.open_to_write(:blocks),
    log: folder.open_to_write(:log),
    log_length: folder.open_to_write(:log_length),
    checkpoint_frames,
  }

  folder.check_unchanged()
  length = read_log_length(store.log_length)
  if store.log.size() > 0 or length != 0 { store.recover(edit folder, length) }
  store
}

// Returns none if the length was never saved, or a crash tore it. The log then has to do without.
fn read_log_length(file: io.File) -> Size? {
  encoded = try sealed.read(file, 0, log_length_bytes)
  Size.of(encoded.load_le64(0))
}

fn BlockStore.save_log_length(self, frames: Size) {
  sealed.write(@log_length, 0, u64(frames).le_bytes())
  @log_length.sync()
}

fn BlockStore.recover(edit self, edit folder: Folder, log_length: Size?) {
  committed = frames_needed(folder, count_committed_frames(@log), log_length)

  // A length is only saved once its frames are on disk, so recovery normally takes no more room.
  // Without one, they may read back although their sync failed, and another sync wouldn't save
  // them. Only a new copy is then safe to rely on.
  if log_length is none { @restart_log(edit folder, committed) }
  @redo(0, committed)
  @checkpoint(edit folder)
}

// Replaces the log with a new file that has just its first frames.
fn BlockStore.restart_log(edit self, edit folder: Folder, kept_frames: Size) {
  folder.save_with(
    :log,
    add => @log.read_with(max_bytes: kept_frames * sealed.record_bytes(frame_bytes), add),
  )
  @log = folder.open_to_write(:log)
}

// Writes these frames in place. They have to be on disk already.
fn BlockStore.redo(self, from: Size, to: Size) {
  @save_log_length(to)
  for position in from..to {
    frame = read_frame(@log, position) else fail Damaged { file: @log.name }
    sealed.write(@blocks, frame.block, frame.contents)
  }
}

fn BlockStore.checkpoint(edit self, edit folder: Folder) {
  @blocks.sync()
  folder.check_unchanged()
  @save_log_length(0)
  @restart_log(edit folder, 0)
  (@frames, @commits) = (0, 0)
}

// Leaves the next run nothing to recover. Commits are safe without it.
pub fn BlockStore.close(take self, edit folder: Folder) {
  if @frames > 0 { @checkpoint(edit folder) }
}

pub fn BlockStore.read(self, block: BlockNumber) -> List<u8> {
  sealed.read(@blocks, block, block_bytes) else fail Damaged { file: @blocks.name }
}

// Frees whatever an interrupted `extend` left after the first `in_use` blocks.
pub fn BlockStore.trim(self, in_use: Size) {
  size = in_use * sealed.record_bytes(block_bytes)
  if @blocks.size() > size { @blocks.resize(size) }
  @blocks.sync()
}

// Adds `count` copies of a block after the first `in_use`. It needs no log, since nothing refers to
// the new blocks until it has returned.
pub fn BlockStore.extend(self, in_use: Size, count: Size, contents: [u8]) {
  require contents.size == block_bytes

  for block in in_use..in_use + count { sealed.write(@blocks, block, contents) }
  @blocks.sync()
}

// Passes each of these different blocks to `change`, and saves them all or none. If it fails, only
// opening the store again will tell which, so don't go on using this one.
pub fn BlockStore.commit<E>(
  edit self,
  edit folder: Folder,
  blocks: [BlockNumber],
  change: fn(BlockNumber, edit [u8]) fails E | io.Error | Damaged,
) {
  if blocks.is_empty() { return }
  if @frames >= @checkpoint_frames { @checkpoint(edit folder) }

  folder.check_unchanged()
  for at, block in blocks {
    var contents = @read(block)
    change(block, edit contents)
    frame = Frame { commit: @commits, left: blocks.size - at - 1, block, contents }
    sealed.write(@log, @frames + at, frame.encode())
  }

  @log.sync()
  @redo(@frames, @frames + blocks.size)
  @frames += blocks.size
  @commits += 1

  // It's only saved if these are still the folder's files.
  folder.check_unchanged()
}
