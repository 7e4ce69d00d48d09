// A database's folder, held open. Its files are only found through this, since the path that it was
// opened by may come to lead to another database.
import file_details
import io
import ./sealed { Damaged }

pub table FileName {
  catalog
  next_catalog
  uses_next_catalog
  blocks
  log
  log_length
  touched
}

pub type Folder {
  opened: io.Folder,
  // Where the files that are links lead, inside the folder.
  targets: Map<FileName, Text>,
  // How the files looked when they were opened, for `check_unchanged`. Those that this run writes
  // mustn't be replaced, and those that it watches mustn't change at all.
  written: Map<FileName, io.Stat> = Map(),
  watched: Map<FileName, io.Stat> = Map(),
}

pub fn open(path: Path) -> Folder {
  opened = io.Folder.open_to_edit(path)
  var targets = Map<FileName, Text>()
  for file in FileName.all {
    if opened.stat(file.name)?.kind is some(:link) {
      targets[file] = file_details.resolve_inside_text(path, file.name, :follow)
    }
  }

  Folder { opened, targets }
}

pub fn open_or_create(path: Path) -> Folder {
  io.make_folders(path)
  open(path)
}

// Waits until no other run is using the folder.
pub fn Folder.lock(self) -> io.Lock { @opened.lock() }

fn Folder.path_of(self, file: FileName) -> Str {
  if @targets.get(file) is some(target) { target } else { file.name }
}

pub fn Folder.has(self, file: FileName) -> Bool { @opened.exists(@path_of(file)) }

// Opens a file to read, for a look before anything is changed. Returns none if it's missing.
pub fn Folder.peek(self, file: FileName) -> io.File? {
  @opened.open(@path_of(file)) catch io.Error { reason: :missing, .. } { none }
}

pub fn Folder.damaged(self, file: FileName) -> Damaged {
  Damaged { file: @opened.name_of(file.name) }
}

// Opens a file to read. From now on, `check_unchanged` fails if anybody changes it.
pub fn Folder.open_and_watch(edit self, file: FileName) -> io.File {
  opened = @opened.open(@path_of(file))
  @watched[file] = opened.stat()
  opened
}

// The same, for a file that needn't be read.
pub fn Folder.watch(edit self, file: FileName) { _ = @open_and_watch(file) }

// Makes the file if it's missing.
pub fn Folder.open_to_write(edit self, file: FileName) -> io.File {
  opened = @opened.open_to_write(@path_of(file))
  @written[file] = opened.stat()
  opened
}

// Opens a file that only matters until it's closed, and empties it.
pub fn Folder.open_scratch(self, file: FileName) -> io.File {
  opened = @opened.open_to_write(@path_of(file), durable: false)
  opened.resize(0)
  opened
}

// Fails if another file has taken the place of one that was opened, or if one that's watched
// has been written over. The folder may then hold some other database.
pub fn Folder.check_unchanged(self) {
  for file, before in @written {
    if @opened.stat(@path_of(file))?.is_same_file(before) != true { fail @changed(file) }
  }

  for file, before in @watched {
    if @opened.stat(@path_of(file)) != before { fail @changed(file) }
  }
}

fn Folder.changed(self, file: FileName) -> io.Error { @opened.error(file.name, :changed) }

// Replaces a file, whole or not at all, with the bytes that `fill` passes on. It's a new file, so
// open or watch it next.
pub fn Folder.save_with(self, file: FileName, fill: fn(fn([u8]) fails io.Error) fails io.Error) {
  @opened.save_with(@path_of(file), add => {
    fill(add)
    @check_unchanged()
  })
}

// Saves a new file named `at`, which can later take the place of `file` by a rename.
pub fn Folder.stage(self, file: FileName, contents: [u8], at: FileName) {
  @opened.stage(@path_of(file), contents, at: @path_of(at))
}

// The file that's then named `to` is watched.
pub fn Folder.rename(edit self, from: FileName, to: FileName) {
  @check_unchanged()
  @opened.rename(@path_of(from), @path_of(to))
  @watch(to)
}

pub fn Folder.remove(self, file: FileName) { @opened.remove(@path_of(file)) }

pub fn Folder.make_empty(self, file: FileName) { _ = @opened.open_to_write(@path_of(file)) }
