import system { FakeDisk }

with Fs, Disk, FileInfo, FileControl = FakeDisk.new()

type OpenStore { folder: Folder, store: BlockStore }

// A store of three blocks, which are all zeros.
fn new_store(checkpoint_frames: Size = 99) -> OpenStore {
  var folder = folders.open_or_create("db")
  store = open(edit folder, checkpoint_frames)
  store.extend(0, 3, List.filled(block_bytes, u8(0)))
  OpenStore { folder, store }
}

fn OpenStore.fill(edit self, blocks: [BlockNumber], byte: u8) {
  @store.commit(edit @folder, blocks, (_, edit contents) => contents.fill(byte))
}

fn OpenStore.close(take self) { (take @store).close(edit @folder) }

fn first_bytes() -> List<u8> {
  var folder = folders.open("db")
  store = open(edit folder)
  List.filled_by(3, block => store.read(block)[0])
}

// Leaves two commits in the log, and none of their changes in the blocks.
fn lose_the_writes_of_two_commits() {
  var store = new_store()
  unchanged = copy Fs.files["db/blocks"]
  store.fill([0, 1], 1)
  store.fill([1, 2], 2)
  Fs.files["db/blocks"] = unchanged
}

test "closing empties the log and keeps the commits" {
  var store = new_store()
  store.fill([0, 2], 7)
  store.close()
  expect Fs.files["db/log"].is_empty()
  expect first_bytes() == [7, 0, 7]
}

test "a full log is emptied before the next commit" {
  var store = new_store(checkpoint_frames: 4)
  for byte in u8(1)..=3 { store.fill([0, 1], byte) }
  expect Fs.files["db/log"].size == 2 * 4120
}

test "opening redoes the commits in the log" {
  lose_the_writes_of_two_commits()
  expect first_bytes() == [1, 2, 2]
}

test "a torn last commit is dropped whole" {
  lose_the_writes_of_two_commits()

  // A crash that tears a commit comes before the length is saved for it.
  io.save("db/log_length", sealed.seal(u64(2).le_bytes(), 0))
  frame = each(2, 3)
  Fs.files["db/log"][frame * 4120 + 100] ^= 1
  expect first_bytes() == [1, 1, 0]
}

test "a log whose length was never saved is redone as far as its commits are whole" {
  lose_the_writes_of_two_commits()
  io.remove("db/log_length")
  is_torn = each(false, true)
  if is_torn { Fs.files["db/log"][3 * 4120 + 100] ^= 1 }
  expect first_bytes() == if is_torn { [1, 1, 0] } else { [1, 2, 2] }
}

test "damage before the last commit is reported" {
  lose_the_writes_of_two_commits()
  frame = each(0, 1)
  Fs.files["db/log"][frame * 4120 + 100] ^= 1
  expect first_bytes() fails Damaged { file: "db/log" }
}

test "damage to the last commit isn't taken for a crash once its blocks have changed" {
  var store = new_store()
  store.fill([0, 1], 1)
  store.fill([1, 2], 2)
  Fs.files["db/log"][3 * 4120 + 100] ^= 1
  expect first_bytes() fails Damaged { file: "db/log" }
}

test "a damaged block is reported" {
  new_store().close()
  Fs.files["db/blocks"][5000] ^= 1
  expect first_bytes() fails Damaged { file: "db/blocks" }
}

test "a power cut at any point keeps each finished commit, and no part of another" {
  var store = new_store(checkpoint_frames: 4), finished: u8 = 0
  Disk.power_loss_after = each(0..45)
  {
    for byte in u8(1)..=3 {
      store.fill([0, 1, 2], byte)
      finished = byte
    }
  } catch _ {}

  _ = take store
  Disk.restart(each(0..6))
  [a, b, c] = first_bytes() else panic("there are three blocks")
  expect a == b and b == c and finished <= a <= finished + 1
}

test "a commit whose sync failed isn't half redone, even if the power fails during recovery" {
  var store = new_store()
  Disk.failing_syncs = 1
  expect store.fill([0, 1, 2], 1) fails io.Error { .. }
  _ = take store

  Disk.power_loss_after = each(0..20)
  _ = first_bytes() catch _ {}
  Disk.restart(each(0..6))
  [a, b, c] = first_bytes() else panic("there are three blocks")
  expect a == b and b == c
}

type Harm = changed_byte | cut_short | removed

// `quarters` says how far into the file.
fn damage(path: Str, harm: Harm, quarters: Int) {
  edit contents = Fs.files.get(path) else return
  at = contents.size * quarters / 4
  match harm {
    :changed_byte => if at < contents.size { contents[at] ^= 1 }
    :cut_short => contents.truncate(at)
    :removed => Fs.files.swap_remove(path)
  }
}

test "after a power cut, damage to any one file is reported or costs no commit and no part of one" {
  set_time_limit(120s)
  var store = new_store(checkpoint_frames: 4), finished = 0
  Disk.power_loss_after = each(0..48)
  {
    for byte in u8(1)..=3 {
      store.fill([Int(byte - 1) % 2, Int(byte - 1) % 2 + 1], byte)
      finished += 1
    }
  } catch _ {}

  _ = take store
  Disk.restart(each(0..3))
  damage("db/{each(io.list_names("db"))}", each(Harm.all), each(0, 3))

  states: List<List<u8>> = [[0, 0, 0], [1, 1, 0], [1, 2, 2], [3, 3, 2]]
  found = first_bytes() catch Damaged(_) { return }
  expect states[finished..].first_items(2).has(found)
}
