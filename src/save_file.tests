import system { FakeDisk }

with Fs, Disk, FileInfo, FileControl = FakeDisk.new(), Tenancy = Tenant.new()

fn saved_in(file: SaveFile) -> Game { save_format.decode(io.read(file.path)) }

test "a missing file has no game, and then has the last that was saved" {
  file = SaveFile { path: "state/slingshot/game", folder: "state/slingshot" }
  expect file.open() is none
  expect file.save(Game.new(1)) is none and file.save(Game.new(2)) is none
  expect saved_in(file) == Game.new(2)
}

test "a second run is kept off the file, by its name or by a link, even after a save" {
  file = SaveFile { path: "game" }
  file_details.make_symlink("game", "link")
  expect file.open() is none
  if each(false, true) { expect file.save(Game.new(1)) is none }
  second = if each(false, true) { SaveFile { path: "game" } } else { SaveFile { path: "link" } }
  with Tenancy = Tenant.new() { expect second.open() fails Clash(:in_use) }
  expect file.save(Game.new(2)) is none
}

test "a save is tried again, lock and all, once its folder is there" {
  file = SaveFile { path: "saves/game" }
  expect file.open() is none
  for _ in 0..2 {
    expect file.save(Game.new(1)) == "no such file or folder"
    io.make_folders("saves")
    expect file.save(Game.new(1)) is none and saved_in(file) == Game.new(1)
    with Tenancy = Tenant.new() { expect file.open() fails Clash(:in_use) }
    io.remove_tree("saves")
  }
}

test "a run that had no lock doesn't overwrite the game that another has saved meanwhile" {
  file = SaveFile { path: "saves/game" }
  expect file.open() is none
  io.make_folders("saves")
  with Tenancy = Tenant.new() {
    expect file.open() is none and file.save(Game.new(2)) is none
  }

  expect file.save(Game.new(1)) == "another run has saved a game there"
  expect saved_in(file) == Game.new(2)
}

test "a power cut at any point of a save leaves the old game or the new" {
  file = SaveFile { path: "game" }
  expect file.open() is none and file.save(Game.new(1)) is none
  Disk.power_loss_after = each(0..10)
  is_saved = file.save(Game.new(2)) is none
  Disk.restart(each(0..10))
  expect saved_in(file) == Game.new(2) or (not is_saved and saved_in(file) == Game.new(1))
}
