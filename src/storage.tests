import sim
import system { FakeDisk }
import tasks
import ./samples { coarse, desk_of, trader, trader_desk }

with Fs, Disk, FileInfo, FileControl = FakeDisk.new()

test "of two copies that save at once, one wins and the other is told" {
  io.save("desk.json", desk_file.encode(desk_of([coarse("A", 0, 0)])))
  desks = [desk_of([coarse("B", 0, 0)]), desk_of([coarse("C", 0, 0)])]
  opened = Storage.open("desk.json")
  outcomes = tasks.map(desks, desk => {
    var storage = copy opened
    storage.keep(desk) catch ChangedElsewhere(_) { return false }
    true
  })

  expect outcomes.count(is_saved => is_saved) == 1
  expect Storage.open("desk.json").saved_desk() == desks[if outcomes[0] { 0 } else { 1 }]
}

test "a failing disk leaves a whole desk, and is never taken for another writer" {
  desks = [desk_of([coarse("A", 0, 0)]), desk_of([coarse("B", 0, 0)]), desk_of([coarse("C", 0, 0)])]
  var storage = Storage.open("desk.json")
  storage.keep(desks[0])
  simulate(() => {
    for desk in desks[1..] {
      storage.keep(desk) catch io.Error(_) {}
    }
  })

  expect desks.has(Storage.open("desk.json").saved_desk())
  last = desks[each(0..3)]
  storage.keep(last)
  expect Storage.open("desk.json").saved_desk() == last
}

test "a desk that has been saved survives a power cut" {
  var storage = Storage.open("desk.json")
  storage.keep(desk_of([coarse("A", 0, 0)]))
  storage.keep(desk_of([coarse("B", 0, 0)]))
  Disk.restart(each(0..9))
  expect Storage.open("desk.json").saved_desk() == desk_of([coarse("B", 0, 0)])
}

test "a copy that only looked leaves another's work alone" {
  var (looking, working) = (Storage.open("desk.json"), Storage.open("desk.json"))
  working.keep(desk_of([coarse("A", 0, 0)]))
  expect looking.keep(Desk()) succeeds
  expect Storage.open("desk.json").saved_desk() == working.saved_desk()
}

test "of two copies that write a removed file again at once, one wins and the other is told" {
  copies = ["A", "B"].map(name => {
    var storage = Storage.open("desk.json")
    storage.keep(desk_of([coarse(name, 0, 0)]))
    storage
  })

  io.remove("desk.json")
  outcomes = tasks.map(copies, opened => {
    var storage = copy opened
    storage.keep(opened.saved_desk()) catch ChangedElsewhere(_) { return false }
    true
  })

  expect outcomes.count(is_kept => is_kept) == 1
  expect Storage.open("desk.json").saved_desk()
    == copies[if outcomes[0] { 0 } else { 1 }].saved_desk()
}

test "a file that can't be read isn't taken for a removed one" {
  var storage = Storage.open("desk.json")
  desk = desk_of([coarse("A", 0, 0)])
  storage.keep(desk)
  Fs.denied = ["desk.json"]
  expect storage.keep(desk) fails io.Error { reason: :denied, .. }
  Fs.denied = []
  expect storage.keep(desk) succeeds
}

test "a desk that's changed back after a failed save keeps its file's own layout" {
  io.save("desk.json", trader)
  var storage = Storage.open("desk.json")
  room = replace(edit Fs.free_bytes, 0)
  expect storage.keep(desk_of([coarse("A", 0, 0)])) fails io.Error { reason: :full, .. }
  Fs.free_bytes = room
  storage.keep(trader_desk())
  expect Fs.files["desk.json"] == trader
}

test "a new desk never takes the place of a file that something else has made" {
  var storage = Storage.open("desk.json")
  io.save("desk.json", trader)
  expect storage.keep(desk_of([coarse("A", 0, 0)])) fails ChangedElsewhere {}
  expect storage.keep(Desk()) fails ChangedElsewhere {}
  expect Fs.files["desk.json"] == trader
}
