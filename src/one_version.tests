import system { FakeDisk }
import tasks

with Fs, Disk, FileInfo, FileControl = FakeDisk.new()

// Renames a file during each of the first few readings, and returns which reading was kept.
fn kept_reading(renames: Size) -> Int {
  io.save("./0", "text")
  var readings = 0
  read_file(io.open("./0"), () => {
    _ = tasks.sleep(1s)
    if readings < renames { io.rename("./{readings}", "./{readings + 1}") }
    readings += 1
    readings
  })
}

test "a file that's left alone is read just once" { expect kept_reading(0) == 1 }

test "a file whose status changes is read again, but not forever" {
  expect kept_reading(1) == 2 and kept_reading(3) == 4
  expect kept_reading(4) fails Changed {}
}
