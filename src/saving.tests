import system

// Other runs replace both pictures between two looks, and the new diagram gets the old print's
// inode.
test "two files aren't taken for one when a disk reuses an inode"
    with Fs, Disk, FileInfo, FileControl = system.FakeDisk.new() {
  io.save("print.ppm", "a print")
  io.save("underside.svg", "a diagram")
  reused = file_details.metadata("print.ppm", follow: true) else panic("it was just saved")
  for _ in 0..3 { FileInfo.stat.answer_next(:ok(reused)) }
  expect not is_one_file("print.ppm", "underside.svg")
}
