import file_details
import system { FakeDisk }

with Fs, Disk, FileInfo, FileControl = FakeDisk.new()

const to_cat =
  `{"from":"a@example.com","subject":"Hi","body":"News","recipients":["cat@example.com"]}`

test "a name stays taken if an earlier release left a link in sent/ that leads nowhere" {
  create("data")
  file_details.make_symlink("draft", "data/sent/1.json")
  io.save("data/queue/1.json", to_cat)
  expect standing("data", "1.json") == :name_reused
}
