import file_details
import system { FakeDisk }

with Fs, Disk, FileInfo, FileControl = FakeDisk.new()

const to_cat =
  `{"from":"a@example.com","subject":"Hi","body":"News","recipients":["cat@example.com"]}`

test "a name stays taken if its batch was a link, which leads nowhere from sent/" {
  create("data")
  io.save("data/queue/draft", to_cat)
  file_details.make_symlink("draft", "data/queue/1.json")
  expect standing("data", "1.json") == :new
  expect mark_sent("data", "1.json", load("data", "1.json").contents) == :left_queue

  io.save("data/queue/1.json", to_cat.replace("cat", "dan"))
  expect standing("data", "1.json") == :name_reused
}
