import io
import system { FakeDisk }
import tasks

with Fs, Disk, FileInfo, FileControl = FakeDisk.new()

test "the scratch folder is removed, even long after the work was canceled" {
  path = create_scratch("/tmp")
  io.make_folders("{path}/run/shop")
  tasks.limit_waits(1s, () => {
    tasks.uncanceled(forever, () => { _ = tasks.sleep(1m) })
    remove_scratch(path)
  })

  expect io.list_names("/tmp") == []
}
