import io
import tasks
import ./sample

with Fs, Disk, FileInfo, FileControl = sample.disk()

test "the scratch folder is emptied even long after the work was canceled" {
  snapshot = sample.take_snapshot()
  tasks.limit_waits(1s, () => {
    tasks.uncanceled(forever, () => { _ = tasks.sleep(1m) })
    empty(snapshot.scratch)
  })

  expect io.list_names("scratch") == []
}
