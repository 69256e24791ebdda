import system { FakeDisk }

with OutFolder = Holder.new(), Fs, Disk, FileInfo, FileControl = FakeDisk.new()

fn is_held(folder: Path) -> Bool {
  _ = io.lock("{folder}/", 0s) catch io.Error { reason: :busy, .. } { return true }
  false
}

test "during a long save, even while stopping, both the old folder and the new one are held" {
  time_to_stop = each(1s, 1h)
  tasks.limit_waits(time_to_stop, () => hold_during("out", () => {
    tasks.uncanceled(forever, () => {
      with_hold("out", _ => {
        _ = tasks.sleep(2s)
        io.rename("out", "old")
        _ = tasks.sleep(5s)
        expect is_held("out") and is_held("old")
      })

      expect is_held("out") and not is_held("old")
      expect save("out", "table", "rows") and Fs.files.keys() == ["out/table"]
    })
  }))
}

test "a table that's already there is kept, even on a disk that can't sync folders" {
  Fs.can_sync_folders = each(true, false)
  hold_during("out", () => {
    expect save("out", "table", "first") and not save("out", "table", "second")
    expect io.read_text("out/table") == "first"
  })
}
