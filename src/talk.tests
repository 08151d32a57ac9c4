import system { FakeDisk }
import server/saved_state_disk

with Fs, Disk, FileInfo, FileControl = FakeDisk.new()

test "a read that can never be done ends in an error" {
  var opened = saved_state_disk.open_in(database, "data")
  opened.fail_reads("B1")
  with saved_state.Store = edit opened {
    started = Clock.monotonic()
    expect answer(:operation(("B1", "collar"))) fails error.Error { status: 503, .. }
    expect answer(:operation(("B2", "collar"))) fails Rejection.no_bundle
    expect Clock.monotonic() - started < 5s
  }
}
