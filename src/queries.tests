import tasks
import server/scenarios { set_disk_fault, start, wait }
import ./client { accept, close_period, load_new, reconnect, send, with_factory }

with scenarios

// Leaves a closed period and an open one in the store's files, with none of their rows cached.
fn save_and_restart() {
  load_new(List.filled_by(100, i => "BUNDLE C{i} polo 100"))
  load_new(List.filled_by(1_000, i => "TICKET U{i} ann 2027-01-04 C{i / 10} collar 1"))
  close_period(1)
  load_new(List.filled_by(1_000, i => "TICKET V{i} ann 2027-01-11 C{i / 10} body 11"))
  accept("DEDUCT bo 2027-01-11 apron 6")
  wait(2m)
  start([])
  reconnect()
}

test "a read that the store gives up on is answered once the store can do it" {
  request = each(
    "OPERATION C50 body",
    "DISPUTES 2",
    "SLIP 1 ann",
    "SLIP 2 ann",
    "REVIEW 1",
    "REVIEW 2",
    "OWED 1",
    "OWED 2",
  )
  with_factory(() => {
    save_and_restart()
    set_disk_fault(:stalled("data/store"))
    (reply, _) = tasks.all(
      () => send("carl", request, patience: 5m),
      () => {
        wait(70s)
        set_disk_fault(:ok)
      },
    )

    expect not reply.starts_with("ERR") and reply == send("carl", request)
  })
}
