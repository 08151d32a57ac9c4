import server/scenarios { close }
import ./client { load, send, sign_in, with_server }

with scenarios

test "a load can be sent again, but can't change what's there" {
  with_server(() => {
    expect load("carl", ["WORKER ann", "", "BUNDLE B1 polo 20"]) == "OK added 2 repeated 0"
    expect load("sue", ["WORKER ann", "BUNDLE B1 polo 20", "WORKER bo"]) == "OK added 1 repeated 2"
    expect load("carl", ["BUNDLE B1 polo 21", "BUNDLE B1 jeans 20"])
      == "row 1 differs\nrow 2 differs\nERR refused"
  })
}

test "each bad row is listed, and none of the load is saved" {
  with_server(() => {
    rows = ["WORKER ann", "WORKER", "BUNDLE B1 polo 0", "BUNDLE B1 polo 10001", "BEGIN"]
    expect load("carl", rows)
      == "row 2 usage\nrow 3 bad_pieces\nrow 4 bad_pieces\nrow 5 not_a_row\nERR refused"
    expect load("carl", ["WORKER ann"]) == "OK added 1 repeated 0"
  })
}

test "only the first hundred bad rows are listed" {
  with_server(() => {
    reply = load("carl", List.filled(150, "WORKER"))
    expect reply.lines().size == 101 and reply.ends_with("row 100 usage\nERR refused")
  })
}

test "a load that isn't committed saves nothing" {
  with_server(() => {
    expect send("carl", "WORKER ann") == "ERR no_load"
    expect send("carl", "COMMIT") == "ERR no_load"

    expect send("carl", "BEGIN") == "OK"
    expect send("carl", "WORKER ann\nROLLBACK") == "OK"

    expect send("carl", "BEGIN\nWORKER ann") == "OK"
    close("carl")

    sign_in("carl", :clerk)
    expect load("carl", ["WORKER ann"]) == "OK added 1 repeated 0"
  })
}
