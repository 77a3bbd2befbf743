// A change is confirmed and shown only once it's on disk, and a saved round opens as it was.
import server/scenarios { power_loss, set_disk_fault, start, write_bytes }
import ../main {
  ask, last_lines, log_in, model_of, open_round, receive, round_without_last, send, start_on,
  unsized_round, with_new_machine, with_server,
}

with scenarios

test "a round survives a power failure" {
  with_server(() => {
    _ = log_in("ann")
    expect ask("ann", "START 8000000 100") == "OK 1"
    power_loss()
    start([])
    expect log_in("bob").contains("MODEL version=1 valuation=8000000.00")
  })
}

test "a round that an earlier release saved keeps its figures, version and agreements" {
  with_new_machine(() => {
    start_on(each(unsized_round, round_without_last))
    expect log_in("ann") == """
      HELLO ann founder
      MODEL version=6 valuation=11500000.00 pool=10.00 raised=3500000.00 price=1.000000
      ROW ann shares=8000000 percent=53.3333 held=8000000 invested=0.00 bought=0 agreed=no
      ROW eve shares=2000000 percent=13.3333 held=0 invested=0.00 bought=0 agreed=no note=1000000.00 discount=20.00 cap=5000000.00 converted=2000000 by=cap at=0.500000
      ROW ivy shares=3500000 percent=23.3333 held=0 invested=3500000.00 bought=3500000 agreed=yes
      TOTAL shares=15000000 held=8000000 issued=5500000 pool=1500000 agreed=1/3
      END

      """
  })
}

// ## A disk that's slow or failing

test "a change that can't be saved is shown to nobody" {
  with_server(() => {
    open_round()
    set_disk_fault(:full)
    expect send("ann", "POOL 5") == "ERR not_saved\n"
    expect receive("eve") == ""

    set_disk_fault(:ok)
    expect ask("ann", "POOL 7") == "OK 4"
    expect receive("eve").contains("version=4 valuation=8000000.00 pool=7.00")
  })
}

test "a change isn't confirmed or shown while the disk is still syncing it" {
  with_server(() => {
    open_round()
    set_disk_fault(:slow(4s))
    expect write_bytes("ann", "POOL 5\n", 500ms).bytes() == ""
    expect receive("eve") == ""
    expect model_of("bob").contains("MODEL version=3 ")

    expect write_bytes("ann", "", 20s).bytes().starts_with("OK 4\nMODEL version=4 ")
    expect receive("eve").starts_with("MODEL version=4 ")
  })
}

test "a saved command is confirmed while the ones sent with it still wait for the disk" {
  with_server(() => {
    open_round()
    set_disk_fault(:slow(3s))
    first = write_bytes("ann", "POOL 5\nPOOL 6\nPOOL 7\n", 4s).bytes().utf8_lossy()
    expect receive("eve").starts_with("MODEL version=4 ")
    expect first.starts_with("OK 4\nMODEL version=4 ") and not first.contains("OK 5")
  })
}

test "whatever fails, a change is saved with its agreements cleared, or not at all" {
  with_server(() => {
    open_round()
    expect ask("eve", "AGREE 3") == "OK 3"
    reply = simulate(() => ask("ann", "POOL 5"))

    view = model_of("bob")
    if view.contains("version=4 valuation=8000000.00 pool=5.00") {
      expect view.contains("agreed=0/3") and reply != "ERR not_saved"
      expect last_lines(view) == ["LAST ann POOL 5.00"]
    } else {
      expect view.contains("version=3 valuation=8000000.00 pool=0.00")
      expect view.contains("agreed=1/3") and reply != "OK 4"
      expect last_lines(view) == ["LAST ann ADD ivy"]
    }
  })
}
