// When several things stop a step, its person is told of just one.
import server/scenarios
import ./main { play }
import ./write_ups
import ./testing/accounts { signed_in }
import ./testing/samples { expecting }
import ./testing/situations { bad_run }
import ./testing/steps {
  agree_on, approve_by, hand, run_by, start_by, tried, tried_correction, try_out,
}

test "the wrong person is named before the wrong time, and that before a hold" with scenarios {
  play(() => {
    ((kasia, piotr, marta), agata) = (bad_run(), signed_in("admin"))
    _ = marta.send(Server.write_ups.add(expecting([("stock", 5)])))
    expect approve_by(marta, 2) fails e
      and e.message == "Another lead has to approve your own repair."

    hand(marta, 2, "Kasia")
    expect approve_by(kasia, 2) fails e and e.message == "Only a lead can approve a repair."
    expect approve_by(marta, 2) fails e
      and e.message == "You wrote a version of this repair, so someone else has to do that."
    expect approve_by(agata, 2) fails e and e.message == "This version hasn't been tried yet."

    try_out(piotr, 2, [("stock", 5)])
    expect approve_by(agata, 2) fails e and e.message.starts_with("stock is on hold")
    hand(marta, 2, "Piotr")
    expect approve_by(agata, 2) fails e
      and e.message == "Its latest trial is by its author, so someone else has to try it."
  })
}

test "a hold is named before a correction that isn't awaited, and that before one that's running"
    with scenarios {
  play(() => {
    (kasia, piotr, marta) = bad_run(batches: 5, finding: :needs_correcting)
    approve_by(marta, tried_correction(kasia, piotr, 1, [("stock", 2), ("prices", 0)]))
    approve_by(marta, tried_correction(kasia, piotr, 1, [("batches", 2)]))
    start_by(kasia, 3)
    expect start_by(kasia, 2) fails e and e.message.starts_with("Repair #3, another correction")

    agree_on(kasia, marta, 1, "stock", :correct)
    expect start_by(kasia, 2) fails e and e.message.starts_with("Repair #1 awaits no correction")

    approve_by(marta, tried(kasia, piotr, expecting([("prices", 1)])))
    run_by(kasia, 4, [("prices", 2)])
    expect start_by(kasia, 2) fails e and e.message.starts_with("prices is on hold")
  })
}
