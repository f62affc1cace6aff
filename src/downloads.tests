import server/scenarios { anonymous }
import ../share/counts { Rows }
import ./main { play }
import ./repairs
import ./write_ups
import ./testing/accounts { invited, team }
import ./testing/samples { recall }
import ./testing/situations { bad_run, busy_week }
import ./testing/steps {
  accept_by, approve_by, edit_script, explain_by, record_by, start_by, tried_correction, try_out,
}

test "a script downloads exactly as it was saved, and only for the team" with scenarios {
  play(() => {
    (kasia, _) = invited("Kasia")
    _ = kasia.send(Server.write_ups.add(recall()))
    edit_script(kasia, 1, "  UPDATE stock SET city = 'Łódź'\t\n")
    reply = kasia.get("/downloads/scripts/1")
    expect reply.body == "  UPDATE stock SET city = 'Łódź'\t\n"
    expect reply.header("content-disposition").contains("repair-1-v2.sql")
    expect kasia.get("/downloads/scripts/2").status() == 404
    expect anonymous().get(each("/downloads/scripts/1", "/downloads/log.csv")).status() == 401
  })
}

test "the spreadsheet has each table's counts, and who signed for them" with scenarios {
  play(() => {
    kasia = busy_week().0
    rows = csv.rows(kasia.get("/downloads/log.csv").body, ';')
    expect rows.size == 13 and rows.all(row => row.size == 20)

    recalled = rows.filter(row => row[0] == "3")
    expect recalled[0][1..4] == ["Pull the recalled cough syrup from sale", "Mismatch", "1"]
    expect recalled[0][4] == kasia.send(Server.repairs.one(3)).fingerprint
    expect recalled[0][5..8] == ["Kasia", "Piotr", "Marta"] and recalled[0][9] == "Kasia"
    expect recalled.map(row => row[11..].join("|")) == [
      "batches|3|3|3|||||",
      "stock|12|12|14|||||",
      "stock_audit|0|0|14|Production has an audit trigger that staging lacks.|The data is correct|Marta||",
    ]
    expect rows.filter(row => row[0] == "7")[0][5..].join("|")
      == "Kasia|Piotr|||||batches|52|49||||||"
  })
}

test "the spreadsheet has the accepted explanation, and each end of a correction's link"
    with scenarios {
  play(() => {
    (kasia, piotr, marta) = bad_run(has_second: true)
    explain_by(kasia, 1, "stock", :needs_correcting, text: "No WHERE.")
    expect csv.rows(kasia.get("/downloads/log.csv").body, ';')[1][15..].join(";") == ";;;;"

    accept_by(marta, 1, "stock")
    explain_by(kasia, 1, "stock", :correct, text: "Nobody accepts this.")
    approve_by(marta, tried_correction(piotr, kasia, 1, [("stock", 2)]))
    start_by(piotr, 3)
    record_by(piotr, 3, [("stock", 2)])
    rows = csv.rows(kasia.get("/downloads/log.csv").body, ';')
    expect rows.map(row => "{row[2]};{row[11]};{row[15..].join(";")}") == [
      "Stage;Table;Explanation;Finding;Accepted by;Corrected by;Corrects",
      "Corrected;stock;No WHERE.;The data needs correcting;Marta;3;",
      "Corrected;batches;;;;;",
      "Approved;stock;;;;;",
      "Done;stock;;;;;1",
    ]
  })
}

test "the spreadsheet has a table that only the trial changed" with scenarios {
  play(() => {
    (kasia, piotr, _) = team()
    _ = kasia.send(Server.write_ups.add(recall()))
    try_out(piotr, 1, [("stock", 12), ("batches", 3), ("audit", 2)])
    rows = csv.rows(kasia.get("/downloads/log.csv").body, ';')[1..]
    expect rows.map(row => row[11..].join("|"))
      == ["stock|12|12||||||", "batches|3|3||||||", "audit|0|2||||||"]
  })
}

test "each count on a repair's page is in the spreadsheet, under its table" with scenarios {
  extras: List<List<(Str, Rows)>> = [[], [("audit", 0)], [("audit", 2)], [("prices", 0)]]
  listed: List<(Str, Rows)> = [("stock", 12), ("batches", 3)]
  play(() => {
    (kasia, piotr, marta) = team()
    for in_trial in extras {
      for in_run in extras {
        number = kasia.send(Server.write_ups.add(recall()))
        try_out(piotr, number, copy listed + in_trial)
        if in_trial.all(((_, rows)) => rows == 0) {
          approve_by(marta, number)
          start_by(kasia, number)
          record_by(kasia, number, copy listed + in_run)
        }

        shown = kasia.send(Server.repairs.one(number))
        sheet = csv.rows(kasia.get("/downloads/log.csv").body, ';')
        own = sheet.filter(row => row[0] == "{number}")
        columns = [shown.expected, shown.trial?.counts else Map(), shown.run?.counts else Map()]
        for i, counts in columns {
          for table, rows in counts {
            expect own.filter(row => row[11] == table).map(row => copy row[12 + i]) == ["{rows}"]
          }
        }
      }
    }
  })
}
