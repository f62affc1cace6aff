// README.md's "Your first repair", step by step.
import test_tabs { css, open_tab }
import server/scenarios { becomes_true, checkpoint }
import ./main { play }
import ./testing/accounts { mailed_code, sign_in_by_form }

test "a newcomer invites a colleague, and the two take a repair to Done" with scenarios, test_tabs {
  set_time_limit(120s)
  play(() => {
    (agata, since) = (open_tab("/"), checkpoint())
    sign_in_by_form(agata, "admin", "a-password")
    agata.click("People")
    agata.click("Invite someone")
    agata.type("Their name", "Kasia")
    agata.type("Their email", "kasia@example.com")
    agata.click("Invite")

    kasia = open_tab("/reset#{mailed_code("kasia", since)}", browser: "private")
    kasia.type("Password", "another-long-password")
    kasia.click("Set password")
    kasia.click("Sign in with it")
    sign_in_by_form(kasia, "kasia", "another-long-password")

    kasia.click("Write up a repair")
    kasia.type("Title", "Zero negative stock")
    kasia.type("What's wrong, and why does it need a hand repair?", "An import ran twice.")
    kasia.type("Script", "UPDATE stock SET qty = 0 WHERE qty < 0;")
    kasia.type("Rows in table 1", "12")
    kasia.click("Send for a trial")

    agata.click(css("nav a", showing: "Desk"))
    agata.click("Zero negative stock")
    agata.type("stock", "12")
    agata.type("Where you tried it", "Staging")
    agata.click("Record the trial")
    agata.click("Approve version 1")

    expect becomes_true(15s, () => kasia.is_visible("Start the run"))
    kasia.click("Start the run")
    kasia.type("stock", "12")
    kasia.click("Record the run")
    expect kasia.texts(css(".stage")) == ["Done"]
    expect kasia.texts(css(".signer")) == ["Kasia", "Agata", "Agata", "Kasia"]
  })
}
