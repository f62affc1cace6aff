import tasks
import test_tabs { css, open_tab }
import server/scenarios { Checkpoint, TestClient, anonymous, checkpoint, start, wait }
import ./account { UserName }
import ./main { play }
import ./people
import ./reset
import ./testing/accounts { id_of, invited, mailed_code, signed_in }

test "an admin invites someone as a lead, demotes them, and disables them"
    with scenarios, test_tabs {
  play(() => {
    (office, since) = (signed_in("admin").open_tab("/account"), checkpoint())
    office.click("People")
    office.click("Invite someone")
    office.type("Their name", "kasia")
    office.type("Their email", "kasia@example.com")
    office.type("Their role", "lead")
    office.click("Invite")
    anonymous().send(Server.reset.set_password(mailed_code("kasia", since), "a-password"))

    kasia = signed_in("kasia")
    expect kasia.send(Server.people.list()).size == 2
    office.click("Change kasia@example.com")
    office.click("Make developer")
    expect kasia.send(Server.people.list()) fails e and e.kind is :forbidden
    office.click("Change kasia@example.com")
    office.click("Disable")
    expect kasia.send(Server.people.list()) fails e and e.kind is :signed_out
  })
}

test "a lead can't give a role, or change their equals or an admin" with scenarios {
  play(() => {
    ((kasia, _), _) = (invited("kasia", :lead), invited("piotr", :lead))
    inviting = Server.people.invite("olek", "olek@example.com", :lead)
    expect kasia.send(inviting) fails e and e.kind is :forbidden
    for person in kasia.send(Server.people.list()) {
      expect kasia.send(Server.people.set_disabled(person.id, true)) fails e
        and e.kind is :forbidden
    }
  })
}

test "an admin can disable another, even the first, but not themselves" with scenarios {
  play(() => {
    ((kasia, kasia_id), first) = (invited("kasia", :admin), signed_in("admin"))
    kasia.send(Server.people.set_disabled(id_of(kasia, "admin"), true))
    expect first.send(Server.people.list()) fails e and e.kind is :signed_out
    expect kasia.send(Server.people.set_disabled(kasia_id, true)) fails e and e.kind is :forbidden
  })
}

// The history shows people by their names, so changing one would rewrite it.
test "someone who has joined can't be renamed by a second invitation, or removed" with scenarios {
  play(() => {
    ((kasia, kasia_id), admin) = (invited("kasia"), signed_in("admin"))
    expect admin.send(Server.people.invite("Someone else", "kasia@example.com", :lead)) fails _
    expect admin.send(Server.people.withdraw(kasia_id)) fails _
    me = kasia.send(Server.account.me())
    expect me.name == "kasia" and me.role is :developer
  })
}

test "the first admin has the name that the settings give" with scenarios {
  play(() => {
    expect signed_in("admin").send(Server.account.me()).name == "Agata"
  })
}

// Everyone's name, by their address.
fn listed(staff: TestClient) -> Map<Text, Text> {
  Map.of(staff.send(Server.people.list()), person => (copy person.email, copy person.name))
}

// Mail is sent in the background, so this gives it time.
fn mails_sent(since: Checkpoint) -> Int {
  wait(1m)
  since.outgoing_calls("MAIL").size
}

test "a lead can't send an invitation, send it again or withdraw it" with scenarios {
  play(() => {
    (agata, (marta, _)) = (signed_in("admin"), invited("marta", :lead))
    (inviting, since) = (Server.people.invite("Ola", "ola@example.com", :developer), checkpoint())
    expect marta.send(inviting) fails e and e.kind is :forbidden
    expect listed(agata).size == 2 and mails_sent(since) == 0

    agata.send(inviting)
    code = mailed_code("ola", since)
    expect marta.send(inviting) fails e and e.kind is :forbidden
    expect marta.send(Server.people.withdraw(id_of(marta, "ola"))) fails e and e.kind is :forbidden
    expect mails_sent(since) == 1
    anonymous().send(Server.reset.set_password(code, "a-password"))
    expect signed_in("ola").send(Server.account.me()).name == "Ola"
  })
}

test "a lead is offered nothing to do with invitations, but disables and enables a developer"
    with scenarios, test_tabs {
  play(() => {
    (agata, (marta, _), _) = (signed_in("admin"), invited("marta", :lead), invited("piotr"))
    agata.send(Server.people.invite("Ola", "ola@example.com", :developer))
    tab = marta.open_tab("/people")
    expect not tab.is_visible("Invite someone")
    tab.click("Change ola@example.com")
    expect tab.is_visible("Disable") and not tab.is_visible("Withdraw the invitation")
    tab.press("escape")

    tab.click("Change piotr@example.com")
    tab.click("Disable")
    expect tab.is_visible("Disabled")
    tab.click("Change piotr@example.com")
    tab.click("Enable")
    expect signed_in("piotr").send(Server.account.me()).name == "piotr"
    expect open_tab("/").is_visible("No account? Ask an admin to invite you.")
  })
}

const name_is_taken = "Someone already has that name. Add a surname or an initial."

// Invites a developer at `mailbox`@example.com.
fn invite_as(name: UserName, mailbox: Str, admin: TestClient) {
  admin.send(Server.people.invite(name, "{mailbox}@example.com", :developer))
}

// The same, after which they choose a password.
fn join_as(name: UserName, mailbox: Str, admin: TestClient) {
  since = checkpoint()
  invite_as(name, mailbox, admin)
  anonymous().send(Server.reset.set_password(mailed_code(mailbox, since), "a-password"))
}

test "the form refuses a colleague's name, even once they're disabled" with scenarios, test_tabs {
  play(() => {
    agata = signed_in("admin")
    join_as("Kasia Nowak", "kasia", agata)
    (tab, since) = (agata.open_tab("/people"), checkpoint())
    tab.click("Invite someone")
    for i, name in ["Kasia Nowak", "kasia nowak", " Kasia  Nowak "] {
      tab.type("Their name", name)
      tab.type("Their email", "new{i}@example.com")
      tab.click("Invite")
      expect tab.has_text(css("dialog form"), name_is_taken)
    }

    expect listed(agata).size == 2 and mails_sent(since) == 0
    tab.type("Their name", "Kasia Nowak-Wilk")
    tab.click("Invite")
    expect listed(agata).get("new2@example.com") == "Kasia Nowak-Wilk" and mails_sent(since) == 1

    agata.send(Server.people.set_disabled(id_of(agata, "kasia"), true))
    expect invite_as("Kasia Nowak", "new3", agata) fails e and e.message == name_is_taken
  })
}

test "an invitation holds its name until it's withdrawn, and can be sent again under it"
    with scenarios {
  play(() => {
    agata = signed_in("admin")
    join_as("Piotr", "piotr", agata)
    invite_as("Łukasz", "lukasz", agata)
    expect invite_as("ŁUKASZ", "other", agata) fails e and e.message == name_is_taken
    invite_as("Lukasz", "other", agata)

    wait(1m)
    since = checkpoint()
    invite_as("Łukasz", "lukasz", agata)
    expect invite_as("Piotr", "lukasz", agata) fails e and e.message == name_is_taken
    expect listed(agata).get("lukasz@example.com") == "Łukasz" and mails_sent(since) == 1

    agata.send(Server.people.withdraw(id_of(agata, "lukasz")))
    invite_as("Łukasz", "third", agata)
    expect listed(agata).get("third@example.com") == "Łukasz"
  })
}

// Each row is one name, in four spellings. The last has no-break spaces and separate accents, as
// pasted text may. Different rows are different names, however alike.
const spellings: List<List<UserName>> = [
  ["Agata", "AGATA", " agata  ", "Agata\u{a0}"],
  ["Łucja Żak", "ŁUCJA ŻAK", "  łucja   żak ", "Łucja\u{a0}Z\u{307}ak"],
  ["Lucja Zak", "LUCJA ZAK", "lucja  zak", "Lucja \u{a0}Zak"],
  ["ŁucjaŻak", "ŁUCJAŻAK", " łucjażak", "ŁucjaZ\u{307}ak"],
]

type Pick = Int where 0 <= it <= 3
type Mailbox = first | second | third
type Sequel = nothing | join | disable | withdraw
data Attempt { mailbox: Mailbox, name: Pick, spelling: Pick, sequel: Sequel }
data Account { name: Pick, spelled: Text, is_closed: Bool = false }

test "an invitation is refused just when another account has its name" (attempts: [Attempt; 8])
    with scenarios {
  set_time_limit(2m)
  play(() => {
    agata = signed_in("admin")
    var accounts = Map<Text, Account>()
    accounts["admin"] = Account { name: 0, spelled: "Agata", is_closed: true }
    for attempt in attempts {
      (mailbox, spelled) = (attempt.mailbox.name, spellings[attempt.name][attempt.spelling])
      since = checkpoint()
      if accounts.get(mailbox)?.is_closed == true {
        expect invite_as(spelled, mailbox, agata) fails _ and mails_sent(since) == 0
      } else if accounts.any((other, it) => other != mailbox and it.name == attempt.name) {
        expect invite_as(spelled, mailbox, agata) fails e and e.message == name_is_taken
        expect mails_sent(since) == 0
      } else {
        invite_as(spelled, mailbox, agata)
        expect mails_sent(since) == 1
        is_closed = attempt.sequel is :join | :disable
        accounts[mailbox] = Account { name: attempt.name, spelled, is_closed }
        match attempt.sequel {
          :nothing => {}
          :join =>
            anonymous().send(Server.reset.set_password(mailed_code(mailbox, since), "a-password"))
          :disable => agata.send(Server.people.set_disabled(id_of(agata, mailbox), true))
          :withdraw => {
            agata.send(Server.people.withdraw(id_of(agata, mailbox)))
            _ = accounts.swap_remove(mailbox)
          }
        }
      }

      names = listed(agata)
      expect names.size == accounts.size
      expect accounts.all((it, account) => names.get("{it}@example.com") == account.spelled)
    }
  })
}

test "of three invitations at once under one name, just one is sent" with scenarios {
  set_time_limit(2m)
  play(() => {
    agata = signed_in("admin")
    simulate(only: [], () => {
      since = checkpoint()
      statuses = tasks.map_index(3, i => {
        inviting = Server.people.invite(spellings[1][i], "new{i}@example.com", :developer)
        agata.post_call(inviting).status()
      })

      expect statuses.sorted() == [200, 400, 400]
      expect listed(agata).size == 2 and mails_sent(since) == 1
    })
  })
}

test "the settings add an admin under a name that's taken, and its other owner carries on"
    with scenarios {
  play(() => {
    invite_as("Ola", "ola", signed_in("admin"))
    wait(1m)
    start(["ADMIN_NAME=Ola", "ADMIN_EMAIL=rescue@example.com"])
    rescuer = signed_in("rescue")
    expect rescuer.send(Server.account.me()).name == "Ola"
    expect invite_as("Ola", "third", rescuer) fails e and e.message == name_is_taken

    join_as("Ola", "ola", rescuer)
    expect signed_in("ola").send(Server.account.me()).name == "Ola"
  })
}
