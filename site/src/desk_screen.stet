// The first screen.
import ../../src/account
import ./layout { Layout }

view Desk() at "/" in Layout {
  live name = await Server.account.my_name()

  <h1><a href="/account">{@name}</a></h1>
  <button on.click={Server.sign_out("/")}>"Sign out"</button>
}
