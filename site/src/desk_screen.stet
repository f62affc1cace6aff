// The first screen.
import icons { Icon }
import ./layout { Shell }

view Desk() at "/" in Shell {
  <title>"Desk"</title>
  <main class="flow">
    <header>
      <h1>"Desk"</h1>
      <a class="button primary" href="/new"><Icon name={icons.plus}/>"Write up a repair"</a>
    </header>
  </main>
}
