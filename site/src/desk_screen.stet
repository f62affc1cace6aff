// The first screen.
import ./layout { Shell }

view Desk() at "/" in Shell {
  <title>"Desk"</title>
  <main class="flow"><h1>"Desk"</h1></main>
}
