// The first screen.
import ./shell { Shell }

view BoardScreen() at "/" in Shell {
  <h1>"Runs"</h1>
  <p class="empty">"Nothing is running."</p>
}
