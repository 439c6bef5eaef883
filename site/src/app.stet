import widgets/tooltips
import ./speaker { Speaker, WebAudio }
import ./stage { Stage }
import ./transport { Transport }

with Speaker = WebAudio {}

view Page() {
  <main class="dark">
    <header>
      <hgroup>
        <h1>"Evening Elevator Arpeggios"</h1>
        <p>"Elevators chime where they stop, and lit windows hold the chord."</p>
      </hgroup>
    </header>
    <Transport/>
    <Stage/>
    <tooltips.Tooltips/>
  </main>
}
