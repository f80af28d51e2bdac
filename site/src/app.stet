import ./views/replay { Replay }
import ./views/summary { Summary }

view Page() {
  <main class="page">
    <Summary/>
    <Replay/>
  </main>
}
