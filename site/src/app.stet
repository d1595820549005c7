import ./views/screen { Screen }
import ./views/storm_card { StormCard }

view Page() {
  <main class="dark">
    <header class="masthead">
      <hgroup>
        <h1>"Group Chat " <em>"Weather Report"</em></h1>
        <p>"Who starts the downpours, and who ends them."</p>
      </hgroup>
    </header>
    <div class="split-row">
      <Screen/>
      <StormCard/>
    </div>
  </main>
}
