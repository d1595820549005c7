import widgets/toasts
import widgets/tooltips
import ./replay
import ./report { Report }
import ./station
import ./views/bulletin { Bulletin }
import ./views/cutoff { PauseChart }
import ./views/paste { PasteDialog }
import ./views/rainmakers { Rainmakers }
import ./views/screen { Screen }
import ./views/storm_card { StormCard }
import ./views/storm_log { StormLog }

// The clipboard gets nothing but the weather report.
claim before Clipboard.write(text) { Report.plain_text returned text }

view Page() {
  <main class="dark">
    <Masthead/>
    <div class="split-row">
      <Screen/>
      <div class="sidebar"><StormCard/><Bulletin/></div>
    </div>
    <div class="split-row"><Rainmakers key={station.edition}/><PauseChart/></div>
    <StormLog key={station.edition}/>
    <tooltips.Tooltips/>
    <toasts.ToastList/>
  </main>
}

view Masthead() {
  var is_pasting = false

  fn return_to_sample() {
    replay.start_over()
    station.show_sample()
  }

  <header class="masthead">
    <hgroup>
      <h1>"Group Chat " <em>"Weather Report"</em></h1>
      <p>"Who starts the downpours, and who ends them."</p>
    </hgroup>
    <div class="row">
      if station.is_sample {
        <span class="muted">"This office is made up."</span>
      } else {
        <button class="ghost" on.click={return_to_sample()}>"Back to the sample"</button>
      }
      <button class="primary" on.click={@is_pasting = true}>"Paste your chat"</button>
    </div>
  </header>
  if @is_pasting { <PasteDialog on.close={@is_pasting = false}/> }
}
