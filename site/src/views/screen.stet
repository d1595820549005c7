// The canvas with its tabs above it and its controls below.
import widgets/tabs
import ../replay { Vantage }
import ./controls { Controls, Ticker, WeekPicker }
import ./cutoff { CutoffSlider }
import ./stage { Stage }

pub view Screen() {
  <section id="screen" class="panel screen" aria-label="The sky">
    <div class="screen-bar">
      <tabs.Tabs
        id="sky"
        aria-label="Views"
        items={Vantage.all}
        selected={replay.vantage}
        on.select={replay.look_at(value)}
      >
        view label(vantage) { {vantage.label} }
      </tabs.Tabs>
      <CutoffSlider/>
    </div>
    <tabs.Panel id="sky" class="picture">
      <Stage/>
      if replay.vantage == :office { <Ticker/> }
      if replay.vantage == :calendar { <WeekPicker/> }
    </tabs.Panel>
    <Controls/>
    <p class="hint muted">{hint_for(replay.vantage)}</p>
  </section>
}

table hint_for(vantage: Vantage) -> Str {
  :office => "Each voice adds its color to the cloud. The faster the messages, the taller and darker it grows."
  else    => "Pick a cloud to see who started it and who ended it, then press Play to watch it."
}
