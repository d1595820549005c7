// The cutoff's slider, and the chart of pauses that shows where it came from.
import ../rules/pauses { cutoffs, histogram }
import ../station
import ../wording { span }

live notch: Int = cutoffs.find(station.weather.cutoff) else panic("the cutoff isn't a round one")

pub view CutoffSlider() {
  <div class="cutoff">
    <span>"A storm ends after a pause of over " <b>{span(station.weather.cutoff)}</b></span>
    <input
      type="range"
      aria-label="Cutoff"
      aria-valuetext={span(station.weather.cutoff)}
      min="0"
      max={cutoffs.size - 1}
      value={@notch}
      on.input={station.choose_cutoff(value)}
    />
    <button
      class="ghost small"
      disabled={station.weather.cutoff == station.usual_cutoff}
      on.click={station.choose_cutoff(none)}
    >
      "Reset"
    </button>
  </div>
}

pub view PauseChart() {
  // Tab stops at this bar alone, and the arrow keys go on to the others.
  var tab_stop = 0

  live counts = histogram(station.pauses)
  live tallest = F64(max(@counts.max() else 0, 1)).sqrt()

  fn focus_bar(bar: Int) {
    if not (0 <= bar < @counts.size) { return }
    @tab_stop = bar
    Window.focus("bar-{bar}")
  }

  <section class="panel pauses">
    <p class="kicker">"The barometer"</p>
    <h2>"How long you leave it"</h2>
    <div class="bars">
      for i, count in @counts key i {
        label = "{range_name(i)}: {count.with_noun("pause", "pauses")}"
        <div
          id="bar-{i}"
          class.lull={i > @notch}
          class.edge={i == @notch}
          role="img"
          aria-label={label}
          data-tip={label}
          tabindex={if i == @tab_stop { 0 } else { -1 }}
          on.keydown.left.prevent={focus_bar(i - 1)}
          on.keydown.right.prevent={focus_bar(i + 1)}
        >
          // The heights are square roots, or the replies would dwarf the lulls.
          <span style.height="{(F64(count).sqrt() / @tallest * 100.0).round()}%"></span>
          if i == @notch { <b>{span(cutoffs[i])}</b> }
          if i % 5 == 1 { <small>{span(cutoffs[i])}</small> }
        </div>
      }
    </div>
    <p class="legend"><span>"Within a storm"</span><span class="lull">"Between storms"</span></p>
    <p class="muted lesson">{lesson()}</p>
  </section>
}

fn range_name(bar: Int) -> Text {
  if bar == 0 { return "Up to {span(cutoffs[0])}" }
  limit = cutoffs.get(bar).map(cutoff => ", up to {span(cutoff)}") else ""
  "Over {span(cutoffs[bar - 1])}{limit}"
}

fn lesson() -> Text {
  learned = station.rhythm
    else return "These pauses are too few or too alike to learn from, so Reset gives a cutoff of {span(station.usual_cutoff)}."

  "The usual pause is {span(learned.reply)} within a conversation and {span(learned.lull)} "
    + "between two, so the learned cutoff is {span(learned.cutoff)}."
}
