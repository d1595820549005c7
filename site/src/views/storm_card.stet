// The facts about the current storm.
import ../replay
import ../rules/kinds { kind_of, voices }
import ../rules/pauses { pauses_in }
import ../station
import ../wording
import ./person { Person }

pub view StormCard() {
  live storm = replay.storm
  live number = replay.spot.storm + 1

  <section class="panel storm" aria-label="This storm">
    <p class="kicker">"Storm {@number} of {station.weather.storms.size}"</p>
    <h2>"{kind_of(@storm).label}, {@storm.messages.size.with_noun("message", "messages")}"</h2>
    <dl>
      <div><dt>"Started by"</dt><dd><Person person={@storm.first().sender}/></dd></div>
      <div><dt>"Ended by"</dt><dd><Person person={@storm.last().sender}/></dd></div>
      <div>
        <dt>"Began"</dt><dd>{wording.moment(@storm.first().at, station.chat.has_dates)}</dd>
      </div>
      <div><dt>"Lasted"</dt><dd>{wording.span(@storm.seconds())}</dd></div>
      <div><dt>"Voices"</dt><dd>"{voices(@storm.messages).size}"</dd></div>
      <div>
        <dt>"Longest pause"</dt>
        <dd>{pauses_in(@storm.messages).max().map(wording.span) else "none"}</dd>
      </div>
    </dl>
  </section>
}
