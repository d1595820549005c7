// The weather report, with a button to copy it back into the chat.
import icons { Icon }
import widgets/toasts
import ../report { Report }
import ../station

live bulletin = Report(station.chat, station.weather.storms, station.muted)

action copy_report() {
  skip if running

  if await Clipboard.write(@bulletin.plain_text()) {
    toasts.show("Copied. Go and start a storm with it.", kind: :success)
  } else {
    toasts.show("This browser wouldn't copy the report.", kind: :error)
  }
}

pub view Bulletin() {
  <section class="panel bulletin">
    <header>
      <p class="kicker">"And now, the weather"</p>
      <button class="ghost small" on.click={copy_report()}>
        <Icon name={icons.clipboard}/>"Copy"
      </button>
    </header>
    <h2>{@bulletin.headline}</h2>
    <p class="totals">{@bulletin.summary}</p>
    for item in @bulletin.items { <p class="item"><b>"{item.topic}. "</b>{item.text}</p> }
    if @bulletin.footnote is some(footnote) { <p class="item">{footnote}</p> }
  </section>
}
