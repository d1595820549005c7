stet 56 sha384:658c0ceddce032c2ec93ad0d6c2df790ca35b82e3f3ce2910de0543e517042ed50e513aa28f6096ac7d51be6bb79e9c1

// The chat never leaves the page, and isn't saved (stet doc NEEDS.pages).
limits site
  // Every page has to list its own site, but the lines below leave this one no way to send there.
  may connect to self
  // An address in a link or a picture could carry the chat off, just as a request could.
  nobody may use Http, Nav, Dom.load, Dom.link
  nobody may use Peers, Messages, Share, Notifications, ClipboardWrite, Log, Console
  // These would keep it on the device.
  nobody may use Storage, Cookies, Credentials, Files except Files.read_text, Files.name
  // These could get round the other lines.
  nobody may use browser.Page, ServiceWorker, AnyScript
  only site/src/views/bulletin may use Clipboard

ui site/
