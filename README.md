# Group Chat Weather Report

Replays a group chat as storms over a little office, and shows who starts the downpours and who ends them. It's written in Stet, whose pages are experimental, and it has only been tried in Chromium.

    stet run --watch    # serves it at http://127.0.0.1:8080
    stet prove          # proves the claims
    stet test           # runs the tests, of which the page's need Chromium

## Using it

The page opens on a made-up office. Press **Paste your chat**, and paste or open your own, with a line for each message. Any one of these layouts works, and the dialog tells you which lines it will leave out. Nothing is sent anywhere, or saved.

    2027-01-04 09:02 Priya
    Priya  9:02 AM
    [04/01/2027, 09:02:11] Priya: Morning!
    2027-01-04T09:02:11Z,Priya

- **Replay** plays each storm, with lightning jumping from one speaker to the next. Each voice adds a tower in its color to the cloud, and a faster storm is taller and darker.
- **Calendar** hangs a week's clouds on their days and hours, and **By kind** regroups them as monologues, duets and pile-ons. Pick a cloud by a click or the arrow keys, and press Play to watch it.
- **The cutoff** is learned from the chat's pauses. Move its slider to split or merge storms.
- The weather report can be copied back into the chat. Below it are each person's figures, and a log of every storm.

## The rules

The proofs are about calls that finish. That none of them panics is only tested.

**Proved for every list of messages and every cutoff,** in site/src/rules:

- Every message belongs to exactly one storm.
- No storm contains a pause longer than the cutoff, and only a longer pause separates two storms.
- Messages are in time order, and equal timestamps keep their pasted order.
- A storm is a duet when exactly two people spoke, and only then. It's a monologue when just one did, and otherwise a pile-on.
- A person's counts of storms started and ended are those of the storms whose first and last message they sent. Their monologues are the storms in which nobody else spoke.
- Those picked as starting the most storms, or ending the most, are all who have the highest count, and nobody else.
- A learned cutoff is a round one of at least 2 minutes. It's no shorter than the usual pause within a conversation, and shorter than the usual one between two.

**Proved for every paste,** in site/src/reading. These begin once each line has been picked apart. Finding a line's date, time and name is only tested, and so is choosing the paste's zone, its order of day and month, and the names that count as members.

- Each line is a message, a heading, blank, or listed as left out with its number and its text. No line is both a message and left out, and one in which a time was found is never passed over.
- The messages keep the order of their lines, and each has its line's sender and time. Which day a line with no date falls on is only tested.
- A line with a real date, a time and a member's name is never left out.
- Two messages are from the same person just when their names match, by Stet's `unicode.name_key`, which ignores case.
- A person's count of messages sent is the number of messages from them, and these add up to the whole chat.

**Proved of the page's state,** in site/src/forecast.stet and app.stet:

- The storms and the learned pauses are those of the current chat.
- The cutoff in use is one of the round ones. Choosing another leaves the chat as it was.
- The page writes nothing but a weather report to the clipboard. This trusts Stet's experimental model of a page.

**Checked by the compiler:** the chat never leaves the page, and isn't saved. package.stet refuses code that makes a request, loads or links to an address, changes the page's own, logs, downloads a file, or uses storage or cookies. It still says `may connect to self`, which Stet requires of every page. The check doesn't cover index.html, style sheets or the browser itself. A test also finds nothing stored after a paste, and nothing left after a reload.

**Only tested:**

- A line comes back with its whole sender and its time, or else is listed as left out. reading/round_trip.tests tries some 40 names with some 100 ways to write a date and time, in 17 layouts, and checks the duets of generated chats from their text. Some lines can be read in two ways, and a wrong reading can miscount the voices, so NOTES.md lists the known ones.
- Which cutoff is learned, and that each of the 19 is displayed as the length that it is.
- The report's words, including putting names to those it picked, the other figures, and the clouds' shapes and places.
- What the page shows, and that its controls pass on the right chat and cutoff. Tests read back its text, and the canvas's pixels for lightning, lit rooms and signs. The rest of the painting was checked by eye.

**Checked as it runs:** a chat that's put on show has a message, and the replay stays inside it.

NOTES.md has the smaller rules.

## The code

In site/src, reading/ turns text into messages, and rules/ turns messages into storms. scene/ lays things out, paint/ draws them, and views/ has the markup. The state is in station.stet (the chat and its weather, which forecast.stet keeps in step), replay.stet (the playhead) and scenery.stet (the animation).

The page uses Stet's look, data tables, dialog, tabs, toasts, tooltips, icons and uploads. It leaves out these parts:

- extra/zoomable, since the canvas lays itself out to fit, and has nothing more to zoom in on.
- widgets/shortcuts, since the only keys are the canvas's own arrows.
- avatar, since each person has to keep the color that they have on the canvas.
