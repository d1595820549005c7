# Group Chat Weather Report

Replays a group chat as storms over a little office, and shows who starts the downpours and who ends them. It's written in Stet, whose pages are experimental, and it has only been tried in Chromium.

    stet run --watch    # serves it at http://127.0.0.1:8080
    stet prove          # proves the claims
    stet test           # runs the tests, of which the page's need Chromium

## Using it

The page opens on a made-up office. Press **Paste your chat**, and paste or open your own, with a line for each message. Any one of these layouts works, and the dialog tells you which lines it will leave out. Nothing is sent anywhere, or saved.

    2027-01-04 09:02 Priya
    Priya  9:02 AM
    [04/01/2027, 09:02:11] Priya: Morning!
    2027-01-04T09:02:11Z,Priya

- **Replay** plays each storm, with lightning jumping from one speaker to the next. Each voice adds a tower in its color to the cloud, and a faster storm is taller and darker.
- **Calendar** hangs a week's clouds on their days and hours, and **By kind** regroups them as monologues, duets and pile-ons. Pick a cloud by a click or the arrow keys, and press Play to watch it.
- **The cutoff** is learned from the chat's pauses. Move its slider to split or merge storms.
- The weather report can be copied back into the chat. Below it are each person's figures, and a log of every storm.

## The rules

These are proved for every list of messages and every cutoff, in site/src/rules:

- Every message belongs to exactly one storm.
- No storm contains a pause longer than the cutoff, and only a longer pause separates two storms.
- Messages are in time order, and equal timestamps keep their pasted order.
- A storm is a duet when exactly two people spoke, and only then. It's a monologue when just one did, and otherwise a pile-on.
- A person's counts of storms started and ended are those of the storms whose first and last message they sent.

These are only tested:

- Reading the pasted text into that list of messages, in its order, and telling which names are the same person.
- Learning the cutoff, and displaying the one that's in use.
- The report's words, the other figures, and the clouds' shapes and places.
- What the page shows. Tests read back its text, and the canvas's pixels for lightning, lit rooms and signs. The rest of the painting was checked by eye.

NOTES.md has the smaller rules.

## The code

In site/src, reading/ turns text into messages, and rules/ turns messages into storms. scene/ lays things out, paint/ draws them, and views/ has the markup. The state is in station.stet (the chat), replay.stet (the playhead) and scenery.stet (the animation).

The page uses Stet's look, data tables, dialog, tabs, toasts, tooltips, icons and uploads. It leaves out these parts:

- extra/zoomable, since the canvas lays itself out to fit, and has nothing more to zoom in on.
- widgets/shortcuts, since the only keys are the canvas's own arrows.
- avatar, since each person has to keep the color that they have on the canvas.
