# Group Chat Weather Report

Replays a group chat as storms over a little office, and shows who starts the downpours and who ends them. It's written in Stet, whose pages are experimental, and it has only been tried in Chromium.

    stet run --watch    # serves it at http://127.0.0.1:8080
    stet prove          # proves the claims
    stet test           # runs the tests, of which the page's need Chromium

## Using it

The page opens on a made-up office. Press **Paste your chat**, and paste or open your own. The dialog tells you which lines it will leave out. Nothing is sent anywhere, or saved. A straight copy from a work chat works:

    Yesterday
    Priya
      9:02 AM
    Morning!
    9:03
    Anyone there?

So does a line for each message, in any one of these layouts:

    2027-01-04 09:02 Priya
    Priya  9:02 AM
    [04/01/2027, 09:02:11] Priya: Morning!
    2027-01-04T09:02:11Z,Priya

- **Replay** plays each storm, with lightning jumping from one speaker to the next. Each voice adds a tower in its color to the cloud, and a faster storm is taller and darker.
- **Calendar** hangs a week's clouds on their days and hours, and **By kind** regroups them as monologues, duets and pile-ons. Pick a cloud by a click or the arrow keys, and press Play to watch it.
- **The cutoff** is learned from the chat's pauses. Move its slider to split or merge storms. Point at a bar of the pause chart for its count, or reach it by Tab and the arrow keys.
- The weather report can be copied back into the chat. Below it are each person's figures, and a log of every storm.
- **Mute**, beside a person's figures, takes a bot or anyone else out of the storms and the office. They're listed below the table, where **Unmute** brings them back.

## Rules that must always hold

- Every message belongs to exactly one storm, unless its sender is muted.
- A muted sender never starts, ends or adds a voice to a storm.
- Muting never changes the time or the sender of anyone else's message.
- Unmuting everyone brings back exactly the storms that there were at that cutoff.
- No storm contains a pause longer than the displayed cutoff. A pause that equals it stays in the storm.
- Equal timestamps keep their pasted order, also when lines are out of order.
- A storm is called a duet only when exactly two people spoke.
- Each pasted line gives a message its whole sender or its time, or is a heading, blank, or listed as left out. The guesses under Limits are the known exceptions.
- Where most messages are written one way, a quoted log line that's written another way never becomes a sender, or gives a message its date. Limits says when the page can't tell which is which.
- A follow-up always has the sender of the message above it, so it never adds a voice.
- A sender's line that's left out never hands its follow-ups to the person above. Limits says when it can pass for text.
- Changing "Copied on" never moves a line that has its own full date, or changes who sent a message.
- A line that has its own date keeps exactly its written date and time, zones aside.
- A line with just a full date, a time and a name gives exactly that date and name, or is listed as left out, unless the name could pass for part of the time.
- Opening or dropping files never loses a file silently, or replaces the text without offering it back.
- The storms on show are the current chat's, at one of the round cutoffs.
- The chat never leaves the page, and isn't saved. Only the report can be copied, by its button.

## What's proved, and what's tested

The proofs are about calls that finish. That none of them panics is only tested.

**Proved for every list of messages and every cutoff,** in site/src/rules:

- Every message belongs to exactly one storm.
- No storm contains a pause longer than the cutoff, and only a longer pause separates two storms.
- Messages are in time order, and equal timestamps keep their pasted order.
- A storm is a duet when exactly two people spoke, and only then. It's a monologue when just one did, and otherwise a pile-on. The list of a kind's storms has each of them once, and no others.
- A person's counts of storms started and ended are those of the storms whose first and last message they sent. Their monologues are the storms in which nobody else spoke.
- Those picked as starting the most storms, or ending the most, are all who have the highest count, and nobody else.
- A learned cutoff is a round one of at least 2 minutes. It's no shorter than the pause that's given as usual within a conversation, and shorter than the one given as usual between two. That those two are the medians, and that anything is learned at all, are only tested.

**Proved for every paste,** in site/src/reading. **It isn't proved that a paste is read as its writers meant it.** These proofs begin after the page has guessed what each line says, and the guesses are only tested:

- Where each line ends, what its date, time and name are, and whether it's a heading, a follow-up, a quoted line or a message's text.
- Who the members are, meaning the names that count as senders. A wrong guess can leave out every real sender, or make a person of something that was said.
- The paste's zone, its order of day and month, whether its clock is a twelve-hour one, whether its lines need their own date, and whether those with none are dated Today.

Given those guesses, and zones aside, it's proved that:

- Each line is a message, the name above a message's time, a heading, blank, or listed as left out with its number and its text. No line is both a message and left out, and one in which a time was found is always one or the other.
- The messages keep the order of their lines, and each has the time and any sender that were found on its line. Only a line with no date can be twelve hours from that time, and only as a follow-up or on a twelve-hour clock.
- A follow-up has the sender of the last message that was read, and comes 0 to 10 minutes after it. If its real sender's line was left out, that can be the wrong person. Stopping that is only tested.
- A line with its own full date is on that date. One that's dated Today or Yesterday is on the day of "Copied on" or the day before, and one with no year is never after "Copied on". That it's on the latest such date, and the day of any line under a heading, are only tested.
- Changing "Copied on" changes no message's sender, no left-out line, and not the order of day and month. It never moves a line that has its own full date. If the chat is found not to depend on it, it moves nothing.
- If a paste's first date is a heading, the messages above it all come before that day, and the latest is on the day before. Finding that heading and those messages is only tested.
- A line with a name and no date, on the very next line after a message's time, is timed by the rules on ten minutes and twelve hours under Other rules, unless it's dated Today. It never comes more than ten minutes before that message, or a day or more after it. With any line between them, as there is throughout a straight copy from a work chat, its day and its half of the day are only tested.
- A line with a real date, a time and a member's name is never left out, unless it was taken for a quoted one.
- Where lines need their own date, one that has none is never a message. That's never so unless some line has a date, but a single line can be enough.
- In any other paste, a line with just a time and a member's name is never left out if the chat has no dates, or if it's on the very next line after a message's time.
- Two messages are from the same person just when their names match, by Stet's `unicode.name_key`, which ignores case.
- A person's count of messages sent is the number of messages from them, and these add up to the whole chat.

**Proved of the page's state,** in site/src/forecast.stet and app.stet. These go by the messages as they were read, so muting misses any that were credited to someone else.

- The storms and the learned pauses are those of the current chat, less its muted senders' messages. A new chat has nobody muted.
- A muted sender never starts, ends or adds a voice to a storm.
- Each of everyone else's messages is in the storms once, with the time and the sender that it was read with.
- With everyone unmuted, the storms are exactly those that there were at that cutoff before anyone was muted.
- Muting or unmuting changes just that person, and leaves the chat and the cutoff as they were. It's refused only if no message would be left.
- The lists of who is muted and who remains have just those people, in the chat's order. That this is the paste's order is only tested.
- The cutoff in use is one of the round ones. Choosing another leaves the chat, and who is muted, as they were.
- The page writes nothing but a weather report to the clipboard. This trusts Stet's experimental model of a page.

**Proved of the dialog's text,** in site/src/draft.stet. Reading the files, telling which are text, their order and the line ends between them are only tested.

- Opening files either puts all of each in the text, or changes nothing and gives the names of just those that aren't text.
- Text that a file replaces is kept with its chosen order and "Copied on" until the text next changes, and Undo brings them all back. Opening a different file is such a change, so Undo goes back only one step.
- Typing or pasting keeps both choices unless it empties the text. Opening a file resets them.

**Checked by the compiler:** the chat never leaves the page, and isn't saved. package.stet refuses code that makes a request, loads or links to an address, changes the page's own, logs, downloads a file, or uses storage or cookies. It still says `may connect to self`, which Stet requires of every page. The check doesn't cover index.html, style sheets or the browser itself. A test also finds nothing stored after a paste, and nothing left after a reload.

**Only tested:**

- A line comes back with its whole sender and its time, or else is listed as left out. reading/round_trip.tests tries some 40 names with nearly 200 ways to write a date and time, in 17 layouts, and 50 ways with an odd year or zone, and checks the duets of generated chats from their text. It also adds line ends, invisible marks, badges, notices, remarks, stand-ups and headings, and checks that the senders and pauses come back the same. It does so with late lines, twelve-hour clocks, rotas and logs in a message's text, and spare columns too, and reads back generated weeks as six kinds of work chat would copy them. Some lines can be read in two ways, and a wrong reading can miscount the voices, so Limits and REVIEWS.md list the known ones.
- Which cutoff is learned, and that each of the 19 is displayed as the length that it is.
- The report's words, including putting names to those it picked, the other figures, and the clouds' shapes and places.
- Which left-out lines have a time.
- What the page shows, and that its controls pass on the right chat, date, cutoff and person. That includes what muting does to the desks, the colors, the replay and the focus. Tests read back its text, and the canvas's pixels for lightning, lit rooms and signs. The rest of the painting was checked by eye, and so was the lighting of a table's row.

**Checked as it runs:** a chat that's put on show has a message, its dates are real, and the replay stays inside it.

## Other rules

- Times are read to the second, as written. Those with a zone are moved to the first zone in the paste, not counting lines that are left out for want of their own date. A zone is Z, UTC, GMT, an offset, BST, CET, CEST or one of the US's from EST to PDT, and a date goes just before or just after its time.
- Four digits straight after the time are the year of a date that has none, as in `Mon Jan 4 09:02:11 2027`. Outside 1900 to 2099 they're a sender if they have a comma before them, or a colon or another number after. A year of two digits, as in `Jan 4, 27`, is in this century.
- A line is left out if a tab or a bar follows what might be an unknown zone, straight after a time that has no named zone. That's two to five capitals, or the like of `America/New_York`, `Z` or `+03`, so it includes `09:02 JO | hi`.
- A line is also left out if a second zone, or a zone after the date, would join its name. So is one whose date has no year, if a number next to it could be the rest, as in `Ann 4 Jan 27 09:02` and `Jan 4 09:02 IST 2027 Ann`. That catches `Agent 7 Jan 27 09:02` too.
- Names that differ only in case, the width of their spaces or invisible marks are one person, though an emoji or a script keeps its joiners. A name has at most five words and no colon, and the dashes, tildes and separators round it are dropped.
- A line is left out if it's unclear where its name begins or ends, as in `09:02,Lee, Ann`, `09:04,Cy, hello`, `17,Ann,09:02` and `9:02 pm-bot`, or if its sender's cell is empty. So is one with no readable date whose name seems to hold one, even if it's from someone called `Jan 2`.
- A line with only a name, straight above an indented line with only a time and perhaps a date, is one message. That's a layout of its own. If it's left out, both lines are listed.
- A badge is a status emoji, as a picture or a code such as `:palm_tree:`, or `APP`. A line with only badges, perhaps a dash and a date, and a time is read as an indented time, so a bot is known by the name above. A badge on a line by itself is never a name, so the time below it is left out.
- Where senders have their text below them, an unindented line with only a time, bare or in square brackets, is a follow-up: another message from the sender above. It has to fall from 0 to 10 minutes after the message above, both included, even across noon or midnight, and is otherwise left out. Without AM or PM, an hour from 1 to 12 may be in either half of the day.
- Follow-ups are stopped until the next sender by a heading, and by a left-out line with a time that could be a sender's. It could if it has a name, badges aside, or is punctuated like the senders' lines, with more than a space beside its time. So could one with words on just one side of its time, if most have capitals or they end in a tab or two spaces, but not in a word such as "at". An emoji or `(edited)` after the time is passed over, if the line is otherwise like the senders'. One with no words could if it's indented, begins with a separator, or is below a line with a badge or mostly capitals.
- The left-out lines that have a time are listed first, counted apart, and alone have the warning color.
- An undated time that's at most ten minutes earlier on the clock than the message above it stays on that message's day, and is replayed in time order. Any earlier means the next day.
- If no message has AM, PM, or an hour of 0 or above 12, an undated time is read as twelve hours later whenever that puts it from ten minutes before the message above to three hours after it, both included. The hours go round the clock, so `12:05` can be five past midnight, and late lines that go back past the first midnight are on Day 0. Neither this rule nor the one above reaches across a heading.
- An empty cell between tabs after the time is passed over, if it's empty on every line that has a time. A line that has no such cell doesn't fill it. If some line does, the lines that don't are left out.
- A date on a line by itself is a heading, and dates the lines below it. So is a weekday. If a paste has only weekday headings, or no dates at all, days are numbered, and headings are as far apart as their weekdays say.
- Recent dates are real dates, as headings or beside a time, with or without "at". `Today` is "Copied on", and `Yesterday` is the day before. A date with no year is the latest such date on or before "Copied on", whatever weekday is written there. `1/4` counts only beside a time. In a paste with dates, a heading that's only a weekday is the latest such day before "Copied on".
- "Copied on" is shown only when a message's day depends on it, and starts at the device's date. A choice is kept until it's changed or cleared, the text is emptied or a file is opened. It has no say in the order of day and month.
- Where senders have their text below them, the paste has no headings, and some sender has a date beside the time, a sender with only a time is dated Today. On a twelve-hour clock it can still be read as twelve hours later, if that keeps it on that day.
- Where messages have their text below their senders, a message's first line is never a heading or a follow-up, and a weekday alone below the first sender isn't a heading.
- Below the first sender, a day that ends in a colon is text, as in a stand-up, unless the next line that isn't blank begins a member's message. Marks such as `**` may follow the colon.
- Where most of the lines that have a time, a sender and text also have a date of their own, a line without a date is listed as left out. If the paste begins with a sender whose text is on the lines below, a dated line that's quoted in that text isn't counted.
- A line with a time, a name and text is taken to be quoted, and is left out, unless it's written as most messages are. That goes by which side of the time the name is on, the marks between them, and whether there are seconds, and AM or PM. Unless its name is also on a line that matches in every way, it goes too by the shape of the date, and whether there's a zone or a fraction of a second. Today and Yesterday match any of those three. Ways that tie all count.
- In finding how most messages are written, notices aren't counted, and nor are lines with a log's level for a name, such as `ERROR` or `[main] INFO`. If the first message has its text on its line, only such lines are counted. If the first and the last have the same marks and clock, and either has text, theirs is the way.
- A date beside a name that doesn't count doesn't give a paste dates, and isn't its first date. In a paste with any text, it has a say in the order of day and month only if its line is punctuated like the messages, as a notice is.
- If a paste's first date is a heading, the undated messages above it are timed among themselves, with the latest on the day before that heading. If it's beside a time, they're left out, unless they're dated Today. So are those under a heading that isn't a real date.
- 4/1/27 and 4/1 are read in the order that makes most dates real, then that keeps them closest, and otherwise month first. The dialog can change that, and keeps the choice until it's changed again, the text is emptied or a file is opened.
- A file replaces the dialog's text. If there was any, Undo brings it back with its chosen order of day and month and its "Copied on", until the text next changes. Files that are dropped together are joined in the order given, each beginning on a new line. If any isn't text, it's named and nothing changes. Text means UTF-8 with no zero bytes.
- A name counts only if it's on a line that's laid out as most are. That keeps out notices such as "Ann added Bob", but not one that an app writes just as it does a message. Where messages have their text below their senders, the line's punctuation and its use of AM and PM have to match too.
- A lone message is a monologue, which its sender both starts and ends. Three voices are a pile-on at any pace.
- A cutoff is one of 19 round lengths from 30 seconds to a day. A learned one is at least 2 minutes, and it's 30 minutes if there's nothing to learn. A new chat resets it.
- The views, figures, log, pause chart and report go by the people who aren't muted, who keep their colors. The last of them can't be muted.
- The list of who is muted gives each one's count of messages. The report's last line names them all, however many there are. Both go by whose first message comes first in the paste.
- After Mute or Unmute, the focus goes to the button that takes its place, or to the other list if none can. The tables keep their sorting and filters, so a log that's filtered to someone who's then muted is empty until that's cleared.
- Muting or unmuting keeps the cutoff and the view, and pauses the replay at its first message. Reset goes to the cutoff that's learned from those who remain.
- Muting has no say in the dialog's text or how it's read. Making the weather again, or going back to the sample, unmutes everyone.
- The usual pauses are medians. The pause chart's bars are drawn to the square roots of their counts.
- A storm's first bolt strikes from the cloud, and so does one between messages from the same desk.
- The office has up to 12 desks, or fewer on a narrow screen. If they run out, the quietest people share the last.
- A cloud has towers for its first 12 voices, and at most 14 puffs in each.
- The calendar puts a storm where it began, starts on Monday, and skips empty weeks.
- By kind shows the biggest storms that fit, up to 80 of a kind, and says so if there are more.
- In the report, people who tie for most starts or ends share the credit. For any other tie, just one is named.
- Opening Calendar or By kind pauses the replay. With reduced motion, the replay waits for Play, and clouds and rain don't drift.

## Limits

Some lines can be read in two ways, and the page guesses. **The sure way round the guesses is to give every line a full date, a time and a name, and nothing else,** as in `2027-01-04 09:02 Priya`. If a name could pass for part of the time, put a comma before it, as in `2027-01-04 09:02,PM Dawn`.

- A wrong guess at an undated line's day can split a conversation, or put two days in one storm. These are the guesses:
  - A time that's over ten minutes earlier means the next day, even under a heading, unless it's read as twelve hours later.
  - A later time means the same day, even `23:59` below `00:02`, below a dated line, or below a heading that can't be read, such as `5 janvier 2027`.
  - `Today` and `Jan 4` go by "Copied on", so an old copy is misdated until that's set. A date with no year is never over a year old, 29 February aside, and a weekday never over a week.
  - Messages above the first heading end on the day before it, even if that day was a quiet one.
  - A sender with only a time is dated Today, even in an app that dates just the first message of each day.
  - Beside a time, `1/2`, `May 5`, `Today` and `Yesterday` are dates, even in `Team 1/2 09:02`. `4.1`, `today` and `Monday` aren't, and nor is a recent date in a cell of its own after a name and a time, as in `Ann,09:02,Today`.
  - A date, `Today` or `Yesterday` that stands alone on a message's second line, or a later one, is a heading. With a colon it's one only as the message's last line, or above a line that passes for a message.
  - Where senders have their text below them, a weekday alone below the first sender is text, as in "I can do", "Monday". So a copy that heads its days with just `Wednesday` has those messages on the wrong day.
- A wrong guess at a sender can miscount a storm's voices. These are the guesses:
  - `Wei Sun 2027-01-03 09:02` is from Wei Sun, unless that day is a Sunday and the paste writes weekdays. It does if every dated line has one, or if most lines do and someone's changes.
  - `Ann Mon 09:02` is from Ann Mon, but is left out if the paste writes weekdays.
  - `09:02 Ann | HR: hi` is from Ann if every line has such a bar, and otherwise from Ann | HR.
  - `09:02, Lee, Ann` is from Lee, `general,09:02,Ann` from general, and `09:02:11,250,Ann` from 250.
  - `09:02 PM Dawn` and `09:02 EST Dawn` are from Dawn, but an unknown word stays in the name, as in `09:02 NZDT Dawn` and `9:02 nachm. - Dawn: hi`. It's the whole sender in `09:02 NZDT: Dawn` and `09:02 Uhr | Dawn`.
  - An unfamiliar date can stay in the name if its year has only two digits, as in `Ann 27年1月4日 09:02`.
  - `09:02 Ann hello` is from Ann hello, and `Ann - hello`, `Ann (edited)` and `@Ann` are other people too.
  - A message that says `How about 12:30` is from How about, if the real senders' lines look just like `Ann 09:02`. If they look like `Ann 1/4 09:02`, that's so only below the last dated one, and with text above and below it.
  - A short line of text above an indented time is a sender, if that's the commonest layout. A name that could be a heading, such as `Friday`, isn't.
  - A line of text with just a member's name and a time is their message, in any layout.
  - A quoted line that's written just as the messages are is a message. So is one with a member's name that differs only in its date, zone or fraction, and one in a list that has nothing to set its text off, as in `08:58 disk full`.
  - A log with no levels can be taken for the chat, if the paste begins with it. So can one that has as many lines as the chat has senders' lines, if it ends the paste, is in a list with no text, or differs only in its dates, zones or fractions. And where exports from two apps are joined, the shorter is left out as if it were quoted.
  - A lone time on a message's second line, or a later one, is a follow-up if it fits. A real follow-up is missed if the message above it has no text.
  - Text such as `How about 12:30` or `10:30 works` seems to have a name and a time, so it stops follow-ups. A sender's line that reads as a sentence doesn't, such as `Kim to 9:02` or `Cy 9:02 via mobile` where the others look like `Ann 9:00`.
- Senders are taken to have their text below them if at least half of them do, and two messages show it. A first line that looks like a heading doesn't show it. Otherwise there are no follow-ups, and nobody is dated Today for want of a date.
- A name on one line, with its time unindented on the next, isn't read. Both are listed as left out, unless the time fits as a follow-up, which gives it to the sender above.

## The code

In site/src, reading/ turns text into messages, and rules/ turns messages into storms. scene/ lays things out, paint/ draws them, and views/ has the markup. draft.stet has the rules of the dialog's text. The state is in station.stet (the chat, who is muted and the weather, which forecast.stet keeps in step), replay.stet (the playhead) and scenery.stet (the animation).

The page uses Stet's look, data tables, dialog, tabs, toasts, tooltips, icons and uploads. It leaves out these parts:

- extra/zoomable, since the canvas lays itself out to fit, and has nothing more to zoom in on.
- A toast for Undo, since the offer has to last until the text changes, and belongs beside that text.
- widgets/shortcuts, since the only keys are the canvas's own arrows.
- avatar, since each person has to keep the color that they have on the canvas.
