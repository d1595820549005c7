# Group Chat Weather Report

This web page replays a group chat as storms over a little office. You paste in your chat, and the page learns its usual pauses, divides it into conversations, and shows who starts the downpours and who ends them. The chat is never sent anywhere, or saved.

The page is written in Stet, whose pages are experimental, and it has only been tried in Chromium. Run these commands from this folder:

    stet run --watch    # serves the page at http://127.0.0.1:8080
    stet test           # runs the tests, some of which need Chromium
    stet prove          # proves the claims

## Try it

The page opens on a made-up office. Press **Paste your chat**, paste these lines, and press **Make the weather**.

```
2027-01-04 09:02 Priya
2027-01-04 09:03 Marcus
2027-01-04 09:05 Priya
2027-01-04 11:20 Dev
2027-01-04 11:21 Dev
2027-01-04 14:00 Marcus
2027-01-04 14:01 Jo
2027-01-04 14:02 Priya
```

The page learns that a pause of over 15 minutes ends a storm, and finds three storms on Monday 4 January. Priya and Marcus have a duet at 09:02, Dev has a monologue at 11:20, and Marcus starts a pile-on at 14:00, which Priya ends.

You can also paste a straight copy from a work chat, or open an export or a CSV file. The dialog tells you which lines it will leave out. If anything is misread, give every line a full date, a time and a name, as above.

- **Replay** plays each storm, with lightning jumping from one speaker to the next. Each voice adds a tower in its color to the cloud, and a faster storm is taller and darker.
- **Calendar** hangs a week's clouds on their days and hours, and **By kind** regroups them as monologues, duets and pile-ons. Pick a cloud by a click or the arrow keys, and press Play to watch it.
- **The cutoff** is the longest pause that a storm can have. Move its slider to split or merge storms. Point at a bar of the pause chart for its count, or reach it by Tab and the arrow keys.
- **The weather report** can be copied back into the chat. Below it are each person's figures, and a log of every storm.
- **Mute**, beside a person's figures, takes a bot or anyone else out of the storms and the office. **Unmute**, below the table, brings them back.

## What's proved, and what's tested

**It isn't proved that a paste is read as its writers meant it.** The page guesses each line's date, time and name, which lines are only text, and how the paste's dates and clock are written. Those guesses are only tested, by examples and by writing chats in many layouts and reading them back. [Limits](#limits) has the known ways in which they go wrong.

These are proved, for every call that finishes:

- **Storms.** Every message that isn't muted is in exactly one storm, in time order, and equal times keep their pasted order. No storm has a pause longer than the cutoff, and only a longer pause separates two. A storm is a duet just when two people spoke, and a monologue just when one did.
- **Figures.** Each person's counts of messages, starts, ends and monologues are right, and so is the choice of who started or ended the most.
- **Muting.** A muted sender is in no storm, everyone else's messages stay as they were read, and unmuting everyone brings back the same storms at that cutoff.
- **Reading, given the guesses.** Each line is part of a message, a heading, blank, or listed as left out. A message has the sender that was found on its line, and a follow-up has that of the last message that was read. Zones aside, a message with a full date keeps its date and time. "Copied on" never moves such a message, or changes a sender.
- **The dialog's text.** Opening files either puts all of each in the text, or changes nothing and names those that were found not to be text. Undo brings back what they replaced, until the text next changes.
- **The clipboard** gets nothing but a weather report. This proof trusts Stet's experimental model of a page.

The compiler checks that the code can't send the chat anywhere or store it, by the limits in package.stet. That check doesn't cover index.html, the style sheets or the browser itself.

These are only tested: the day of most lines that have no full date, which cutoff is learned, the report's words, the clouds' shapes and places, what the page shows, what its controls pass on, and that nothing panics. Tests read the canvas's pixels for lightning, lit rooms and signs. The rest of the painting and the styling was checked by eye. As it runs, the page checks that a chat on show has a message, that its dates are real, and that the replay stays inside it.

## The code

In site/src, reading/ turns text into messages, and rules/ turns messages into storms. scene/ lays things out, paint/ draws them, and views/ has the markup. draft.stet has the rules of the dialog's text. The state is in station.stet (the chat, who is muted and the weather, which forecast.stet keeps in step), replay.stet (the playhead) and scenery.stet (the animation).

`read_chat`, in reading/chat.stet, reads a paste in these steps. The files are all in reading/.

1. **Cut each line** at its date and time (cuts.stet), once its spaces and marks have been made plain (plain.stet).
2. **Find each line's sender** (stamps.stet), by the habits of the whole paste (habits.stet). The lines that a message only quotes are set aside (quotes.stet).
3. **Tell text from headings, and find the follow-ups** (labels.stet, bylines.stet and follow_ups.stet). passes.stet runs the steps up to here, and says why they come in this order. They leave a `Line` for each pasted line (lines.stet).
4. **Settle what holds for the whole paste** (chat/settings.stet): whose names count (members.stet), how it's dated (dating.stet), and its zone and clock.
5. **Read the lines in turn** (chat/every_line.stet and chat/reader.stet), making each a message or listing it as left out.
6. **Put the messages on their days** (chat/days.stet). Only this step knows "Copied on".

The tests of reading are in reading/tests, with a file for each subject. Other tests are beside the code that they test. The spec functions and the tests' writer look like copies of the code, but are kept apart from it so that one slip can't change both.

The page uses Stet's look, data tables, dialog, tabs, toasts, tooltips, icons and uploads. It leaves out these parts:

- extra/zoomable, since the canvas lays itself out to fit, and has nothing more to zoom in on.
- A toast for Undo, since the offer has to last until the text changes, and belongs beside that text.
- widgets/shortcuts, since the only keys are the canvas's own arrows.
- avatar, since each person has to keep the color that they have on the canvas.

## Rules that must always hold

- Every message belongs to exactly one storm, unless its sender is muted.
- No storm contains a pause longer than the displayed cutoff. A pause that equals it stays in the storm.
- Equal timestamps keep their pasted order, also when lines are out of order.
- A storm is called a duet only when exactly two people spoke.
- The storms on show are the current chat's, at one of the round cutoffs.
- A muted sender never starts, ends or adds a voice to a storm, and muting never changes the time or the sender of anyone else's message.
- Unmuting everyone brings back exactly the storms that there were at that cutoff.
- Each pasted line gives a message its whole sender or its time, or is a heading, blank, or listed as left out. The guesses under Limits are the known exceptions.
- Where most messages are written one way, a quoted log line that's written another way never becomes a sender, or gives a message its date. Limits says when the page can't tell which is which.
- A follow-up always has the sender of the message above it, so it never adds a voice. A sender's line that's left out never hands its follow-ups to the person above. Limits says when it can pass for text.
- A line that has its own date keeps exactly its written date and time, zones aside.
- A line with just a full date, a time and a name gives exactly that date and name, or is listed as left out, unless the name could pass for part of the time.
- Changing "Copied on" never moves a line that has its own full date, or changes who sent a message.
- Opening or dropping files never loses a file silently, or replaces the text without offering it back.
- The chat never leaves the page, and isn't saved. Only the report can be copied, by its button.

## Other rules

### Names

- A name goes before or after its time, as in `Priya  9:02 AM`, `[04/01/2027, 09:02:11] Priya: Morning!` and `2027-01-04T09:02:11Z,Priya`. It has at most five words and no colon, and the dashes, tildes and separators round it are dropped. Names that differ only in case, the width of their spaces or invisible marks are one person, though an emoji or a script keeps its joiners.
- A name may also be alone on its line, straight above an indented line with only a time and perhaps a date. That's a layout of its own, and if it's left out, both lines are listed. Badges, with perhaps a dash, can stand for the indent. A badge is `APP` or a status emoji, as a picture or a code such as `:palm_tree:`. One on a line by itself is never a name, so the time below it is left out.
- A line is left out if it's unclear where its name begins or ends, as in `09:02,Lee, Ann`, `09:04,Cy, hello`, `17,Ann,09:02` and `9:02 pm-bot`, or if its sender's cell is empty. But an empty cell between tabs after the time is passed over if no line with a time fills it. A line that has no such cell doesn't fill it.
- A line is also left out if part of a date or a zone could join its name:
  - It has no readable date, and its name seems to hold one, even if it's from someone called `Jan 2`.
  - Its date has no year, and a number next to it could be the rest, as in `Ann 4 Jan 27 09:02`, `Jan 4 09:02 IST 2027 Ann` and even `Agent 7 Jan 27 09:02`.
  - It has a second zone, or a zone after the date.
  - Its time has no named zone, and is followed by what might be an unknown one and then a tab or a bar. That's two to five capitals, or the like of `America/New_York`, `Z` or `+03`, so it includes `09:02 JO | hi`.

### Which lines are messages

- A *byline* is a sender's line that has its text below it, as in a straight copy from a work chat. A paste has bylines if at least half of its senders have their text below them, and two messages show it. A first line that looks like a heading doesn't show it.
- A name counts only if it's on a line that's laid out as most are. With bylines, the line's punctuation and its use of AM and PM have to match too. That keeps out notices such as "Ann added Bob", but not one that an app writes just as it does a message.
- Where most of the lines that have a time, a sender and text also have their own date, a line without one is left out. If the paste begins with a byline, a dated line that's quoted in a message's text isn't counted.
- A line with a time, a name and text is taken to be quoted, and is left out, unless it's written as most messages are. That goes by which side of the time the name is on, the marks between them, and whether there are seconds, and AM or PM. Unless its name is also on a line that matches in every way, it goes too by the shape of the date, and whether there's a zone or a fraction of a second. Today and Yesterday match any of those three.
- In finding how most messages are written, ways that tie all count. Notices aren't counted, and nor are lines with a log's level for a name, such as `ERROR` or `[main] INFO`. If the first message has its text on its line, only such lines are counted. If the first and the last have the same marks and clock, and either has text, theirs is the way.

### Follow-ups

- With bylines, an unindented line with only a time, bare or in square brackets, is a follow-up: another message from the sender above. It can't be a message's first line. It has to fall from 0 to 10 minutes after the message above, both included, even across noon or midnight, and is otherwise left out. Without AM or PM, an hour from 1 to 12 may be in either half of the day.
- Follow-ups are stopped until the next sender by a heading, and by a left-out line with a time that could be a sender's. An emoji or `(edited)` after the time is passed over, if the line is otherwise like the senders'. A line could be a sender's in any of these cases:
  - It has a name, badges aside, or is punctuated like the senders' lines, with more than a space beside its time.
  - It has words on just one side of its time, and most have capitals or they end in a tab or two spaces, but not in a word such as "at".
  - It has no words, and is indented, begins with a separator, or is below a line with a badge or mostly capitals.

### Times, zones and years

- Times are read to the second, as written, and a date goes just before or just after its time.
- Times with a zone are moved to the first zone in the paste, not counting lines that are left out for want of their own date. A zone is Z, UTC, GMT, an offset, BST, CET, CEST or one of the US's from EST to PDT.
- Four digits straight after the time are the year of a date that has none, as in `Mon Jan 4 09:02:11 2027`. Outside 1900 to 2099 they're a sender if they have a comma before them, or a colon or another number after. A year of two digits, as in `Jan 4, 27`, is in this century.
- 4/1/27 and 4/1 are read in the order that makes most dates real, then that keeps them closest, and otherwise month first. "Copied on" has no say in that.
- A date beside a name that doesn't count doesn't give a paste dates, and isn't its first date. In a paste with any text, it has a say in the order of day and month only if its line is punctuated like the messages, as a notice is.

### Headings

- A date or a weekday on a line by itself is a heading, and dates the lines below it. If a paste has only weekday headings, or no dates at all, days are numbered, and headings are as far apart as their weekdays say.
- With bylines, a message's first line is never a heading, and nor is a weekday alone below the first sender, as in "I can do", "Monday".
- Below the first sender, a day that ends in a colon is text, as in a stand-up, unless the next line that isn't blank begins a message. Marks such as `**` may follow the colon.
- If a paste's first date is a heading, the undated messages above it are timed among themselves, with the latest on the day before that heading, even if that day was a quiet one. If it's beside a time, they're left out, unless they're dated Today. So are those under a heading that isn't a real date.

### Recent dates

- Recent dates work as headings or beside a time, with or without "at". `Today` is "Copied on", and `Yesterday` is the day before. A date with no year is the latest such date on or before "Copied on", whatever weekday is written there. In a paste with dates, a heading that's only a weekday is the latest such day before "Copied on". So an old copy is misdated until that's set.
- Beside a time, `1/4`, `May 5`, `Today` and `Yesterday` are dates, even in `Team 1/2 09:02`. `4.1`, `today` and `Monday` aren't, and nor is a recent date in a cell of its own after a name and a time, as in `Ann,09:02,Today`. `1/4` alone isn't a heading.
- With bylines, if the paste has no headings and some sender has a date beside the time, a sender with only a time is dated Today. That's so even in an app that dates just the first message of each day. On a twelve-hour clock it can still be read as twelve hours later, if that keeps it on that day.

### Lines with no date

Neither of these rules reaches across a heading.

- A time that's at most ten minutes earlier on the clock than the message above it stays on that message's day, and is replayed in time order. Any earlier means the next day, even under a heading. A later time means the same day, even `23:59` below `00:02`, and even below a dated line.
- But if no message has AM, PM, or an hour of 0 or above 12, a time is read as twelve hours later whenever that puts it from ten minutes before the message above to three hours after it, both included. The hours go round the clock, so `12:05` can be five past midnight, and late lines that go back past the first midnight are on Day 0.

### The dialog

- The left-out lines that have a time are listed first, counted apart, and alone have the warning color.
- "Copied on" is shown only when a message's day depends on it, and starts at the device's date. It can be changed or cleared, and the order of day and month can be changed. Both choices are kept until the text is emptied or a file is opened.
- A file replaces the dialog's text. If there was any, Undo brings it back with both choices, until the text next changes. Files that are dropped together are joined in the order given, each beginning on a new line. If any isn't text, it's named and nothing changes. Text means UTF-8 with no zero bytes.

### Storms and the report

- A lone message is a monologue, which its sender both starts and ends. Three voices are a pile-on at any pace.
- A cutoff is one of 19 round lengths from 30 seconds to a day. A learned one is at least 2 minutes, and it's 30 minutes if there's nothing to learn. A new chat resets it.
- The usual pauses are medians. The pause chart's bars are drawn to the square roots of their counts.
- In the report, people who tie for most starts or ends share the credit. For any other tie, just one is named.

### Muting

- The views, figures, log, pause chart and report go by the people who aren't muted, who keep their colors. The last of them can't be muted. Making the weather again, or going back to the sample, unmutes everyone.
- Muting or unmuting pauses the replay at its first message, and passes the focus to the button that takes the pressed one's place, or to the other list if none can.
- The cutoff, the view and the tables' sorting and filters outlast a mute, so a log that's filtered to someone who's then muted is empty until that's cleared. Reset goes to the cutoff that's learned from those who remain.
- The list of who is muted gives each one's count of messages. The report's last line names them all, however many there are. Both go by whose first message comes first in the paste.

### The picture

- A storm's first bolt strikes from the cloud, and so does one between messages from the same desk.
- The office has up to 12 desks, or fewer on a narrow screen. If they run out, the quietest people share the last.
- A cloud has towers for its first 12 voices, and at most 14 puffs in each.
- The calendar puts a storm where it began, starts on Monday, and skips empty weeks.
- By kind shows the biggest storms that fit, up to 80 of a kind, and says so if there are more.
- Opening Calendar or By kind pauses the replay. With reduced motion, the replay waits for Play, and clouds and rain don't drift.

## Limits

Some lines can be read in two ways, and the page guesses, often with no warning. **The sure way round the guesses is to give every line a full date, a time and a name, and nothing else,** as in `2027-01-04 09:02 Priya`. If a name could pass for part of the time, put a comma before it, as in `2027-01-04 09:02,PM Dawn`.

### Messages on the wrong day, or at the wrong hour

These can split a conversation, or put two days in one storm.

- A date, `Today` or `Yesterday` that stands alone on a message's second line, or a later one, is a heading. So is a version number: `3.11.10` moves the chat to March 2010. One that's no real date, such as `1.0.12`, has the undated messages below it left out, up to the next date. If it's the paste's first date, so are those above it, which can empty the chat.
- A message with no text, such as a picture, takes a heading that's straight below it for its text, so the next day's messages stay on its day. It misses a follow-up in the same way.
- With bylines, a copy that heads its days with just `Wednesday` loses each such heading below the first sender.
- A heading that can't be read joins two days. Examples are `5 janvier 2027`, `Tuesday 5th of January`, `5 Jan 27`, `1/5` and `today`.
- Where days are numbered, a weekday heading that's repeated, as in two copies from one day, skips a week.
- Under a heading, a time that its zone moves across midnight lands a day out, and can take the next lines with it. In a paste that begins in GMT, `00:30 BST` is put at 23:30 on the heading's day, and not on the day before.
- An undated list with its newest line first is spread over days, so `09:40 Ann`, `09:25 Bob` and `09:10 Ann` are on three.
- A line with its own date is never read as twelve hours later, so `Yesterday 1:01` comes before `Yesterday 12:58`.

### Wrong names

These can miscount a storm's voices.

- `Wei Sun 2027-01-03 09:02` is from Wei Sun, unless that day is a Sunday and the paste writes weekdays. It does if every dated line has one, or if most lines do and someone's changes. `Ann Mon 09:02` is from Ann Mon, but is left out if the paste writes weekdays.
- `09:02 Ann | HR: hi` is from Ann if every line has such a bar, and otherwise from Ann | HR.
- `09:02, Lee, Ann` is from Lee, `general,09:02,Ann` from general, and `09:02:11,250,Ann` from 250.
- `09:02 PM Dawn` and `09:02 EST Dawn` are from Dawn, but an unknown word stays in the name, as in `09:02 NZDT Dawn` and `9:02 nachm. - Dawn: hi`. It's the whole sender in `09:02 NZDT: Dawn` and `09:02 Uhr | Dawn`.
- An unfamiliar date can stay in the name if it has no year, or one of only two digits, as in `Ann 4th of January 09:02` and `Ann 27年1月4日 09:02`. Ann is then someone new each day.
- `09:02 Ann hello` is from Ann hello, and `Ann - hello`, `Ann (edited)` and `@Ann` are other people too.

### Text that's taken for a message

- A message that says `How about 12:30` is from How about, if the real senders' lines look just like `Ann 09:02`. If they look like `Ann 1/4 09:02`, that's so only below the last dated one, and with text above and below it.
- A short line of text above an indented time is a sender, if that's the commonest layout. A name that could be a heading, such as `Friday`, isn't.
- A line of text with just a time and a name that counts, such as a rota's `14:00 Ann`, is that person's message in any layout. It can move the messages below it to the next day.
- An agenda in a message, with lines such as `10:00 Intro`, becomes people once it has as many lines as the chat has senders' lines. With more, it replaces the chat.
- A quoted line that's written just as the messages are is a message. So is one with a sender's name that differs only in its date, zone or fraction, and one in a list that has nothing to set its text off, as in `08:58 disk full`.
- A log with no levels can be taken for the chat, if the paste begins with it. So can one that has as many lines as the chat has senders' lines, if it ends the paste, is in a list with no text, or differs only in its dates, zones or fractions.

### Follow-ups that are lost, or go to the wrong person

- A lone time on a message's second line, or a later one, is a follow-up if it fits.
- A name on one line, with its time unindented on the next, isn't read. The name is listed as left out, and so is the time, unless it fits as a follow-up and goes to the sender above.
- Text such as `How about 12:30` or `10:30 works` seems to have a name and a time, so it stops follow-ups. A sender's line that reads as a sentence doesn't, such as `Kim to 9:02` or `Cy 9:02 via mobile` where the others look like `Ann 9:00`.

### Exports and files

- Exports that overlap have their shared messages counted twice. Where exports from two apps are joined, the shorter is left out as if it were quoted.
- A spreadsheet's export in UTF-16, or in Windows-1252 with an accent, is refused as not being text. The dialog doesn't say that saving it as UTF-8 would work.
- Undo goes back only one step, so opening a second file loses the text that the first one replaced.
