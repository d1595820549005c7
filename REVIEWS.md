# Reviews

## 8 January 2027, at 958e23a

Tried some 100 pastes through the reader, and every paste below on the page in Chromium. Also tried: 96 steps of muting, cutoffs and views against a separate model, on chats with ties and lines out of order; 300 random steps; a chat of 80,000 messages, which took under 20 seconds from start to finish; the years 0 and 9999; files and Undo; and a phone's width. The storms, the muting and the proved rules all held, and nothing panicked. Every bug is in how a paste is read.

Each piece of code is one line of the paste, and ␣ is a space at its start. The cutoff is 30 minutes.

### Bugs, worst first

1. **One quoted log line replaces the whole chat, if a bot's message comes first.**
   - Input: `Builds`, `APP  8:59 AM`, `failed`, `Ann`, `␣␣9:00 AM`, `why?`, `Bob`, `␣␣9:01 AM`, `it says`, `2027-01-04 08:58:00 ERROR: disk full`, `Ann`, `␣␣9:02 AM`, `thanks`.
   - Right: a duet of 3 messages from Ann and Bob, as it is without the first three lines. README.md says that a dated line that's quoted in a sender's text isn't counted, and that a name counts only if it's laid out as most are.
   - Got: "Found 1 message from ERROR", and a monologue by ERROR. Ann's and Bob's lines are listed as left out. With 200 more messages from them, it's still just that one.

2. **A follow-up is credited to the wrong person, when its sender's line is left out.**
   - Input: `Ann — 9:00 AM`, `hi`, `Bob — 9:01 AM`, `ok`, `Builds`, `APP`, `␣— 9:02 AM`, `failed`, `[9:03 AM]`, `passed`.
   - Right: Bob sent one message, and the one at 9:03 is the bot's or is left out. README.md says that a follow-up has the sender of the message above it. Its limit is for a sender's line that isn't punctuated like the others, and this one is.
   - Got: 3 messages from Ann and Bob, with Bob's second at 09:03. That line isn't listed as left out, and there's no bot to mute.
   - Bob also gets Cy's follow-up in `Ann  9:00 AM`, `hi`, `Bob  9:01 AM`, `ok`, `Cy :tada:  9:02 AM`, `news`, `9:03`, `more`, though a left-out line with a name and a time should stop follow-ups. So he does in `Ann`, `␣␣9:00 AM`, `hi`, `Bob`, `␣␣9:01 AM`, `ok`, `Cy`, `🌴  9:02 AM`, `news`, `9:03`, `more`.

3. **A log or an agenda in one message becomes people, once it has as many lines as the chat has senders' lines.**
   - Input: `Ann  9:00 AM`, `what broke?`, `Bob  9:01 AM`, `2027-01-04 08:00:00 INFO: start`, `2027-01-04 08:00:01 WARN: slow`, `2027-01-04 08:00:02 ERROR: disk full`, `Ann  9:02 AM`, `thanks`.
   - Right: a duet of 3 messages, as it is with one log line fewer. The paste begins with a sender whose text is below, so README.md says that the quoted lines aren't counted.
   - Got: a pile-on of INFO, WARN and ERROR, with Ann and Bob left out.
   - With `here`, `10:00 Intro`, `10:30 Demo`, `11:00 Lunch` in place of the log, Intro, Demo and Lunch have a pile-on, and Ann's thanks is on Day 2. No line with a time is listed as left out.

4. **A status emoji or a bot's badge is taken for the sender, so different people become one.**
   - Input: `Ann`, `:palm_tree:  9:00 AM`, `hi`, `Bob`, `:palm_tree:  9:01 AM`, `ok`.
   - Right: a duet of Ann and Bob, or else both left out. README.md says that a line gives a message its whole sender or is listed, and Limits doesn't have this guess.
   - Got: a monologue by "palm_tree", with no warning color.
   - `Ann`, `␣␣9:00 AM`, `hi`, `Builds`, `APP  9:01 AM`, `failed`, `Builds`, `APP  9:20 AM`, `failed`, `Deploys`, `APP  9:21 AM`, `held`, `Bob`, `␣␣9:22 AM`, `ok` give a monologue by "APP", with Ann and Bob left out. So a busy bot pushes the people out, and Mute can't bring them back.

5. **A version number in a message's text empties the chat.**
   - Input: `Ann  9:00 AM`, `which version?`, `Bob  9:01 AM`, `this one`, `1.0.12`, `Ann  9:02 AM`, `thanks`.
   - Right: a duet of 3 messages. Limits allows that a date on such a line is a heading, but 1.0.12 is no date in either order.
   - Got: "No messages yet", with every line left out, even those above it, and "Make the weather" disabled.

6. **A two-digit year after a month's name is read as the first century.**
   - Input: `Jan 4, 27 09:02 Ann`, `Jan 4, 2027 09:03 Bob`.
   - Right: a duet in 2027, the year that `4/1/27` and `04-Jan-27` are given, or else the first line left out.
   - Got: two monologues, shown as "Mon 4 Jan, 09:02" and "Mon 4 Jan, 09:03", with nothing left out. Only the calendar shows that Ann's is in the year 27.

### Named gaps that could hurt, for the owner to decide

README.md allows each of these. In none is a line shown in the warning color.

- **A stand-up moves its replies to today.** In `Monday, January 4th`, `Ann  9:00 AM`, `Yesterday:`, `tests`, `Today:`, `docs`, `Bob  9:01 AM`, `thanks`, Bob is on the day of the copy, and the duet is two monologues.
- **A version that could be a date moves the chat.** With `3.11.10` in bug 5, the chat is in March 2010, and Ann's thanks comes a day later.
- **A message with no text, such as a picture, swallows the next heading.** `Yesterday`, `Ann  9:00 AM`, `hi`, `Bob  9:01 AM`, `Today`, `Cy  9:02 AM`, `morning`, `Ann  9:03 AM`, `hi` make one pile-on, all of it yesterday.
- **A weekday heading is lost.** `Monday`, `Ann  9:00 AM`, `hi`, `Wednesday`, `Bob  9:01 AM`, `hi` make one duet.
- **A rota adds a message, and moves the rest on a day.** In `Today`, `Ann  9:00 AM`, `who's on?`, `Bob  9:01 AM`, `rota`, `14:00 Ann`, `Ann  9:02 AM`, `ok`, Ann has a monologue at 14:00, and her last message is tomorrow.
- **A weekday beside a time makes a second person.** `Ann Mon 9:00 AM`, `hi`, `Ann 9:01 AM`, `there` make a duet of Ann Mon and Ann.
- **A name above an unindented time gives its message away.** In `Ann  9:00 AM`, `hi`, `Bob  9:01 AM`, `ok`, `Cy`, `9:02 AM`, `news`, Cy's message is Bob's follow-up, and the pile-on is a duet. Limits says that both of Cy's lines are listed, but only the name is.
- **A second file ends the offer of Undo for typed text.** Type a chat, drop the wrong file, and then drop another. Undo brings back the wrong file, and the typed chat is gone.

## 8 January 2027, second review, at b905044

The code hasn't changed, so the six bugs above are still open, and the numbers go on from them. That review dwelt on straight copies, so this one tried some 140 pastes on the released page in Chromium, mostly exports and lists with a line for each message. Each bug below was seen there, and is written as above, with ⇥ for a tab.

Also tried, with no bug found:

- Typing and clearing "Copied on" key by key, and a double click or a held Enter on Mute.
- The log's search, its filter with odd names, and its last page when the cutoff changes.
- Picking each of the sample's clouds in By kind, and each of a week's in Calendar.
- Dropping an empty file, a folder, and files in three encodings.
- The learned cutoff on four chats built from 80 or 100 known conversations, which all came back as that many storms.
- 3,000 people in one storm, 20,000 lone messages, a straight copy of 30,000, an export of 40,000, and a line of 900 KB. No step took 5 seconds, and nothing panicked.

### Bugs, worst first

7. **In an export, one quoted log line becomes a person, and can drop every message above it.** Unlike bugs 1 and 3, this needs no bot and no second log line.
   - Input: `[9:00 AM] Ann: what broke?`, `[9:01 AM] Bob: it says`, `2026-12-20 08:58:00 ERROR: disk full`, `[9:02 AM] Ann: thanks`.
   - Right: a duet of 3 messages from Ann and Bob, as it is without the log line. README.md says that a name counts only if it's on a line that's laid out as most are, and that a date beside any other name doesn't give a paste dates.
   - Got: a duet of ERROR and Ann on 20 December, with the first two lines listed as left out. With 200 messages above the log line, all 200 are left out.
   - With `Today`, `09:00 Ann: what broke?`, `09:01 Bob: it says`, that log line and `09:02 Ann: thanks`, nothing is listed, and Ann's thanks moves to 20 December, in a second duet with ERROR.
   - `[13/12/2026, 09:00:05] Ann: it says`, `2026-12-13 08:58:00 ERROR: disk full`, `[13/12/2026, 09:01:10] Bob: ok` give a pile-on that ERROR starts, with nothing listed. So does a log line inside a CSV's quoted cell: `2027-01-04T09:00:00Z,Ann,"it says`, `2027-01-04 08:58:00 ERROR: disk full"`, `2027-01-04T09:01:00Z,Bob,ok`.

8. **A year or an unknown zone after the time is taken for the sender, so everyone becomes one person.**
   - Input: `2027-01-04 09:02:11 IST⇥Ann`, `2027-01-04 09:03:11 IST⇥Bob`.
   - Right: a duet of Ann and Bob, or else both left out, as they are with a comma for the tab. README.md says that a line gives a message its whole sender or is listed. Limits allows that an unknown word stays in the name, but not that it replaces the name.
   - Got: a monologue by "IST", with nothing listed. `America/New_York⇥Ann` and `ET | Ann` go the same way.
   - `Mon Jan 4 09:02:11 2027⇥Ann`, `Mon Jan 4 09:03:11 2027⇥Bob` give a monologue by "2027", though each line has just a full date, a time and a name, which README.md calls the sure way.
   - With a space for the tab, the year joins the name. `Thu Dec 31 23:58:00 2026 Ann`, `Thu Dec 31 23:59:00 2026 Bob`, `Fri Jan 1 00:01:00 2027 Ann` give a pile-on of "2026 Ann", "2026 Bob" and "2027 Ann".

9. **The day of the month joins the name, so each person is someone new every day.**
   - Input: `Ann 4 Jan 27 23:58`, `Bob 4 Jan 27 23:59`, `Ann 5 Jan 27 00:01`.
   - Right: a duet over midnight on 4 January 2027, as it is with `2027` for `27`, or else all three left out. These lines too have just a full date, a time and a name.
   - Got: three people, "Ann 4", "Bob 4" and "Ann 5", all on Tuesday 27 January, with the last message replayed first and nothing listed. `Ann, 4 Jan 27, 09:02` with its text below is from "Ann, 4".
   - `Ann 4th of January 09:02`, `Bob 4th of January 09:03`, `Ann 5th of January 09:04` give a pile-on of "Ann 4th of January" and two more like it, all on Day 1. README.md says that a line with no readable date is left out if its name seems to hold one.

10. **Under a heading, a time that its zone moves across midnight lands a day out, and can take the next lines with it.**
    - Input: `2027-01-04`, `19:59 EST Ann`, `2027-01-05`, `01:00 UTC Bob`.
    - Right: a duet, with Bob at 20:00 on 4 January, as it is with the same dates on the lines themselves. README.md says that a heading dates the lines below it, and that times are moved to the first zone.
    - Got: two monologues, with Bob at 20:00 on 5 January. That's not his time whichever zone the heading is in.
    - One office's change to summer time is enough. In `2026-03-27`, `12:00 GMT Ann`, `2026-03-30`, `00:30 BST Ann`, `00:31 BST Bob`, `09:00 BST Cy`, the last three are all a day late, so Cy is on Tuesday 31 March.

### Named gaps that could hurt, for the owner to decide

README.md allows each of these. In none is a line shown in the warning color.

- **Exports that overlap count their messages twice.** Paste `[13/12/2026, 09:00:05] Ann: hi`, `[13/12/2026, 09:01:10] Bob: ok`, `[13/12/2026, 09:02:15] Ann: thanks` twice, and there are 6 messages, with no word about the repeats.
- **A list with its newest line first is spread over days.** `09:40 Ann`, `09:25 Bob`, `09:10 Ann` make three monologues on three days.
- **A heading that can't be read joins two days.** `Monday 4th of January`, `09:00 Ann`, `Tuesday 5th of January`, `09:01 Bob` make one duet. So do the headings `4 Jan 27` and `5 Jan 27`, `1/4` and `1/5`, and `yesterday` and `today`.
- **A weekday heading that's repeated skips a week.** `Monday`, `09:00 Ann`, `Monday`, `09:01 Bob`, as two copies from one day would give, make monologues on Day 1 and Day 8.
- **A dated twelve-hour clock turns lunchtime round.** `Ann  Yesterday 12:58`, `hi`, `Bob  Yesterday 1:01`, `ok` make two monologues, with Bob's first, at 01:01.
- **A spreadsheet's export can be refused as not being text.** A CSV in Windows-1252 with the name Tomás, or the same in UTF-16, gets "isn't a text file" and advice to unpack a zip. Nothing says that saving it as UTF-8 would work.
