# Reviews

## 8 January 2027, at 958e23a

Tried some 100 pastes through the reader, and every paste below on the page in Chromium. Also tried: 96 steps of muting, cutoffs and views against a separate model, on chats with ties and lines out of order; 300 random steps; a chat of 80,000 messages, which took under 20 seconds from start to finish; the years 0 and 9999; files and Undo; and a phone's width. The storms, the muting and the proved rules all held, and nothing panicked. Every bug is in how a paste is read.

Each piece of code is one line of the paste, and ␣ is a space at its start. The cutoff is 30 minutes.

### Bugs, worst first

1. **One quoted log line replaces the whole chat, if a bot's message comes first.**
   - Input: `Builds`, `APP  8:59 AM`, `failed`, `Ann`, `␣␣9:00 AM`, `why?`, `Bob`, `␣␣9:01 AM`, `it says`, `2027-01-04 08:58:00 ERROR: disk full`, `Ann`, `␣␣9:02 AM`, `thanks`.
   - Right: a duet of 3 messages from Ann and Bob, as it is without the first three lines. README.md says that a dated line that's quoted in a sender's text isn't counted, and that a name counts only if it's laid out as most are.
   - Got: "Found 1 message from ERROR", and a monologue by ERROR. Ann's and Bob's lines are listed as left out. With 200 more messages from them, it's still just that one.

2. **A follow-up is credited to the wrong person, when its sender's line is left out.**
   - Input: `Ann — 9:00 AM`, `hi`, `Bob — 9:01 AM`, `ok`, `Builds`, `APP`, `␣— 9:02 AM`, `failed`, `[9:03 AM]`, `passed`.
   - Right: Bob sent one message, and the one at 9:03 is the bot's or is left out. README.md says that a follow-up has the sender of the message above it. Its limit is for a sender's line that isn't punctuated like the others, and this one is.
   - Got: 3 messages from Ann and Bob, with Bob's second at 09:03. That line isn't listed as left out, and there's no bot to mute.
   - Bob also gets Cy's follow-up in `Ann  9:00 AM`, `hi`, `Bob  9:01 AM`, `ok`, `Cy :tada:  9:02 AM`, `news`, `9:03`, `more`, though a left-out line with a name and a time should stop follow-ups. So he does in `Ann`, `␣␣9:00 AM`, `hi`, `Bob`, `␣␣9:01 AM`, `ok`, `Cy`, `🌴  9:02 AM`, `news`, `9:03`, `more`.

3. **A log or an agenda in one message becomes people, once it has as many lines as the chat has senders' lines.**
   - Input: `Ann  9:00 AM`, `what broke?`, `Bob  9:01 AM`, `2027-01-04 08:00:00 INFO: start`, `2027-01-04 08:00:01 WARN: slow`, `2027-01-04 08:00:02 ERROR: disk full`, `Ann  9:02 AM`, `thanks`.
   - Right: a duet of 3 messages, as it is with one log line fewer. The paste begins with a sender whose text is below, so README.md says that the quoted lines aren't counted.
   - Got: a pile-on of INFO, WARN and ERROR, with Ann and Bob left out.
   - With `here`, `10:00 Intro`, `10:30 Demo`, `11:00 Lunch` in place of the log, Intro, Demo and Lunch have a pile-on, and Ann's thanks is on Day 2. No line with a time is listed as left out.

4. **A status emoji or a bot's badge is taken for the sender, so different people become one.**
   - Input: `Ann`, `:palm_tree:  9:00 AM`, `hi`, `Bob`, `:palm_tree:  9:01 AM`, `ok`.
   - Right: a duet of Ann and Bob, or else both left out. README.md says that a line gives a message its whole sender or is listed, and Limits doesn't have this guess.
   - Got: a monologue by "palm_tree", with no warning color.
   - `Ann`, `␣␣9:00 AM`, `hi`, `Builds`, `APP  9:01 AM`, `failed`, `Builds`, `APP  9:20 AM`, `failed`, `Deploys`, `APP  9:21 AM`, `held`, `Bob`, `␣␣9:22 AM`, `ok` give a monologue by "APP", with Ann and Bob left out. So a busy bot pushes the people out, and Mute can't bring them back.

5. **A version number in a message's text empties the chat.**
   - Input: `Ann  9:00 AM`, `which version?`, `Bob  9:01 AM`, `this one`, `1.0.12`, `Ann  9:02 AM`, `thanks`.
   - Right: a duet of 3 messages. Limits allows that a date on such a line is a heading, but 1.0.12 is no date in either order.
   - Got: "No messages yet", with every line left out, even those above it, and "Make the weather" disabled.

6. **A two-digit year after a month's name is read as the first century.**
   - Input: `Jan 4, 27 09:02 Ann`, `Jan 4, 2027 09:03 Bob`.
   - Right: a duet in 2027, the year that `4/1/27` and `04-Jan-27` are given, or else the first line left out.
   - Got: two monologues, shown as "Mon 4 Jan, 09:02" and "Mon 4 Jan, 09:03", with nothing left out. Only the calendar shows that Ann's is in the year 27.

### Named gaps that could hurt, for the owner to decide

README.md allows each of these. In none is a line shown in the warning color.

- **A stand-up moves its replies to today.** In `Monday, January 4th`, `Ann  9:00 AM`, `Yesterday:`, `tests`, `Today:`, `docs`, `Bob  9:01 AM`, `thanks`, Bob is on the day of the copy, and the duet is two monologues.
- **A version that could be a date moves the chat.** With `3.11.10` in bug 5, the chat is in March 2010, and Ann's thanks comes a day later.
- **A message with no text, such as a picture, swallows the next heading.** `Yesterday`, `Ann  9:00 AM`, `hi`, `Bob  9:01 AM`, `Today`, `Cy  9:02 AM`, `morning`, `Ann  9:03 AM`, `hi` make one pile-on, all of it yesterday.
- **A weekday heading is lost.** `Monday`, `Ann  9:00 AM`, `hi`, `Wednesday`, `Bob  9:01 AM`, `hi` make one duet.
- **A rota adds a message, and moves the rest on a day.** In `Today`, `Ann  9:00 AM`, `who's on?`, `Bob  9:01 AM`, `rota`, `14:00 Ann`, `Ann  9:02 AM`, `ok`, Ann has a monologue at 14:00, and her last message is tomorrow.
- **A weekday beside a time makes a second person.** `Ann Mon 9:00 AM`, `hi`, `Ann 9:01 AM`, `there` make a duet of Ann Mon and Ann.
- **A name above an unindented time gives its message away.** In `Ann  9:00 AM`, `hi`, `Bob  9:01 AM`, `ok`, `Cy`, `9:02 AM`, `news`, Cy's message is Bob's follow-up, and the pile-on is a duet. Limits says that both of Cy's lines are listed, but only the name is.
- **A second file ends the offer of Undo for typed text.** Type a chat, drop the wrong file, and then drop another. Undo brings back the wrong file, and the typed chat is gone.
