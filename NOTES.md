# Notes

## Open questions

- Is a lone message a storm? Every message has to belong to one, so it counts as a monologue, which its sender both starts and ends.
- Is a slow chat among three people a pile-on? Here it is, since the kind goes only by the number of voices.
- In a paste without dates, does an earlier time mean the next day, or lines that are out of order? It's taken as the next day.
- Who sent a line that can be read in two ways? A wrong guess can miscount a storm's voices. These are the guesses:
  - `Wei Sun 2027-01-03 09:02` is from Wei Sun, unless that day is a Sunday and the paste writes weekdays. It does if every dated line has one, or if most lines do and someone's changes.
  - `Ann Mon 09:02` is from Ann Mon, but is left out if the paste writes weekdays.
  - `09:02 Ann | HR: hi` is from Ann if every line has such a bar, and otherwise from Ann | HR.
  - `09:02, Lee, Ann` is from Lee, `general,09:02,Ann` from general, and `09:02:11,250,Ann` from 250.
  - `09:02 PM Dawn` and `09:02 GMT Dawn` are from Dawn, but `09:02 EST Dawn` is from EST Dawn.
  - `09:02 Ann hello` is from Ann hello.

## Rules that must always hold

- Every message belongs to exactly one storm.
- No storm contains a pause longer than the displayed cutoff. A pause that equals it stays in the storm.
- Equal timestamps keep their pasted order.
- A storm is called a duet only when exactly two people spoke.
- Each pasted line is a message with its whole sender and its time, a heading, blank, or listed as left out. The guesses above are the known exceptions.
- The storms on show are the current chat's, at one of the round cutoffs.
- The chat never leaves the page, and isn't saved. Only the report can be copied, by its button.

## Other rules

- Times are read to the second, as written. Those with a zone are moved to the first zone in the paste. A zone is Z, UTC, GMT or an offset, and a date goes just before or just after its time.
- Names that differ only in case are one person. A name has at most five words and no colon, and the dashes, tildes and separators round it are dropped.
- A line is left out if it's unclear where its name begins or ends, as in `09:02,Lee, Ann`, `17,Ann,09:02` and `9:02 pm-bot`, if its sender's cell is empty, or if it's dated Today or Yesterday.
- A date on a line by itself dates the lines below it. If no date has a year, days are numbered, and a heading starts the next one.
- In a paste with dates, lines are left out if they come before the first date or under an unreadable one.
- 4/1/27 is read in the order that makes most dates real, then that keeps them closest, and otherwise month first. The dialog can change that.
- A name counts only if it's on a line that's laid out as most are. That keeps out notices such as "Ann added Bob", but not one that an app writes just as it does a message.
- A cutoff is one of 19 round lengths from 30 seconds to a day. A learned one is at least 2 minutes, and it's 30 minutes if there's nothing to learn. A new chat resets it.
- The usual pauses are medians. The pause chart's bars are drawn to the square roots of their counts.
- A storm's first bolt strikes from the cloud, and so does one between messages from the same desk.
- The office has up to 12 desks, or fewer on a narrow screen. If they run out, the quietest people share the last.
- A cloud has towers for its first 12 voices, and at most 14 puffs in each.
- The calendar puts a storm where it began, starts on Monday, and skips empty weeks.
- By kind shows the biggest storms that fit, up to 80 of a kind, and says so if there are more.
- In the report, people who tie for most starts or ends share the credit. For any other tie, just one is named.
- Opening Calendar or By kind pauses the replay. With reduced motion, the replay waits for Play, and clouds and rain don't drift.
