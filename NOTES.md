# Notes

## Open questions

- Is a lone message a storm? Every message has to belong to one, so it counts as a monologue, which its sender both starts and ends.
- Is a slow chat among three people a pile-on? Here it is, since the kind goes only by the number of voices.
- In a paste without dates, does an earlier time mean the next day, or lines that are out of order? It's taken as the next day.

## Rules that must always hold

- Every message belongs to exactly one storm.
- No storm contains a pause longer than the displayed cutoff. A pause that equals it stays in the storm.
- Equal timestamps keep their pasted order.
- A storm is called a duet only when exactly two people spoke.
- The chat never leaves the page, and isn't saved.

## Other rules

- Times are read to the second, as written. Those with a zone are moved to the first zone in the paste.
- Names that differ only in case are one person. A name has at most five words.
- A date on a line by itself dates the lines below it. If no date has a year, days are numbered, and a heading starts the next one.
- In a paste with dates, lines are left out if they come before the first date or under an unreadable one.
- 4/1/27 is read in the order that makes most dates real, then that keeps them closest, and otherwise month first. The dialog can change that.
- A name counts only if it's on a line that's laid out as most are. That keeps out notices such as "Ann added Bob", but not one that an app writes just as it does a message.
- A cutoff is one of 19 round lengths from 30 seconds to a day. A learned one is at least 2 minutes, and it's 30 minutes if there's nothing to learn. A new chat resets it.
- The usual pauses are medians. The pause chart's bars are drawn to the square roots of their counts.
- A storm's first bolt strikes from the cloud, and so does one between messages from the same desk.
- The office has up to 12 desks, or fewer on a narrow screen. If they run out, the quietest people share the last.
- A cloud has towers for its first 12 voices, and at most 14 puffs in each.
- The calendar puts a storm where it began, starts on Monday, and skips empty weeks.
- By kind shows the biggest storms that fit, up to 80 of a kind, and says so if there are more.
- In the report, people who tie for most starts or ends share the credit. For any other tie, just one is named.
- Opening Calendar or By kind pauses the replay. With reduced motion, the replay waits for Play, and clouds and rain don't drift.
