# Notes

## Rules that must always hold
1. Digits from an alarm never become a reading or part of one, or push a reply on to the next question, whatever bytes the shapes name. That holds for alarms inside each other, however long they pause, if the console finishes them before it prints anything else. If a reply can be read in more than one way, none of them is used.
2. A late reply is never credited to a later question.
3. A missing reading stays blank, with a reason. It's never filled from another time.
4. Each whole alarm message is recorded, or is among an unclear message's meanings, whatever is between it and the next. Each alarm is shown from its first appearance to its clearing, heard or by hand, and is never cleared by a guess.
5. An unclear message that could have raised an alarm, as a meaning that says "raised" shows, stays on the sheets until it ends, and is on no later day's. Only certain clearings and closings that follow it in the journal count, and only the first for each alarm. An unclear clearing, a raising, an outage or a restart ends nothing.
   - If it may be several messages, one alarm's clearing never takes another off the sheet. It ends with the latest of its alarms to clear or be closed, in any mix.
   - A single message ends when one of its alarms clears, or with the latest closing once they've all been closed, whichever is sooner.
6. A closing never hides a raising, certain or possible, that the journal shows to be later, by its date or by its place, even one that comes while the command runs.
7. Text that fits no known shape is kept for the operator, even an unfinished line at a stop or a hang-up. A pause shorter than the timeout never splits a line of it.
8. What has been recorded survives a crash or a power cut. So an entry whose number was printed is never lost, even if it's struck.
9. A value entered by hand never passes for the console's, and never fills or changes a round.
10. Each low and high is a value that the same sheet shows for that reading, and none there is lower than the low or higher than the high.

### Their limits
The spec names no console, so a profile describes one. The owner accepts that the rules assume these of it.

1. **It answers in the order that it was asked,** however late, and answers each question once at most. If it can answer out of order, rule 2 holds only for readings whose question and reply carry a `{token}`.
2. **It has a command that repeats a word:** an `ECHO`, or an error that quotes an unknown command. Without one, nothing tells a late reply from a prompt one, so a profile has to name it.
3. **An alarm that begins or ends with digits of no fixed width isn't printed in these two ways,** which look just like good text and would break rules 1 and 4. Otherwise any alarm may land anywhere and hesitate, and one inside another never changes a reading.
   - If the echo or the reply goes on inside the alarm, its last digits can join the reading: `!F1`, the echo, `7` and `4.5` read as 74.5.
   - `!R17` clears fault 1 if it stops after the 1 for the whole timeout. An id can also be misread if another alarm breaks into it, and either a pause of the whole timeout follows or that one has digits at its edge too.
4. **All of its alarms are in the profile.** One that isn't spoils the reply that it lands in, which is asked for again. But bare digits with nothing around them, or a digit lost on the line, can't be told from a real reading, unless they change a width that the shape fixes.
5. **It doesn't print a reading's digits inside an alarm's id,** even one of a fixed width. With the demo's profile, `LT101 = `, `!F1`, `4`, `7` and `.5 %` are the very same text as fault 14 and a level of 7.5. It would show if the id had fixed text on both sides as well.
6. **One alarm inside another doesn't give the very text of two whole ones.** `CLEARED `, `ALARM 18\r\n` and `ALARM 17\r\n` read as clearing 18 and raising 17.

## Other rules

### Asking
- A question is also asked again after a timeout, a refusal or unknown text, a reply that began before the question, one that's clean only if a broken alarm's start is taken for part of another message, or one with too many alarms in a row to untangle: some hundreds with clear edges, or about a dozen that end in digits. If the tries run out, the gap gives the last one's reason.
- A late reply is kept as text, and isn't used even for its own question. A refusal is kept too, even if a later try succeeds, since unknown text may have landed in it.
- A value is shown just as the console wrote it or the operator typed it. A refusal that spells out all or part of a number, as `= -999.9` does, wins over the reading. One that fits any number, as `= {text}` does, doesn't.
- A console whose program ends, or that's silent through all the marker's tries, is restarted for the next reading, and between rounds after ten seconds. One that prints but doesn't answer is left connected.

### Rounds and the journal
- A row has the time when its round began, and is on that day's sheet even if the round ran past midnight. If the machine's clock is set back, a round that's taken again has its own row. A round that begins a minute or more late has its own row, and the one that was due is blank.
- When the clocks go back, a repeated time has two rounds. When they go forward, a skipped one is taken once they've changed, unless that's the next day.
- Each sheet goes by the profile that was in use that day, as the collector's starts and rounds show. The time before the earliest of those isn't listed as missed or as not listening, and takes no entries.
- Kept text shows line endings, control characters and bytes that aren't UTF-8 as `\r`, `\n` and `\xNN`.
- Only one collector may use a data folder. It stops if it can't write the journal, and never trims it. A damaged line is skipped, and its number is on the sheet.

### Alarms
- If two shapes fit the same alarm, the one with more fixed text wins. A message whose own shape spells out another's is certain, as `CLEARED ALARM {id}` is beside `ALARM {id}`. But if the two are about different alarms, as with `PRE-ALARM {id}`, it's certain only by itself. Amid unknown text it's a single unclear message with both meanings, since `PRE-` may be part of that text.
- Any other alarm message with several meanings is unclear. So is one that a hang-up may have cut short, or that another seems to have broken into, or whose id may have begun before the connection did or in text that was kept. It may be several messages if one alarm in it holds or overlaps another, even in its fixed text or with the same meaning, or if two could pass for one. Otherwise it's a single message.
- An unclear message that couldn't have raised an alarm is listed on its own day alone. Those with the same text and meanings are one entry, whose times and count cover just those that are listed that day. Entries are in the journal's order of their first listed message.
- An alarm that overlaps what may be the start of another isn't recorded until that's settled, or until 64 KB are waiting. One that may have landed inside another waits about one timeout for the rest of that, or until 1 KB has come since that began.
- A repeated alarm is one line with a count, until it clears. One that cleared while nothing was listening stays open, with a note, until a clearing is heard or the operator closes it.
- Whatever a wrong clock has dated is still shown on the days when the journal has a sign of it.
  - An alarm is on the days between its two ends, in either order, and on each day when it was raised again, or was open at a reading. A single unclear message is on the same days as an alarm with its two ends would be.
  - What may be several messages is on the days from its own up to its last, the day of each ending that counted, and each day when it was open at a reading. So if it's dated after its endings, it isn't on the days between.
  - An outage is on each day when something was recorded during it.

### The operator's log
- Entries are numbered from 1 through the whole journal, and a strike takes no number. One that a crash cut short is a damaged line, and its number, which was never printed, goes to the next. An entry is refused if a damaged line has taken the largest number that there is.
- `--at` has to be written just as `2026-05-05T08:15` is. Without it, the time is the very moment when the command began.
- Rows and entries are put in order to the second, so a round that began a few milliseconds after 08:00 ties with an entry at 08:00, and comes first.
- A reading by hand has the unit that its profile gave it. If none of the day's rounds has that column, it's added at the right, and makes no gaps.
- A closing counts as a heard clearing at its own time, so an outage or a reading after that time doesn't touch the alarm. If the alarm only may have been raised, it gets a line under ALARMS, with first seen `not heard` and no message. But a closing ends only what was in the journal before it: a raising that's recorded later starts a new line, however it's dated.
- An alarm that's closed between a crash and the next start doesn't say "not listening for part of this". NOT LISTENING still shows the whole period.
- A struck entry stays in the log of its own day. Everywhere else it's as if it had never been made.
- An entry is no sign that the collector was running or listening, and doesn't date a damaged line.

### Lows and highs
- A name that has two units that day has two columns, and so two lines. Zero is equal to -0.0.
- A cell that isn't a decimal number can't be compared, so it's never a low or a high. Only a damaged or edited journal has one, and READINGS still shows it.
