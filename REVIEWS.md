# Reviews
Bugs 1, 3, 5, 6 and 8 have been fixed since these reviews, and gap 1's first example is now an unclear message. Gap 11's message now lasts until both of its alarms have ended. The rest are open, and README.md gives those that could mislead an operator as limits.

## 2027-01-07, at 8a6332e
Everything below was seen with the built program, on a real pseudo-terminal or on journals written for the case. The profile is demo/plant.json unless it says otherwise.

These were tried, and were right:
- 300 random rounds with whole alarms at any byte, pauses, late replies, refusals and stray text. Every value was true, and every alarm was recorded once, in order.
- `--summary` with ties, signs, an empty column, odd names, entered and struck values, and a clock change. It takes 0.5 s on a year of rounds at one a minute.
- Odd values, texts, entry numbers, dates and time zones; 40 notes at once beside a collector; a second collector; `nohup`; and `cat` or the program itself as the console.
- A journal that's reached through links, ends in 100 MB of zeros, or is cut in mid-line, also while the collector runs.

### Bugs, worst first

**1. An alarm that lands in another alarm's `{text}` is lost, with no warning.**

Input: the console prints `\r\n*** ALARM 17 FREE CL2 LOW 0.19 ***\r\n`, and a second later `\r\n*** ALARM 17 FREE CL2 !F23LOW 0.19 ***\r\n`.

Right: fault 23 is under ALARMS or among the meanings of an unclear message, and stays until it clears. The spec says that the sheet shows each alarm. NOTES.md says so in rule 4, says that "any alarm may land anywhere", and says that a message which another broke into is listed as unclear.

Seen: `Alarm 17 … (2 times)`, and `none` for both unclear messages and kept text. `!F23` is nowhere on the sheet, and `close` says "Fault 23 isn't open". The same message with `WTP> ` straight after it is listed as unclear, as it should be.

| Other input | Seen |
|-|-|
| The second message alone, idle or inside a good reply | Only alarm 17 is raised. `!F23` shows just as part of its message |
| With alarm 17 open, `\r\n*** ALARM 17 CLE!F23ARED ***\r\n` | It counts as a certain second *raising* of alarm 17. There's no sign of the clearing or of fault 23 |
| With the shapes `[ALARM {id:digits:2} {text}]` and `[CLEARED {id:digits:2} {text}]`, and 17 open: `[CLEARED 17 CL2 [ALARM 18 TANK LOW]NORMAL]` | Alarm 17 clears, and 18 is nowhere. The sheet says that all is well |
| With the shapes `ALARM {id:digits:2} {text}\r\n` and `NORMAL {id:digits:2} {text}\r\n`, and 17 open: `NORMAL 17 CL2 ALARM 17 CL2 LOW\r\nOK\r\n` | Alarm 17 is shown as certainly cleared, though it came back. Only `OK\r\n` is kept |

**2. A time when the collector was suspended passes for a time when it was listening.**

Input: collect with `every_minutes` 1. Suspend it with SIGSTOP at 23:42:35, much as Ctrl-Z would, and resume it at 23:49:15. The console prints `!F23` at 23:42:49 and `!R23` at 23:46:09.

Right: NOT LISTENING shows that period, since README.md says that the sheet gives the times when nothing was listening. Nothing else could warn that the alarm's times are wrong.

Seen: the period is listed while the collector is suspended, but once it resumes, NOT LISTENING says `none`. The fault, which lasted over three minutes, reads `Fault 23  23:49:15  23:49:15  !F23`, with no note. Only the missed rounds are shown.

**3. A closing hides an alarm that was heard later, if the clock was behind at that moment.**

Input: a journal in which fault 23 is raised at 08:00 on 2026-05-05, and rounds go on until 00:00 on the 6th. The machine restarts with its clock at 1970-01-01, and hears fault 23 again. The clock is put right, and there's a round at 06:00 on the 6th. Then run `close --alarm 'Fault 23' --at 2026-05-05T09:00`.

Right: the closing is refused, or the second raising stays open (rule 7). The journal has that raising after rounds that were taken up to 15 hours after the operator looked.

Seen: `entry 1`. The sheet for the 6th, which said `NOT YET`, now says `none` under ALARMS.

**4. A journal without its `started` line hides missed rounds, and refuses every entry.**

Input: damage the first line of a journal that has one run, with `every_minutes` 360 and a round at 06:00 alone on each of May 5 to 7. Print May 6, and add a note.

Right: the note is accepted, since NOTES.md says that the first start is "the earliest that its starts and rounds show". The sheet doesn't say that nothing is missing when it can't know (rule 3).

Seen: "The collector hadn't been started by this day", above that day's reading. GAPS says `none` though three rounds were missed, and no damaged line is listed. `note` exits with 2, saying that now "is before the collector's first start". Moving journal.jsonl away while the collector runs gives the same heading, and the same refusal of `note` and `close`. The collector carries on in a new file.

### Gaps for the owner to decide
1. **Should an alarm that's kept only as text outlast its day?** `\r\n*** AL!F23ARM 17 FREE CL2 LOW ***\r\n` raises fault 23, but alarm 17 is just two pieces of kept text, which are listed for that day alone. So is an alarm that pauses for longer than the timeout, or has over 256 bytes of text. README.md allows this, though NOTES.md says that a message which another broke into is unclear.
2. **Should the sheet show each wording of a repeated alarm?** It shows only the first. When alarm 17 came again as `CL2 LOW PUMP 2 SEAL LEAK 0.01`, the unknown words were in the journal, but not on the sheet.
3. **Should a dead collector show sooner?** NOT LISTENING says `none` until five minutes after the next round is due, which can be six hours with `every_minutes` 360. Even then, an open alarm lacks its "not listening" note until the collector restarts.
4. **Should a damaged line stay on later sheets?** If it was a raising, the next day's sheet has no alarm and no warning.
5. **Should a clearing count when it's part of unknown text?** `TYPE !R23 TO RESET` clears fault 23, and `!R123` clears fault 12. The text is kept, for that day alone.
6. These are as README.md and NOTES.md say, and could still hurt: limit 3 reads 4.5 as 74.5; limit 5 reads it as 7.5; an unclear message ends when any one of its meanings clears; an alarm that's dated in 2036 can't be closed; and a failed sensor's -999.9 becomes the day's low.

## 2027-01-07, a second review, at 814a8db
The code is the same as above, so those four bugs are still open, and the numbers here go on from theirs. This review looked at other kinds of console, text that pauses, and connections that fail. Everything was seen with the built program, on a real pseudo-terminal or on journals written for the case. The profile is demo/plant.json unless it says otherwise.

These were tried, and were right:
- 700 random rounds with seven kinds of alarm shape, with and without echoes, prompts and labels, with late replies and with pauses at any byte, but no alarm inside another. Every value was true. Three rounds lost an alarm, which is bug 6.
- Floods of 40,000 and 100,000 alarms, which were all recorded; 400 alarms inside one number; and 20 MB of noise. The collector stayed under 10 MB in the floods and the noise.
- SIGTERM and SIGKILL in mid-reply, and then a restart (but see gap 10); and a journal that can't grow.
- A console that exits at once for each of 1,500 readings; one that leaves a child holding the terminal; and the arguments, environment and descriptors that the console's program gets.

### Bugs, worst first

**5. An alarm's number becomes a reading, and the real reply is credited to the next question.**

Input: a profile with `"echo": ""` and `"prompt": ""`, in which Tank, Tower and Chlorine each have the reply `{value}\r\n`. The alarm's shapes are `ALARM {id:digits:2} {text}\r\n` and `NORMAL {id:digits:2}\r\n`. The console answers 72.4, 12.85 and 0.62, in order, taking 0.3 s for each. Straight after the first answer, alarm 18 breaks into alarm 17: it prints `ALARM 17 CL2 LOW ALARM 18 PUMP OFF\r\n`, and 0.3 s later the rest of alarm 17, `0.19\r\n`.

Right: 72.4, 12.85 and 0.62, or blanks with reasons (the spec, and rules 1 and 2). No accepted limit applies: both alarms are in the profile, their shape has a fixed width and fixed text at each end, and no reply is inside an alarm. NOTES.md says that such an alarm "may land anywhere and hesitate, and one inside another never changes a reading".

Seen: Tank 72.4, **Tower 0.19 and Chlorine 12.85**, with exit code 0. Gaps, unclear messages and kept text all say `none`. Without the pause, or without alarm 18, the readings are right.

It also happens with the prompt `WTP> `, if the alarms are the demo's with `!F{id:digits}` and `!R{id:digits}`. The console prints `72.4\r\nWTP> !F1\r\n*** ALARM 18 PUMP OFF ***\r\n`, pauses for 0.3 s, ends fault 17 with `7`, and answers `4.5\r\nWTP> `. The sheet says 74.5. Limit 3 allows the id to be misread here, but doesn't mention the reading.

**6. Of two whole alarms with a prompt between them, the second is lost.**

This is close to bug 1, but neither alarm breaks into the other.

Input: the shapes `[ALARM {id:digits:2} {text}]` and `[CLEARED {id:digits:2} {text}]`, with alarm 17 open. The console answers `READ LT201\r\nLT201 = 12.85 M\r\n[CLEARED 17 CL2 OK]WTP> `, and a second later prints `[ALARM 18 TANK LOW]`.

Right: alarm 18 is under ALARMS, or among the meanings of an unclear message (the spec, and rule 4).

Seen: alarm 17 clears, and nothing is open or unclear. Alarm 18 is nowhere on the sheet, not even in the kept text, which has only the echo and the reply.

| Other input | Seen |
|-|-|
| The second message is `[ALARM 17 CL2 LOW]` | Alarm 17 is shown as cleared, though it came back |
| The clearing's shape is `[ALARM {id:digits:2} {text} CLEARED]`, and the two messages are `[ALARM 17 CL2 LOW]` and `[ALARM 18 TANK LOW CLEARED]` | **Alarm 17 is shown as cleared, though the console never cleared it** |
| `[ALARM 17 CL2 LOW] [ALARM 18 TANK LOW]`, between rounds | Only alarm 17 is raised. Alarm 18 shows just as part of its message |

**7. An outage of days isn't on those days' sheets, if the machine comes back with its clock behind.**

Input: a journal with `every_minutes` 360, whose last round before a power cut is at 06:00 on 2026-05-05. The power returns at 10:00 on the 7th. The collector starts, listens and takes a round while the clock says 09:17 on the 5th, as it might on a machine with no clock battery. The clock is then put right, and rounds go on from 10:01 on the 7th. Print the 6th and the 7th.

Right: both have the outage under NOT LISTENING, as they do if the clock was right at the start. README.md says that the sheet gives the times when nothing was listening. The journal has a restart, and nothing dated in the two days before 10:01.

Seen: on both days, ALARMS and NOT LISTENING say `none`. Only the missed rounds are shown. It's the same if the clock comes back as 1970-01-01.

**8. Unknown text that pauses can't be read from the sheet, or reads as something else.**

Input: between rounds, the console prints `PUMP 1 TEST: FAILED\r\n`, `PUMP 2 TEST: FAILED\r\n` and `PUMP 1 TEST: PASSED\r\n`, twelve seconds apart. It pauses for 0.3 s before each result.

Right: the operator can read what the console said. The spec says that such text is kept for the operator, and README.md that it "shows just what the console printed". NOTES.md lists the same text once a day, but these three lines all differ.

Seen: pump 2 seems to have passed. The journal has all six pieces, in order.

    18:00:24  fits no known shape (2 times, the last at 18:00:49):
              PUMP 1 TEST:
    18:00:25  fits no known shape (2 times, the last at 18:00:37):
              FAILED\r\n
    18:00:37  fits no known shape:
              PUMP 2 TEST:
    18:00:49  fits no known shape:
              PASSED\r\n

`CL2 LEAK 1100 PPM\r\n`, printed at a byte every 0.15 s, becomes eleven entries with counts, whose texts spell `CL2 EAK10PPM\r\n`.

**9. A console that exits just after it answers the marker is recorded as being listened to.**

Input: a console whose program answers `ECHO`, prints its prompt and exits, each time that it's started. Collect for 45 s.

Right: NOT LISTENING covers the ten seconds from each exit to the next connection, as it does when the program exits a while after a round.

Seen: each period ends as it begins, as in `17:55:18 to 17:55:18` and `17:55:29 to 17:55:29`. So the sheet shows no time lost, though nothing was connected for most of the 45 s.

### Gaps for the owner to decide
7. **Should an outage begin at the last byte heard, when the console's program ends at a round's first question?** That's how ssh can find that a link died earlier. A stand-in that printed `Broken pipe` and exited then, after a minute of silence, gave an outage of one second. Nothing tests the line between rounds, so hours of missed alarms could look the same. A console that just stays silent is dated from its last byte.
8. **Should a refusal with more fixed text win over a reading?** With the reply `AT301 = {value:2} {word}\r\n` and the refusal `AT301 = {number} FAULT\r\n`, the text `AT301 = 0.62 FAULT\r\n` gives a reading of 0.62, and `FAULT` is nowhere on the sheet. NOTES.md says that a refusal which fits any number doesn't win, but the profile is accepted without a warning.
9. **Should a profile be accepted if its replies can't be told apart?** Limit 4 allows a stray number to pass for one reading. With bug 5's profile, one stray `5\r\n` also moves every later reply along: Tank 5, Tower 72.4 and Chlorine 12.85, with no gap and no kept text.
10. **Should an alarm be recorded while its question is still waiting?** With `timeout_seconds` 30, `!F23` came in a reply that stalled. The collector was killed 17 s later, and the fault never reached the sheet. NOT LISTENING does cover that time.
11. **Should two whole alarms in a row be one unclear message?** With bug 6's shapes, `[ALARM 17 CL2 LOW]` and, a second later, `[ALARM 18 TANK LOW]` are listed as "Alarm 17 raised, or Alarm 18 raised". Both were, and by rule 4 either one's clearing ends the message. With those shapes, 30 alarms in a reply are also too many to untangle, where NOTES.md says "some hundreds". The question is just asked again.
12. **Should the journal record the collector's time zone?** Rounds that were taken every six hours by UTC, and printed in America/Winnipeg, get four gaps a day saying that "the collector was off or held up", though it missed none.
