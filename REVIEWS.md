# Reviews

## 2027-01-07, at 8a6332e
Everything below was seen with the built program, on a real pseudo-terminal or on journals written for the case. The profile is demo/plant.json unless it says otherwise.

These were tried, and were right:
- 300 random rounds with whole alarms at any byte, pauses, late replies, refusals and stray text. Every value was true, and every alarm was recorded once, in order.
- `--summary` with ties, signs, an empty column, odd names, entered and struck values, and a clock change. It takes 0.5 s on a year of rounds at one a minute.
- Odd values, texts, entry numbers, dates and time zones; 40 notes at once beside a collector; a second collector; `nohup`; and `cat` or the program itself as the console.
- A journal that's reached through links, ends in 100 MB of zeros, or is cut in mid-line, also while the collector runs.

### Bugs, worst first

**1. An alarm that lands in another alarm's `{text}` is lost, with no warning.**

Input: the console prints `\r\n*** ALARM 17 FREE CL2 LOW 0.19 ***\r\n`, and a second later `\r\n*** ALARM 17 FREE CL2 !F23LOW 0.19 ***\r\n`.

Right: fault 23 is under ALARMS or among the meanings of an unclear message, and stays until it clears. The spec says that the sheet shows each alarm. NOTES.md says so in rule 4, says that "any alarm may land anywhere", and says that a message which another broke into is listed as unclear.

Seen: `Alarm 17 … (2 times)`, and `none` for both unclear messages and kept text. `!F23` is nowhere on the sheet, and `close` says "Fault 23 isn't open". The same message with `WTP> ` straight after it is listed as unclear, as it should be.

| Other input | Seen |
|-|-|
| The second message alone, idle or inside a good reply | Only alarm 17 is raised. `!F23` shows just as part of its message |
| With alarm 17 open, `\r\n*** ALARM 17 CLE!F23ARED ***\r\n` | It counts as a certain second *raising* of alarm 17. There's no sign of the clearing or of fault 23 |
| With the shapes `[ALARM {id:digits:2} {text}]` and `[CLEARED {id:digits:2} {text}]`, and 17 open: `[CLEARED 17 CL2 [ALARM 18 TANK LOW]NORMAL]` | Alarm 17 clears, and 18 is nowhere. The sheet says that all is well |
| With the shapes `ALARM {id:digits:2} {text}\r\n` and `NORMAL {id:digits:2} {text}\r\n`, and 17 open: `NORMAL 17 CL2 ALARM 17 CL2 LOW\r\nOK\r\n` | Alarm 17 is shown as certainly cleared, though it came back. Only `OK\r\n` is kept |

**2. A time when the collector was suspended passes for a time when it was listening.**

Input: collect with `every_minutes` 1. Suspend it with SIGSTOP at 23:42:35, much as Ctrl-Z would, and resume it at 23:49:15. The console prints `!F23` at 23:42:49 and `!R23` at 23:46:09.

Right: NOT LISTENING shows that period, since README.md says that the sheet gives the times when nothing was listening. Nothing else could warn that the alarm's times are wrong.

Seen: the period is listed while the collector is suspended, but once it resumes, NOT LISTENING says `none`. The fault, which lasted over three minutes, reads `Fault 23  23:49:15  23:49:15  !F23`, with no note. Only the missed rounds are shown.

**3. A closing hides an alarm that was heard later, if the clock was behind at that moment.**

Input: a journal in which fault 23 is raised at 08:00 on 2026-05-05, and rounds go on until 00:00 on the 6th. The machine restarts with its clock at 1970-01-01, and hears fault 23 again. The clock is put right, and there's a round at 06:00 on the 6th. Then run `close --alarm 'Fault 23' --at 2026-05-05T09:00`.

Right: the closing is refused, or the second raising stays open (rule 7). The journal has that raising after rounds that were taken up to 15 hours after the operator looked.

Seen: `entry 1`. The sheet for the 6th, which said `NOT YET`, now says `none` under ALARMS.

**4. A journal without its `started` line hides missed rounds, and refuses every entry.**

Input: damage the first line of a journal that has one run, with `every_minutes` 360 and a round at 06:00 alone on each of May 5 to 7. Print May 6, and add a note.

Right: the note is accepted, since NOTES.md says that the first start is "the earliest that its starts and rounds show". The sheet doesn't say that nothing is missing when it can't know (rule 3).

Seen: "The collector hadn't been started by this day", above that day's reading. GAPS says `none` though three rounds were missed, and no damaged line is listed. `note` exits with 2, saying that now "is before the collector's first start". Moving journal.jsonl away while the collector runs gives the same heading, and the same refusal of `note` and `close`. The collector carries on in a new file.

### Gaps for the owner to decide
1. **Should an alarm that's kept only as text outlast its day?** `\r\n*** AL!F23ARM 17 FREE CL2 LOW ***\r\n` raises fault 23, but alarm 17 is just two pieces of kept text, which are listed for that day alone. So is an alarm that pauses for longer than the timeout, or has over 256 bytes of text. README.md allows this, though NOTES.md says that a message which another broke into is unclear.
2. **Should the sheet show each wording of a repeated alarm?** It shows only the first. When alarm 17 came again as `CL2 LOW PUMP 2 SEAL LEAK 0.01`, the unknown words were in the journal, but not on the sheet.
3. **Should a dead collector show sooner?** NOT LISTENING says `none` until five minutes after the next round is due, which can be six hours with `every_minutes` 360. Even then, an open alarm lacks its "not listening" note until the collector restarts.
4. **Should a damaged line stay on later sheets?** If it was a raising, the next day's sheet has no alarm and no warning.
5. **Should a clearing count when it's part of unknown text?** `TYPE !R23 TO RESET` clears fault 23, and `!R123` clears fault 12. The text is kept, for that day alone.
6. These are as README.md and NOTES.md say, and could still hurt: limit 3 reads 4.5 as 74.5; limit 5 reads it as 7.5; an unclear message ends when any one of its meanings clears; an alarm that's dated in 2036 can't be closed; and a failed sensor's -999.9 becomes the day's low.
