# Notes

## Open questions about the spec
The spec names no console, so a profile describes one, and these are assumed of it. Please check them against the real one.

1. **Does the console answer in the order that it was asked?** It's assumed to, however late, and to answer each question once at most. If it can answer out of order, rule 2 holds only for readings whose question and reply carry a `{token}`.
2. **Does it have a command that repeats a word?** It's assumed to: an `ECHO`, or an error that quotes an unknown command. Without one, nothing tells a late reply from a prompt one, so a profile has to name it.
3. **Is each alarm printed in one piece?** It may land anywhere and take any time, but nothing else is expected inside it. If something is, the alarm is kept as unknown or unclear text, and the question is asked again.
4. **Are all of its alarms in the profile?** One that isn't spoils the reply that it lands in, which is asked for again. But bare digits with nothing around them, or a digit lost on the line, can't be told from a real reading, unless they change a width that the shape fixes.

## Rules that must always hold
1. Digits from an alarm never become part of a reading. If a reply can be read in more than one way, none of them is used.
2. A late reply is never credited to a later question.
3. A missing reading stays blank, with a reason. It's never filled from another time.
4. Each alarm is shown from its first appearance to its clearing, and is never cleared by a guess.
5. Text that fits no known shape is kept for the operator.
6. What has been recorded survives a crash or a power cut.
