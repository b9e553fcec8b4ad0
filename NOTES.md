# Notes

## Open questions about the spec
None.

## Rules that must always hold
1. A loop that I'm shown really was printed, back to back among the compared lines, as often as it
   says, which is at least as many times as I asked for. It isn't a shorter loop written out several
   times. The wandering, the way in and the line numbers that I'm shown are the real ones too.
2. When my bot finds something new, its allowance starts over, even if that line is skipped.
3. Regaining an item that it has had before, `round 2` included, buys my bot no time. Nor does a score
   that falls, stays the same or only wins back lost points: it has to beat its best so far.
4. My bot is never stopped for being quiet, and no verdict comes with a skipped line. Ignored lines that
   declare nothing new, however many and wherever they fall, bring on or put off a verdict no more than
   silence would. A kind's first score is new, though it isn't progress.
5. A bot that keeps going in circles, in lines that I don't ignore, is stopped in the end, even if my
   `--state` pattern never matches or there are pauses.
6. A bot that's going in circles is asked to save before it's stopped, and none of its processes is left
   running.
7. One pause, however long, costs my bot only about a second of patience.
8. While under 32 MiB of output is waiting, how fast I read it never decides whether my bot gets to
   save or whether its leftover processes finish, and I lose none of it, even after the bot exits.
9. A night of skipped lines doesn't make memory grow.

## Other rules that a user would notice
### Lines
- The bot's output and errors go to one terminal, so that it prints each line at once. Both come
  out on standard output, byte for byte.
- A blank line counts as silence, and so does one of only colors, other escape sequences or ASCII
  control characters, however long. A line break ends any escape sequence. A no-break space is text.
- A carriage return ends a line, but line numbers count line feeds, so they match a log of the output.
- Any white space at the end of an `--ignore` text, tabs too, matches the end of a line.

### Stamps
- By default, only numbers that are marked as a time or a count are stripped. So `Room 12`, `42. Hall`,
  `turn(42)`, `[42/900]`, `12.34 Hall`, `INFO 1799353989` and `mem 5120kB` are kept.
- A marked number is stripped whole, even if part of it names a place, as in `move 3,200` and
  `20:33:09,17,forest`.
- A counter's word comes before its number, with only spaces, quotes, `\`, `:`, `=` or `#` between.
- The spaces around a stripped number are ignored too, so a report may space it differently.
- With `--strip numbers`, a sign also goes with a time, as in `-12ms`, and stays after a letter or a digit
  of any script. A number begins with a digit, so `-.5` keeps its sign.

### Items, states and scores
- The text in a pattern's braces runs to the first match of the text after them, or to the end of the
  line if the pattern ends with them.
- The default pattern alone doesn't match straight after the whole word `no`, in any case, with only
  spaces, `_`, `-` or nothing between. It may still match later in that line.
- A name is only a counter if it begins with a counter's word and has no other word. Timestamps don't
  count, even in front, so `[20:33:09] round 2` keeps its number. Any other letter is a word, so
  `step 5 of 10` and `round 2b` lose theirs, as does `(round 2)`.
- `--strip numbers` doesn't apply to items or to `--state` values, and with `--strip times` they all
  keep their counters.
- An empty value is no value. A line that only declares progress has none, and adds to the gap.
- States are compared as text, so a line that's compared whole and reads `room=Hall` equals a line
  whose one value is the room `Hall`.
- White space before a score is passed over, as it is before an item's name. `+5` is no score.
  Leading zeros count toward a score's 18 digits, and its sign and commas don't.
- A digit after the braces can cut a number, so `'gold={gold}5'` reads `gold=1,2005` as 1200.
- A score that's cut by the end of a 16 KiB piece is read as far as that, if its pattern still matches.
- `--score` patterns with the same word in braces follow one score. An item of that kind is separate.

### Verdicts
- A verdict for an exact loop comes only at the end of a lap. Since patience runs on through silence and
  skipped lines, a bot that comes back from them still in the same loop may be stopped then.
- An unfamiliar line ends the wandering. New progress doesn't make familiar lines unfamiliar.

### Saving and stopping
- Once the bot has been asked to save, it's stopped even if it then makes progress or doesn't
  confirm the save. Any output that's printed after the request can confirm it, and none before.
- `--save-signal` goes to the command alone, and not to its helpers.
- SIGINT, SIGTERM, SIGHUP or lost output stops the bot in the usual way, but with no request to save.
  Under `nohup`, SIGHUP is ignored.
- The bot's parent is a second copy of circles, which `ps` shows as /proc/self/exe.

### Slow readers and leftover processes
- The bot counts as held up once 32 MiB is waiting, although its terminal takes a few kilobytes more.
  Without `--saved` no save is confirmed, so the report then says so too. Leftovers count as killed
  while held up if they were held up in their last half second.
- After a signal, output is lost, with a message, if its reader is stalled for over 2 seconds.
  So is any output that's still unread `--grace` and 4 seconds after it.
- Leftover processes' output is judged as the bot's is. If the request to save then can't be delivered,
  they get SIGTERM at once. But if the reader is behind, they first get `--save-wait`, within their
  `--grace`, since a quicker reader might have let the request come while the bot was there.
- The line that says that leftovers were killed comes after the output, and before any report.
