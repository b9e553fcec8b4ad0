# Notes

## Open questions about the spec
None.

## Rules that must always hold
1. A loop that I'm shown really was printed, back to back among the compared lines, as often as it
   says, which is at least as many times as I asked for.
2. The loop that I'm shown isn't a shorter loop written out several times.
3. When my bot finds something new, its allowance starts over, even if that line is skipped.
4. Regaining an item that it has had before, `round 2` included, or points that it has lost, buys the
   bot no time.
5. My bot is never stopped for being quiet.
6. A bot that's going in circles is asked to save before it's stopped, and none of its processes
   is left running.
7. A bot that keeps going in circles, in lines that I don't ignore, is stopped in the end, even if
   my `--state` pattern never matches.
8. The wandering, the way in and the line numbers that I'm shown are the real ones.
9. While under 32 MiB of output is waiting, how fast I read it never decides whether my bot gets to
   save or whether its leftover processes finish, and I lose none of it, even after the bot exits.
10. Ignored lines that declare nothing new, however many and wherever they fall, bring on or put off
    a verdict no more than silence would. A kind's first score is new, though it isn't progress.
11. No verdict comes with a skipped line, and a night of them doesn't make memory grow.
12. A score has to beat its best so far to buy my bot time. One that falls or stays the same never does.
13. One pause, however long, costs my bot only about a second of patience, and a bot that keeps
    circling is still stopped. A pause is a stretch in which `circles` is suspended, or waits for a
    reader that takes nothing.

## Other rules that a user would notice
- The bot's output and errors go to one terminal, so that it prints each line at once. Both come
  out on standard output, byte for byte.
- A blank line counts as silence, and so does one of only colors, other escape sequences or ASCII
  control characters, however long. A line break ends any escape sequence. A no-break space is text.
- A carriage return ends a line, and a line with over 16 KiB of text is judged in pieces of that
  size. Each piece counts as a line, for `--ignore` and `--state` too. Line numbers count line feeds,
  so they match a log of the output.
- A cursor movement doesn't end a line, and progress that's cut in two by a piece's end is missed.
  A score that's cut is read as far as the piece goes, if its pattern still matches.
- An allowance is both output and time: so many laps or familiar lines, and then `--patience`. So a
  map with twenty equal rows, printed in an instant, doesn't end the run.
- A verdict comes only with a compared line, and for an exact loop only at the end of a lap. Patience
  runs on through silence and skipped lines, so a bot that comes back from them still in the same
  loop may be stopped then.
- Any white space at the end of an `--ignore` text, tabs too, matches the end of a line.
- An empty value is no value. A line that only declares progress has none, and adds to the gap.
- States are compared as text, so a line that's compared whole and reads `room=Hall` equals a line
  whose one value is the room `Hall`.
- Wandering isn't reported while the output ends with three laps of an exact loop.
- An unfamiliar line ends the wandering. New progress doesn't make familiar lines unfamiliar.
- A pattern matches anywhere in a line. The item runs to the first match of the text after the
  braces, or else to the end of the line. `--progress` replaces the default pattern.
- The default pattern alone doesn't match straight after the whole word `no`, in any case, with only
  spaces, `_`, `-` or nothing between. It may still match later in that line.
- An item's name loses its timestamps and counters, unless it begins with a counter's word and has no
  other word. Timestamps don't count, even in front, so `[20:33:09] round 2` keeps its number. Any
  other letter is a word, so `step 5 of 10` and `round 2b` lose theirs, as does `(round 2)`.
- `--strip numbers` doesn't apply to items or to `--state` values, and with `--strip times` they all
  keep their counters.
- With `--strip numbers`, a sign also goes with a time, as in `-12ms`, and stays after a letter or a digit
  of any script. A number begins with a digit, so `-.5` keeps its sign.
- White space before a score is passed over, as it is before an item's name. `+5` is no score.
  Leading zeros count toward a score's 18 digits, and its sign and commas don't.
- `--score` patterns with the same word in braces follow one score. An item of that kind is separate.
- The request to save is the line `save` on the bot's input, unless other lines or a signal are chosen.
- Once the bot has been asked to save, it's stopped even if it then makes progress or doesn't
  confirm the save. Any output that's printed after the request can confirm it, and none before.
- `--save-signal` goes to the command alone, so a script that starts the bot should `exec` it.
- SIGINT, SIGTERM, SIGHUP or lost output stops the bot in the usual way, but with no request to save.
  Under `nohup`, SIGHUP is ignored.
- After such a signal, output is lost, with a message, if its reader is stalled for over 2 seconds.
  So is any output that's still unread `--grace` and 4 seconds after it.
- Until it's asked to save or exits, the bot waits for a slow reader, and so does the verdict.
- Leftover processes' output is judged as the bot's is. If the request to save then can't be delivered,
  they get SIGTERM at once. But if the reader is behind, they first get `--save-wait`, within their
  `--grace`, since a quicker reader might have let the request come while the bot was there.
- The bot counts as held up once 32 MiB is waiting, although its terminal takes a few kilobytes more.
  Without `--saved` no save is confirmed, so the report then says so too.
- When the bot exits by itself, any process that it left behind has `--grace` to finish. Then it's
  killed, and a line on standard error says so, after the output and before any report.
- Leftovers count as killed while held up if they were held up in their last half second.
- The bot's parent is a second copy of circles, which `ps` shows as /proc/self/exe.
- By default, only numbers that are marked as a time or a count are stripped. So `Room 12`, `42. Hall`,
  `42 turns`, `turn(42)`, `[42/900]`, `12.34 Hall`, `INFO 1799353989` and `mem 5120kB` are kept.
- A marked number is stripped even if it names a place: the first in `move 3, 4` and `(12.345, 4.000)`,
  both in `move 3,200`, and the room in `20:33:09,17,forest`.
- A counter's word comes before its number, with only spaces, quotes, `\`, `:`, `=` or `#` between.
- The spaces around a stripped number are ignored too, so a report may space it differently.
