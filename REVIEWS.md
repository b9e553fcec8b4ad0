# Reviews

## 2027-01-08, at 8733b59
I ran the built program, and found two bugs. Both need a reader that pauses, as a pager does.

### 1. A paused reader gets a healthy bot stopped
This bot.sh finds a new item ten times a second, and prints a map of equal rows after each:

    for i in $(seq 600); do
      echo "PROGRESS: gem $i"; yes ........................................ | head -100; sleep 0.1
    done

- **Input:** `circles sh bot.sh | (sleep 40; cat)`, with no options.
- **Right answer:** the bot runs to its end, with exit code 0, as it does with plain `| cat`.
  README.md gives it 30 seconds to get out of a loop, and it needs a tenth of one. NOTES.md says that
  a map printed in an instant doesn't end the run, and that the verdict waits for a slow reader, as
  the bot does.
- **What it did:** as soon as the reader came back, it stopped the bot, with exit code 124 and
  `exact loop of 1 line, repeated 100 times (lines 810 to 909)`. Line 910 is the next gem. The report
  says nothing of the reader. A single map of 1,000 rows at the start of a run did the same.

### 2. A paused reader loses the end of the output, and of the bot's own log
- **Input:** a bot that logs through `tee`, and exits by itself:
  `circles bash -c 'exec > >(tee bot.log); seq 20000' | (sleep 8; cat) | wc -l`
- **Right answer:** 20,000 lines, both for the reader and in bot.log, as with plain `| cat`. The same
  paused reader gets them all without `circles`. That's 109 KB, and rule 9 says that none of the
  output is lost while under 32 MiB is waiting. Leftover processes do get only `--grace`, but this
  one was waiting for nothing but the reader.
- **What it did:** in each of three runs, the reader got about 16,000 lines and bot.log had 15,504.
  It said `the bot left processes running, and they were killed`, but not that output was lost, and
  the exit code was 0, where README.md gives 125 for lost output.

### For the owner to decide
I saw each of these. They follow the written rules, but could cost a night or a saved game.

| With | And | What happens |
|-|-|-|
| `--saved 'Game saved'` | an autosave that prints this just after the request | The bot is stopped before it has read the request, and the report says that it confirmed. `Game not saved` likewise confirms `--saved saved`. |
| `--save-signal usr1` | a script that starts the bot without `exec` | The signal kills the script, and the bot never saves. |
| `--score 'Score: {score}'` alone | `Hall Score: 99`, `Cave Score: 98` and so on, like the ticket's game | Each line is unfamiliar, so it's never stopped. It needs `--state` too. |
| `--score '{score} points'` | `42: Hall, 10 points`, or a leading Unix time | The rising stamp is taken for the score, so it's never stopped. `You have 10 points` gives no score at all. |
| `--score 'Score: {score}'` | one `High Score: 9000` at the start | No real score under 9001 is progress, so a bot that's scoring in familiar rooms is stopped. So is one that climbs back after a big loss. |
| `--score 'Score: {score} '` | a padded `Score:   10  Moves: 3` | The braces match nothing, so there's no score, and no warning. |
| `--score 'Score: {score},'` | `Score: 1,200, Moves: 3` | It's read as 1. So rises are missed, and the fall from 1,000 to 999 is progress. |
| `--score 'Score: {score}'` | `Score: -600` cut at 16 KiB, after -500 | It's read as -6, and is progress. |
| the default `--strip` | timestamps such as `[20270107T203309]` or `[2027-01-07_20-33-09]` | They aren't stripped, so it's never stopped. |

Each row of README.md's table of limits also happens as it says. One thing isn't written down: the
bot doesn't get environment variables whose names begin with `STET_`.

### Tried, with nothing wrong
- 1,500 random scores against a separate reading of the ticket, and the edges of 18 digits and commas.
- 300,000 random lines of stamps, escapes and invalid UTF-8, under four sets of options, with no panic
  and no changed byte. 32 MB of awkward long lines, or a loop of 4,999 lines, took under 2 seconds.
- Huge values for the options, arguments that aren't UTF-8, closed streams, a full disk, and commands
  that can't be run.
- Each save signal, six signals to `circles` itself, including SIGKILL, helpers in their own session,
  a suspended bot, and one that reads a real terminal.
- `circles` inside itself, piped into itself, reached through a link, and deleted while it ran.
