# Reviews
Bugs 1 to 4 have been fixed since, as have the rows on `'Score: {score} '`, `'Score: {score},'` and
Ctrl-Z. README.md's limits have the other findings that can cost a night or a saved game.

## 2027-01-08, at 8733b59
I ran the built program, and found two bugs. Both need a reader that pauses, as a pager does.

### 1. A paused reader gets a healthy bot stopped
This bot.sh finds a new item ten times a second, and prints a map of equal rows after each:

    for i in $(seq 600); do
      echo "PROGRESS: gem $i"; yes ........................................ | head -100; sleep 0.1
    done

- **Input:** `circles sh bot.sh | (sleep 40; cat)`, with no options.
- **Right answer:** the bot runs to its end, with exit code 0, as it does with plain `| cat`.
  README.md gives it 30 seconds to get out of a loop, and it needs a tenth of one. NOTES.md says that
  a map printed in an instant doesn't end the run, and that the verdict waits for a slow reader, as
  the bot does.
- **What it did:** as soon as the reader came back, it stopped the bot, with exit code 124 and
  `exact loop of 1 line, repeated 100 times (lines 810 to 909)`. Line 910 is the next gem. The report
  says nothing of the reader. A single map of 1,000 rows at the start of a run did the same.

### 2. A paused reader loses the end of the output, and of the bot's own log
- **Input:** a bot that logs through `tee`, and exits by itself:
  `circles bash -c 'exec > >(tee bot.log); seq 20000' | (sleep 8; cat) | wc -l`
- **Right answer:** 20,000 lines, both for the reader and in bot.log, as with plain `| cat`. The same
  paused reader gets them all without `circles`. That's 109 KB, and rule 9 says that none of the
  output is lost while under 32 MiB is waiting. Leftover processes do get only `--grace`, but this
  one was waiting for nothing but the reader.
- **What it did:** in each of three runs, the reader got about 16,000 lines and bot.log had 15,504.
  It said `the bot left processes running, and they were killed`, but not that output was lost, and
  the exit code was 0, where README.md gives 125 for lost output.

### For the owner to decide
I saw each of these. They follow the written rules, but could cost a night or a saved game.

| With | And | What happens |
|-|-|-|
| `--saved 'Game saved'` | an autosave that prints this just after the request | The bot is stopped before it has read the request, and the report says that it confirmed. `Game not saved` likewise confirms `--saved saved`. |
| `--save-signal usr1` | a script that starts the bot without `exec` | The signal kills the script, and the bot never saves. |
| `--score 'Score: {score}'` alone | `Hall Score: 99`, `Cave Score: 98` and so on, like the ticket's game | Each line is unfamiliar, so it's never stopped. It needs `--state` too. |
| `--score '{score} points'` | `42: Hall, 10 points`, or a leading Unix time | The rising stamp is taken for the score, so it's never stopped. `You have 10 points` gives no score at all. |
| `--score 'Score: {score}'` | one `High Score: 9000` at the start | No real score under 9001 is progress, so a bot that's scoring in familiar rooms is stopped. So is one that climbs back after a big loss. |
| `--score 'Score: {score} '` | a padded `Score:   10  Moves: 3` | The braces match nothing, so there's no score, and no warning. |
| `--score 'Score: {score},'` | `Score: 1,200, Moves: 3` | It's read as 1. So rises are missed, and the fall from 1,000 to 999 is progress. |
| `--score 'Score: {score}'` | `Score: -600` cut at 16 KiB, after -500 | It's read as -6, and is progress. |
| the default `--strip` | timestamps such as `[20270107T203309]` or `[2027-01-07_20-33-09]` | They aren't stripped, so it's never stopped. |

Each row of README.md's table of limits also happens as it says. One thing isn't written down: the
bot doesn't get environment variables whose names begin with `STET_`.

### Tried, with nothing wrong
- 1,500 random scores against a separate reading of the ticket, and the edges of 18 digits and commas.
- 300,000 random lines of stamps, escapes and invalid UTF-8, under four sets of options, with no panic
  and no changed byte. 32 MB of awkward long lines, or a loop of 4,999 lines, took under 2 seconds.
- Huge values for the options, arguments that aren't UTF-8, closed streams, a full disk, and commands
  that can't be run.
- Each save signal, six signals to `circles` itself, including SIGKILL, helpers in their own session,
  a suspended bot, and one that reads a real terminal.
- `circles` inside itself, piped into itself, reached through a link, and deleted while it ran.

## 2027-01-08, at f1c2c61
I ran the built program, looking where the review above didn't, and found two more bugs. Neither
happens with the default options. The code hasn't changed since that review.

### 3. `--strip numbers` keeps minus signs, so they hide a loop
This bot.py paces two rooms, and prints its sixteen action values with each move:

    import random
    for turn in range(300000):
        print(["Hall", "Cave"][turn % 2], *(f"{random.uniform(-1, 1):.2f}" for _ in range(16)))

- **Input:** `circles --patience 0s --strip numbers python3 bot.py`
- **Right answer:** exit code 124 and `exact loop of 2 lines, repeated 20 times (lines 1 to 40)`, as
  with `uniform(0, 1)`. The lines differ only in their numbers, and README.md says that `numbers`
  ignores "every number". Its own example of noise, `reward=-0.31`, is a negative one.
- **What it did:** it let all 300,000 lines pass, and exited 0. With just one value that's sometimes
  negative, as in `Hall reward=-0.31`, it took 2,004 lines and called the loop `wandering among 4
  familiar states` (123). It listed `Hall reward=<n>` and `Hall reward=- <n>` as different ones.

### 4. A large `--context` makes a healthy run take minutes
Someone who wants to see the whole way in would raise it, and neither the help nor README.md gives a limit.

    seq 100000 | sed 's/.*/Room &\nYou see nothing special./' > log

- **Input:** `circles --context 50000 cat log > /dev/null`. That's 200,000 lines, or 3.6 MB, with no loop.
- **Right answer:** exit code 0 in about 0.4 seconds, as with the default `--context`. The option only
  says how many lines a report shows, and this run has no report.
- **What it did:** it exited 0 after 2 minutes, and after 16 seconds with `--context 10000`. That's
  under 2,000 lines a second, against README.md's 800,000, and a faster bot has to wait for it.

### For the owner to decide
I saw each of these. They follow the written rules, or no rule covers them.

| With | And | What happens |
|-|-|-|
| `--save-wait 60s` | a bot that leaves a 7-second save to a helper, and exits | The helper gets only `--grace`, and is killed after 5 seconds, so there's no saved game. The report does say that the save wasn't confirmed. |
| a save under way | SIGHUP to `circles`, as when a connection drops | The rest of `--save-wait` is dropped, and SIGTERM left the saved game half written. |
| any `--strip`, and with `--state` too | a place such as `pos 10:20:31`, or items such as `diary 1893-04-02` | They're taken for timestamps, so a bot that's exploring or collecting is stopped as an exact loop. No `--strip` keeps them. |
| the default `--memory` | a loop of 10,001 different lines | It ran its 50 laps unstopped, though README.md says that "a longer loop counts as wandering". A larger `--memory` finds it. |
| `--ignore search` | `search IN_PROGRESS: 812 nodes` between its moves | The default pattern takes each for a new item, so it's never stopped. |
| `--counter ход` | `Ход 42: Зал` | A counter's word matches in any case only if it's ASCII, so it's never stopped. Nor is `Hall, turn -42`, at the default `--strip`. |
| a bot that asks for a password on /dev/tty | even `--save-signal`, which passes on standard input | The prompt shows, but what's typed is echoed and never reaches the bot, which waits forever. |
| Ctrl-Z, or SIGTSTP | a bot like that of bug 1, with maps of 1,000 rows | Only `circles` is suspended, and patience runs on. After 35 seconds of that, one run in three was stopped as a loop. So bug 1 doesn't need a slow reader. |
| `kill -9 $(pidof /path/to/circles)` | a helper in its own session | That also kills the runtime's tracking process, and the helper keeps running. |

### Tried, with nothing wrong
- 4,200 short runs, 16 at a time, of bots that exit, save, set their terminal or are interactive shells.
  Every exit code, output and confirmation was right.
- What the bot inherits: limits, umask, descriptors, odd variables, and arguments such as `--` and `--help`.
- Bots under `timeout`, `setsid`, `script` or job control, or in a pipeline, all got SIGTERM and their grace.
  Nothing was left of 1,500 helpers that ignore it, or of one that keeps forking. 2,000 orphans left no zombies.
- Output to a non-blocking pipe, a socket, a terminal or `>(…)`. A reader that quits during the save, and
  `circles` suspended during it. An ignored SIGCHLD, and tight limits on files, stack and address space.
- About 45 ways of writing stamps. The usual ones are stripped, but not `20.33.09`, `100:33:09` or the
  counter in `20:33:09 INFO [42]`.
