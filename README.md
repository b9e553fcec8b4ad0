# circles

A bot that's left to play an adventure game overnight sometimes walks between the same rooms until
morning. `circles` runs such a bot, or any other talkative command, and passes on its output. If that
output shows the bot going in circles, `circles` asks it to save, stops it, and prints the loop and the
lines that led there. It runs on Linux.

    circles [options] COMMAND [ARGUMENT...]

This page starts with a demo and [how to run your own bot](#running-your-own-bot). Then come
[the finer rules](#how-lines-are-compared), [the limits](#limits), [what's proved](#whats-proved) and
[what's only tested](#whats-only-tested). `--help` lists every option.

## Try it
Build the program, which is written to tmp/main, and run it on the demo bot, which needs Python 3:

    stet build
    tmp/main --progress 'You take the {item}.' --saved 'Game saved' \
      --patience 1s --context 3 demo/bot.py

The bot finds two items and then gets stuck in an exact loop. After a few seconds of its output, standard
error gets a report like this. The lines under `How it got there` are called the **way in**, and
`--context` says how many to show.

    circles: exact loop of 4 lines, repeated 33 times (lines 8 to 139)
    Its last new progress was item "rope", at line 5.

    How it got there:
           5  [20:53:32] turn 5: You take the rope.
           6  [20:53:32] turn 6: Gallery
           7  [20:53:32] turn 7: The bridge collapses behind you.
           8  (the repetition begins)

    The loop:
              [<time>] turn <n>: Twisty Passage
              [<time>] turn <n>: You drop the lamp.
              [<time>] turn <n>: Dead End
              [<time>] turn <n>: You take the lamp.

    The bot was asked to save, and confirmed that it had. It was stopped.

The next command makes the demo bot move at random, so the report says that it's `wandering among 4
familiar states`, and counts its visits to each. `--wander 50` is an option of `circles`, and the
`--wander` at the end is the bot's own.

    tmp/main --progress 'You take the {item}.' --saved 'Game saved' \
      --patience 1s --context 3 --wander 50 demo/bot.py --wander

## Running your own bot
Put the bot's command after the options. Most bots need you to say how they save, and what counts as
progress. Below, a value in parentheses after an option is its default.

### Getting a saved game
Before the bot is stopped, it's sent the line `save` on its standard input, which is kept for that alone.
To send other lines, give `--save-line TEXT` for each. With `--save-signal usr1` the bot gets that signal
instead, and reads your standard input.

Give `--saved TEXT` with what the bot prints once it has saved, so that the report can say whether it
did. The bot has `--save-wait` (10s) to save, or until it prints that text. Then it gets SIGTERM, and
after `--grace` (5s) it's killed, with every process that it started.

### Declaring progress
An item that the bot has never had before is **new progress**, and gives it a fresh start. Regaining an
item doesn't. By default, the line `PROGRESS: lamp` declares an item, and `NO PROGRESS: 17 turns` doesn't.

To use the game's own words instead, give `--progress 'You take the {item}.'` or
`--progress 'Level {level}'`, as often as you need. These patterns match anywhere in a line. The word in
braces is the kind of thing gained, so level 5 and item 5 are different.

For a score, use `--score 'Score: {score}'`, since `--progress` would take each lower one for something
new. A score is new progress when it beats the best so far, so in 10, 4, 9, 10, 11 only the 11 is.
[Scores](#scores) has the details.

### When it steps in
There are two ways to go in circles, and each has an **allowance**. New progress resets both.

| Finding | Allowance | Exit code |
|-|-|-|
| An **exact loop**: the same lines in the same order, up to `--longest-loop` (200) of them | `--repeats` (20) laps | 124 |
| **Wandering**: lines that were each seen among the `--memory` (10,000) lines before | `--wander` (2,000) lines in a row | 123 |

Once an allowance is used up, the bot has `--patience` (30s) to get out, and is stopped if it's
still at it after that. That decision is called a **verdict**. So a map with twenty equal rows, printed
in an instant, doesn't end the run. Silence alone never does.

A longer loop, of up to `--memory` lines, counts as wandering. So if you raise `--longest-loop`, keep
`--wander` well over twice as large. Wandering isn't reported while the output ends with three laps of
an exact loop. All of these options count only the lines that are [compared](#skipping-lines), which by
default is every one that isn't blank.

If there's no verdict, the exit code is the bot's own. It's 2 for a wrong option, 125 if output was lost,
126 or 127 if the bot can't be started, and 141 if the reader of the output went away.

## How lines are compared
### Stripping stamps
A **stamp** is a timestamp or a counter, which makes the same event read differently each time. Lines
are compared without their colors, and without the stamps that `--strip` names:

| `--strip` | Ignores |
|-|-|
| `times` | `2027-01-07`, `20:33:09`, `8:33 pm`, `12ms`, and at the start of a line `20:33`, `12.345` or Unix time |
| `counters` (the default) | those, a number after a word such as turn, move, step, tick or a `--counter WORD`, and at the start of a line `[42]`, `#42` or `42:` |
| `numbers` | every number, even the one in `Room 12`, with its sign. A `-` or `+` straight after a letter or a digit stays, as in `A-1` or `3-4`. |

An item's name loses its stamps too, so `lamp (turn 9)` isn't new on every turn. But a name that's only
a counter, such as `round 2` or `step 5/10`, keeps its numbers.

### Skipping lines
A fresh `stats: 812 nodes` or a drifting `reward=-0.31` can hide a loop, and a spinner can look like
one. So you can have lines **skipped**, and the rest **compared** by just their state:

    tmp/main --ignore 'stats:' --state 'room={room},' --progress 'You take the {item}.' \
      --saved 'Game saved' --patience 0s --context 3 demo/bot.py --noisy

Without the first two options, that bot is never stopped. With them, the report is:

    circles: exact loop of 2 lines, repeated 20 times (lines 10 to 114)
    Skipped in that span: 65 lines.
    Its last new progress was item "rope", at line 6.

    How it got there:
           6  [23:46:11] turn 5: You take the rope.
           8  [23:46:11] turn 6: room=Gallery, reward=-0.06
           9  [23:46:11] turn 7: The bridge collapses behind you.
          10  (the repetition begins)

    The loop:
              room=Twisty Passage
              room=Dead End

    The bot was asked to save, and confirmed that it had. It was stopped.

Both options can be repeated, and look at the line without its colors, before any stripping.

- `--ignore TEXT` skips every line that contains TEXT, as plain text in the same case. Spaces at its
  end also match the end of a line. It wins over `--state`.
- `--state PATTERN` is written like a `--progress` pattern, and its values are found and cleaned as
  items' names are. A line with any value is compared by its values alone, in the order of the
  options and then from left to right, as in `room=Hall, hp=3`. A state isn't progress. A line with
  no value is skipped.
- `--state-gap N` (200) limits that, in case the pattern is mistyped or the bot only says
  `You can't go that way.` After N lines in a row with no value, even at the start, each further one
  is compared whole, until a line has a value again. Blank and ignored lines neither add to that
  count nor restart it, and progress doesn't restart it. It needs `--state`.

A skipped line neither breaks nor extends a loop or wandering, and makes nothing familiar. Patience
runs on through it, but no verdict comes with it. It's still passed on, has its line number, and can
declare progress or confirm a save.

The report's span runs from the repetition's first compared line to its last. Its count of skipped
lines has each redraw after a carriage return, and no blank lines. The way in has lines with no
value, but no ignored ones.

## Scores
A `--score` pattern is written and matched like a `--progress` pattern, on skipped lines too, and can be
repeated. It doesn't replace the default `PROGRESS:` pattern.

- Each kind, named by the word in braces, is followed separately. Its first score is only the starting
  point. One that beats its best so far resets both allowances, and a later report says
  `Its last new progress was score "1200", at line 9.` Falling, staying the same and winning back lost
  points aren't progress.
- The score is the whole number that begins the text in the braces, with nothing stripped: an optional
  `-`, then digits. A comma with exactly three digits carries it on. So `1,200` is 1200, and `010`,
  `10.5` and `10  Moves: 31` are all 10. With no such number, or over 18 digits, there's no score.
- The pattern's text after the braces has to come after that number, anywhere later in the line. So
  `'Score: {score},'` reads `Score: 1,200, Moves: 3` as 1200, and finds no score in `Score: 1,200`.
  White space before the number doesn't count as that text either.
- A line's scores are taken after its items, in the order of the options and then from left to right.
  The report names the last that was progress.
- It doesn't change how lines are compared. If the score changes with every move, keep it from hiding
  a loop with [`--state` or `--ignore`](#skipping-lines).

## Slow readers and leftover processes
The **reader** is whatever takes the output of `circles`, such as a pager. Until the bot is asked to save
or exits, it waits for a slow reader, and so does the verdict.

A **pause** is a stretch in which `circles` is suspended, or waits for a reader that takes nothing.
Only about the first second of each counts toward `--patience`. The bot's own silence counts in full,
and so does waiting for a slow but steady reader.

From the request to save, up to 32 MiB of output is kept for a slow reader, such as a paused pager,
so the bot saves and is stopped on time even if nobody reads. The reader then gets all of it, and the
report comes last. Beyond 32 MiB the bot has to wait. If that was during `--save-wait` and no save
was confirmed, the report ends with `A slow reader held it up.`

If the bot exits by itself, any processes that it left get `--grace` to finish. Then they're killed,
and a line on standard error says so. From its exit, too, up to 32 MiB is kept for a slow reader, so a
helper such as `tee` can finish though nobody reads. If there's no verdict, and one is killed while
the reader is holding it up beyond that, `circles` says that output was lost, and exits with 125.

## Limits
### The bot is stopped though it isn't going in circles
| If the bot prints | Then | To get around it |
|-|-|-|
| a place that reads as a stamp, such as `move 3, 4` | The 3 is stripped, so it may be stopped while it explores. | `--state 'move {place}'`, or `--strip times`. For a leading `(12.345, 4.000)`, which reads as a time, `--state '({place})'`. |
| a place or an item that reads as a timestamp, such as `pos 10:20:31` or `diary 1893-04-02` | Every `--strip` drops it, so the bot may be stopped while it explores or collects. | Patterns that cut it up, such as `--state 'pos {x}:' --state ':{rest}'`, or `--progress 'diary 1{date}'` |
| a spinner, such as `thinking /` | Each redraw is a line, so it may be stopped while it thinks. | `--ignore thinking`. A bot that then prints nothing else is never stopped, like a silent one. |
| the item `picture frame 2` | The 2 is taken for a counter, so it isn't new after `picture frame 1`. | `--strip times`, or `--progress 'picture frame {frame}'` beside your other patterns |
| a score that climbs back after a big loss or a restart | It isn't progress until it beats its best, so the bot may be stopped if it only visits familiar places meanwhile. | A larger `--wander`, `--repeats` or `--patience` |
| `High Score: 9000` | `'Score: {score}'` matches it, so no lower score is progress, and a scoring bot may be stopped. | A pattern with text that only the real score has, such as `'Score: {score} Moves'`. That fails when both scores are on one line, as in `High Score: 9000  Score: 5 Moves: 1`, since ` Moves` may come anywhere later. Then only text before the braces can tell them apart, such as the two spaces in `'  Score: {score}'`. |

Pauses can also get it stopped: see [the reader's limits](#the-reader-is-slow-or-circles-is-suspended).

### The bot goes in circles, and isn't stopped
| If the bot prints | Then | To get around it |
|-|-|-|
| fresh lines between its moves, such as `stats: 812 nodes` | Each breaks the loop, so it may never be stopped. | `--ignore stats:`, or `--state` |
| a stamp that's kept, such as `42 turns`, `turn -42` or `[20270107T203309]` | Each such line is unfamiliar, so it may never be stopped. | `--state` for the part that matters, `--strip numbers`, or `--counter WORD` if a word comes straight before the digits. Unless it's ASCII, give that word in each case that's printed. |
| a loop of more than `--memory` lines | It may never be stopped. | A larger `--memory` |
| `IN_PROGRESS: 812 nodes` | The default pattern takes each for a new item, even on an ignored line, so it's never stopped. | A `--progress` pattern that doesn't match it |
| the item `lamp [42]` | It's new for each number, so the bot may never be stopped. | `--progress 'PROGRESS: {item} ['`, with `--strip numbers` to make the lines equal too, or `--ignore PROGRESS:` to skip them |
| a score that keeps falling | Each line is unfamiliar, so it may never be stopped. | `--state` or `--ignore`, beside `--score` |
| `42: Hall, 10 points` | `'{score} points'` reads from the start of the line, and takes the counter for a rising score, so it's never stopped. | Text before the braces, as in `', {score} points'` |
| a line of over 16 KiB | Each piece of that size counts as a line, so `--ignore` skips only those that have its text. | `--state`, which skips the pieces with no value |
| no line breaks, as when it draws by moving the cursor | It's judged in pieces of 16 KiB, so it may never be stopped, and progress that's cut in two is missed. | There's no option for this. |

### The game isn't saved
| If | Then | To get around it |
|-|-|-|
| an autosave, or a line such as `Game not saved`, has the text of `--saved` | After the request, that confirms the save, so the bot may be stopped before it has saved. | Text that only the requested save prints, or no `--saved` |
| a script starts the bot without `exec` | `--save-signal` kills the script, and the bot never saves. | `exec` it, or use `--save-line` |
| the bot leaves its save to a helper, and exits | The helper is killed after `--grace`, whatever `--save-wait` is. | Make both long enough for the save |
| `circles` gets a signal during the save, as when a connection drops | The bot gets SIGTERM at once, which may leave the save half written. | `nohup` or tmux, for a dropped connection |

### The reader is slow, or `circles` is suspended
| If | Then | To get around it |
|-|-|-|
| there are many pauses, or `--patience` is very short | Each pause costs about a second, so they can still use it up. | A longer `--patience`, or write to a file and page through that |
| the reader takes under about 4 KiB a second | `circles` only sees it take that much at a time, so each wait is a pause, and a circling bot is stopped later. | Write to a file |
| `circles` is suspended when the bot exits | `--grace` runs on, so a helper such as `tee` may be killed with output left to print. | A longer `--grace` |

### Starting and killing the bot
| If | Then | To get around it |
|-|-|-|
| the bot asks for a password on /dev/tty | What you type never reaches it, so it waits all night. | Pass it by a file, a variable or an agent |
| the bot needs an environment variable whose name begins with `STET_` | It doesn't get any such variable. | Set it in the command, as in `circles env STET_NAME=value ./bot` |
| every copy of `circles` gets SIGKILL, as from `kill -9 $(pidof circles)` | That also kills the copy that tracks the bot's processes, so a helper in its own session can keep running. | Send SIGTERM, or kill only the copy that you started |

## What's proved
Stet's compiler proves that a reported loop is real, that a repetition which outlasts its allowance gets
a verdict, that regaining an item buys no time, and that silence is never a loop.
`stet prove` checks the proofs.

The rules below hold for any output, from the bytes that are read to the verdict, though they don't rule
out a panic. Loops and wandering are among the compared lines, with any number of skipped ones between
them. The rules share two gaps:

- What a line means is only tested: its stripped text, its values, items and scores, and whether it's
  ignored. So a counter that isn't stripped can still hide a loop, and a room number that is can make one.
- A line's time comes from a stopwatch that leaves out most of each pause. It's proved to count a
  stretch of up to a second in full, and a longer one as a second. That it tells a pause from silence
  or a steady reader is only tested.

**Every verdict is true** (src/verdicts.stet).
- A reported loop was just printed, back to back, as many times as the verdict says, which is at
  least `--repeats`, and all since the last new progress. It isn't a shorter loop written out
  several times.
- Reported wandering is at least `--wander` lines in a row with no new progress, each of which was
  among the `--memory` lines before it. The verdict's counts of visits are exact.
- In both, `--patience` has passed since the line that used up the allowance.
- The way in, the last new progress, the count of skipped lines and all the line numbers are the real
  ones. The report has the numbers of the first and last lines, and a row for each line of the way
  in, in order.

**A verdict does come** (src/verdicts_liveness.stet), supposing that the clock never goes back.
- A loop of up to `--longest-loop` lines with no new progress, which has had its laps and its
  patience, gets one within a lap.
- Wandering that has had its lines and its patience gets one at once, unless the output ends with
  three laps of a loop. Hopping from loop to loop can't put it off forever, but the proved limit is
  loose. With the default options and ten lines a second, it's about 900,000 familiar lines, or 25 hours.
- Leaving out ignored ones, no more than `--state-gap` lines in a row are skipped, and without
  `--state` none is (src/journal_laws.stet).

**New progress buys time, and regaining doesn't** (src/verdicts_laws.stet).
- New progress is an item that the bot has never had, or a score above all earlier ones of its kind.
  A kind's first score doesn't count.
- A line with new progress, compared or skipped, gets no verdict, and both allowances and the patience
  start over.
- A regained item counts for nothing, and so does a score that falls, stays the same or only wins back
  lost points. The verdict comes just when it would if that line had declared nothing. The line is
  still compared as usual, so without `--state` or `--ignore`, a score that keeps falling can hide a loop.
- No verdict comes with a skipped line. Ignored lines bring on or put off a verdict no more than silence
  would, unless they have new progress or a kind's first score.

**Silence is never a loop** (src/lines_laws.stet).
- Without new output there's no verdict. From the start of a line, any amount of ASCII white space,
  line breaks, control characters and colors gets no verdict, and adds no laps or familiar lines.
- A line of plain text under 16 KiB is read as it was printed, apart from white space at its end.

**Stopping** (src/main.stet). The bot is only asked to save after a verdict. After every verdict,
`circles` tries to ask it to save, then tries to stop it, and prints the report. That the request
arrives and the bot ends is only tested.

## What's only tested
`stet test --scripts` runs the tests. The following jobs have tests, but no proof:

- Parsing the command line, stripping lines, and finding items, scores, values and ignored text in them.
- Dropping window titles, pictures and cursor movements, and colors and control characters from a
  line that has text too. Cutting a very long line into pieces.
- The exit codes, and the rest of the report's wording, including the number of laps and how it shows
  the loop, the visits, the count of skipped lines, the last progress and each row.
- All that touches the system, such as reading the output, delivering the request to save, seeing it
  confirmed, noticing pauses and the bot's exit, keeping output for a slow reader, and leaving no process
  running. src/scenes/ has scripted bots, and test/ has real processes, helpers, terminals, signals,
  slow and stalled readers, a night of a million lines, one of a million scores, and one of three
  million skipped ones.
- That a large `--context` doesn't slow a run down.

Verdicts are also compared with a plain version's on 20,000 random walks, most with skipped lines and
some with scores.

Measured by hand, it handles about 800,000 short lines a second in under 15 MB. Output with no line
breaks at all took 370 MB, and 32 MiB that waited for a reader took up to 70 MB. Memory grows over the
night only with the number of different items: ten million skipped lines took under 15 MB too.
