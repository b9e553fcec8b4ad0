# Notes

## Open questions about the spec
- **How does the bot take a request to save?** The spec doesn't say. By default it's sent the line
  `save` on its standard input. A signal can be chosen instead.
- **Which numbers are counters?** Stripping every number would make "Room 12" and "Room 13" the
  same place, and stop a bot that's exploring. So only numbers that are marked as a time or a count
  are stripped, unless the user asks for more.
- **Is an allowance an amount of output or of time?** It's both: so many laps or familiar lines,
  and then some time in which the bot still doesn't get out. A map with twenty equal rows is
  printed in an instant, and shouldn't end the night's run.

## Rules that must always hold
1. A loop that I'm shown really was printed, back to back, at least as many times as I asked for.
2. The loop that I'm shown isn't a shorter loop written out several times.
3. When my bot finds something new, its allowance starts over.
4. Picking up an item that it has had before buys the bot no time.
5. My bot is never stopped for being quiet.
6. A bot that's going in circles is asked to save before it's stopped, and none of its processes
   is left running.
