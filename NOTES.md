# Notes

## Rules that must always hold
1. The radio is never on the air for longer than the allowance in any hour, counting whole lists,
   changes, headers and retries. That holds even if the server restarts, the gateway is paused with
   orders waiting or the date is changed, and however late within its 5 seconds a frame starts.
2. A gate only ever sorts by exactly the tags of a list that the office sent it, with none skipped
   or repeated. That holds however fragments of lists or changes are resized, lost, repeated or
   overtaken by a new list, and even if the gate loses its memory or the data is wiped or restored.
3. Airtime that's reserved for an active gate never goes to another gate's list or changes, and is
   never kept for a silent gate, even when a third is retired and the shares grow.
4. A gate shows `yes` only when it has said that it holds all of its latest list.
5. A list that the office was told is saved isn't lost, and reaches its gate if the gate can hear,
   unless the office then replaces it or retires that gate.
6. While the gates stay as they are, no list is forecast to be complete before its next fragment
   could be sent.
7. Once the office is told that a gate is retired, it has no row in the status until it's heard
   again or is sent a new list, even after a crash. Retiring it changes no other gate's list or
   progress.
8. A fragment never counts as lost if its acknowledgment comes within 6 seconds of its order, plus
   the airtime of the frame and the report.

## Other rules
### Airtime
- A frame counts against the allowance until an hour and 10 seconds after its booked end. One that
  was booked but never sent, as after a crash or on a slow disk, still counts.
- Time passes for the radio only while the server runs. After a restart, the airtime that was spent
  and the gates' calls are as recent as at the last save, and nothing is sent until some gate calls.
- Spare airtime goes to the waiting gate that has had the least in the last hour. In a tie, it goes
  to the one that has gone longest without a frame.
- A gate that can't afford its fragment is sent one that's shrunk to a whole share, if its reserve
  covers that. Otherwise it waits until there's enough for the full size, as it always has to if its
  share is too small for one tag. That's so at sf12 once 14 gates share 36 seconds.
- If a retired gate's number is used again within the hour, the old gate's airtime shows in the new
  one's `hour` and comes out of its share.

### Losses
- A stalled gate gets no more fragments until it's heard again.
- After 12 fragments without a try at the next faster speed, one is sent at that speed.
- The try after an outage has the size from before the losses too, though like any frame it's held
  to half of the allowance. If it's lost, a new run of losses starts after it.
- Changes that a gate refuses, because it sorts by another list, count as a lost fragment.
- A gate that reports fewer tags than before, or another list, is sent what it lacks, even if its
  list was complete.

### Forecasts
- A forecast counts neither on a fragment that isn't yet acknowledged, nor on a try at a faster
  speed.
- Other gates' forecasts take a stalled gate to call again in a minute. They take a silent gate not
  to call again, so that its share is lent out once its two hours are up.

### Uploads
- A whole list goes on the air in the order that it was uploaded.
- The server keeps 256 unfinished uploads, in memory. One more displaces the quietest.
- An upload with the number and tags of one of its gate's last 64, in the same order, is a copy.
  It's answered `SAVED` and changes nothing, even if the gate has since been retired. Otherwise the
  upload that's last to arrive whole becomes the gate's list, even if it began before a retirement.
- A list may have been saved even though `send` failed. Sending it again is safe.

### The gateway
- The gateway has to be on the server's machine, since orders carry no deadline. One that was held
  up on its way would be aired however late, and could take that hour over the allowance.
- The simulated gateway drops an order that may have waited over 5 seconds, and prints that it has.
  After a longer pause, that's every order that came meanwhile. The server counts each as lost.
- Simulated gates call every 30 seconds, and forget their lists when the gateway command stops.
