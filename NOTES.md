# Notes

## Open questions
None.

## Rules that must always hold
1. The radio is never on the air for longer than the allowance in any hour, counting headers and
   retries, even if the server restarts, the gateway is paused with orders waiting or the date is
   changed, and however late within its 5 seconds the gateway starts a frame.
2. A gate's finished list is the one that was sent, with no tag skipped or repeated, however the
   fragments changed size, were lost or came twice, and even if the data was wiped or restored.
3. No gate uses up airtime that's reserved for another active gate, even when a third is retired
   and the shares grow.
4. A list is reported as complete only when its gate has said that it holds all of it.
5. A list that the office was told is saved isn't lost, and reaches its gate if the gate can hear,
   unless the office then retires that gate.
6. While the gates stay as they are, no list is forecast to be complete before its next fragment
   could be sent.
7. A gate only ever sorts by exactly the tags of a list that the office sent it, and shows `yes`
   only for the latest. That holds however changes are resized, lost, repeated, overtaken by a new
   list, or met by a gate or a server that has lost its memory.
8. Changes, with their headers and retries, never exceed the allowance or use another active gate's
   reserve.
9. Once the office is told that a gate is retired, it has no row in the status until it's heard
   again or is sent a new list, even after a crash.
10. Retiring a gate changes no other gate's list or progress.
11. A fragment never counts as lost if its acknowledgment comes within 6 seconds of its order, plus
    the airtime of the frame and the report.
12. Airtime that's kept for a silent gate never comes out of an active gate's reserve.

## Other rules
- Only the station's radio is charged to the allowance, and not a gate's calls or acknowledgments.
- The radio is LoRa, with 36 seconds an hour unless another allowance is given.
- A gate is active for 15 minutes after it was last heard, whether or not it has a list coming. Half
  of the allowance is split evenly among all the gates that have called and haven't since been
  retired, and each active gate's part is reserved for it.
- A gate's first call may make every share smaller. With 36 seconds an hour, a lone gate's 18 become
  9 when a second calls. Calls under all 256 numbers, even mistaken ones, leave each 0.07 until
  some are retired.
- A share needn't fit a frame. One tag at sf12 takes 1.319 seconds, which is more than a share of 36
  seconds once 14 gates have called. A distant gate then takes turns at the spare airtime.
- A gate that can't afford its fragment is sent one that's shrunk to a whole share, but only if its
  own reserve covers that. Spare airtime is saved up for fragments of the full size.
- The gateway has to be on the server's machine, since orders carry no deadline. One that was held
  up on its way would be aired however late, and could take that hour over the allowance.
- A frame counts against the allowance until an hour and 10 seconds after its booked end. One that
  was booked but never sent, as after a crash or on a slow disk, still counts.
- Time passes for the radio only while the server runs. After a restart, the airtime that was spent
  and the gates' calls are as recent as at the last save, however long the server was down.
- The ledger is in the data folder, so wiping or restoring that forgets airtime. Wait an hour first.
- The server starts on data that has been cut short, and only its log says that any was dropped.
- Airtime that isn't reserved goes to the waiting gate that has had the least in the last hour.
  In a tie, it goes to the one that has gone longest without a frame.
- A silent gate's share is lent out, unless it has an unfinished list and was heard in the last two
  hours. A gate that has just become active may so have to wait up to an hour for its reserve, and
  never gets it from a gate that was active first, however briefly.
- Other gates' forecasts take a silent gate not to call again, so its share is lent out once its two
  hours are up.
- A gate that has called is forgotten only when it's retired. Until then it makes each share
  smaller.
- Retiring a gate makes the shares grow at once, but reduces no other gate's reserve. If the hour
  has too little left for the larger shares, each gate keeps what it had, and the rest is reserved
  as airtime comes back, first for the gate that has been active for longest.
- A retired gate's airtime counts against the allowance for the rest of its hour. If its number is
  used again by then, that airtime shows in the new gate's `hour` and comes out of its share.
- A frame that was on its way when its gate was retired counts as neither lost nor acknowledged for
  a new gate under that number. Its acknowledgment is a report like any other, so it brings a row
  back.
- A request to retire a gate that has the number of one of that gate's last 64 is a copy. It's
  answered `SAVED` and changes nothing, so it can't undo a later call or list.
- A gate may have been retired even though `retire` failed.
- No frame takes more than half of the allowance. A gate's setting is the best of those that fit.
- Nothing else is sent while a fragment may still be acknowledged, so each loss holds up every gate
  for 6 seconds. Forecasts allow for that, but take the gateway to start its frames at once.
- A fragment whose acknowledgment is lost counts as lost. A stalled gate gets no more fragments
  until it's heard again, and after a restart nothing is sent until some gate calls.
- After a restart, every unfinished list shows `not until it calls` until some gate is heard.
- A forecast counts whole fragments, with their headers. Airtime that's too little for the fragment
  that a gate would be sent is no progress for it, in this hour or a later one.
- A forecast counts neither on a fragment that isn't yet acknowledged, nor on a try at a faster
  speed.
- A stalled gate's list has no forecast until it's heard. The others' forecasts take it to call
  again in a minute.
- After 12 fragments without a try at the next faster speed, one is sent at that speed.
- The try after an outage is at the speed and size from before the losses. If they're forgiven, they
  still show in `lost`. If the try is lost, a new run of losses starts after it.
- A new list replaces the gate's last one, even an unfinished one. Sending the same tags again, in
  any order, changes nothing. The gate sorts by its last finished list until it holds all of the new
  one, or all of the changes.
- A whole list goes on the air in the order that it was uploaded. The gateway writes each finished
  list in ascending order.
- A change is one tag added or removed, counted from the finished list that the gate last said it
  sorts by. Changes are sent if there are fewer of them than the new list has tags.
- A gate's latest report decides between changes and the whole list, even midway and in either
  direction. One in the short form, or that names a list that the server doesn't have, means whole.
- The server has two lists for a gate at most: the latest, and the finished one that its changes are
  counted from. So a gate is sent the whole list if it finished another that was replaced before the
  server heard so.
- Going back to the list that the gate sorts by takes one frame with no tags, which needs airtime
  like any other. The list shows `yes` once the gate has confirmed it.
- Changes that a gate refuses, because it sorts by another list, count as a lost fragment.
- A list's `airtime` includes changes that were given up for the whole list.
- `yes` goes by the last report to arrive. A late copy of one from before the gate lost its memory,
  or from before the data was restored, shows `yes` until the gate's next call.
- A gate that reports fewer tags than before, or another list, is sent what it lacks, even if its
  list was complete.
- The server keeps 256 unfinished uploads, in memory. One more displaces the quietest.
- An upload with the number and tags of one of its gate's last 64, in the same order, is a copy.
  It's answered `SAVED` and changes nothing, even if the gate has since been retired. Otherwise the
  upload that's last to arrive whole becomes the gate's list, even if it began before a retirement.
- A list may have been saved even though `send` failed. Sending it again is safe.
- The simulated gateway drops an order that may have waited over 5 seconds, and prints that it has.
  After a longer pause, that's every order that came meanwhile. The server counts each as lost.
- Simulated gates call every 30 seconds, and forget their lists when the gateway command stops.
