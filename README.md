# Paddock radio

A sheep station's sorting gates each need a list of ear tags, and the only way to reach them is a
slow LoRa radio that may transmit for just part of each hour. That part is its *allowance*. This
program is a UDP server that sends the lists without going over the allowance in any rolling hour.

The server cuts each list into *fragments*, and each fragment goes on the air as one *frame*. From a
gate's losses, it picks the speed and the fragment size that should deliver the most tags for their
airtime. A gate that already has a list is sent only the tags that have changed. The server reports
the airtime that it has spent, and when each list should be complete.

The same program has the commands for the station's office, and a simulated *gateway*, which stands
in for the radio and the gates.

## Try it
Run these from the top of the project. They start a server, give two gates a list of 300 tags, and
simulate gate 1 at 2 km and gate 2 at 22 km.

    stet build
    tmp/main serve --allowance 36s --data tmp/data & server=$!
    seq 982000000000001 982000000000300 > tmp/ewes.txt
    tmp/main send 1 tmp/ewes.txt
    tmp/main send 2 tmp/ewes.txt
    tmp/main gateway --gate 1=2 --gate 2=22 --out tmp/yards & gateway=$!
    sleep 80; tmp/main status

The gateway prints each frame, and writes each finished list to tmp/yards. The status shows that the
near gate has its list, and that the distant one will need about six hours. Your date will differ.

    spent 28.442s of 36.000s in the last hour, share 9.000s, spare 1.563s
    gate  state   speed  size  lost  hour     reserved  tags     changes  airtime  complete
    1     active  sf7    38    0/9   3.005s   5.995s    300/300  whole    3.005s   yes
    2     active  sf12   14    7/10  25.437s  0.000s    42/300   whole    25.437s  in 6h02m, at 2027-01-08T13:32:11Z

| Column | Meaning |
|-|-|
| state | `active`; `stalled` after five unanswered fragments; `silent` for 15 minutes; or `unheard` |
| speed, size | The best setting for now that the allowance permits: from `sf7` (fast) to `sf12` (sturdy), and tags to a fragment |
| lost | How many of its latest fragments weren't acknowledged in time, including any that were put down to an outage |
| hour, reserved | Its airtime in the last hour, and what's still reserved for it |
| tags | How much of its list it holds, which is 0 while changes are under way |
| changes | How many of the changes it holds, as in `27/65`; `whole` for a list that goes whole; or `-` with no list |
| airtime | All that the list has had, including changes that were given up for the whole list |
| complete | A forecast, which is rough until the gate has had some 20 fragments; `yes`; or `not until it calls` |

The later examples use the same server. When you've finished, stop it with `kill $gateway $server`.

## Limits
A list has a 15-digit tag on each line, and 1 to 100,000 tags, none of them twice. Gates are
numbered from 0 to 255. The allowance may be from `3s` to `1h`, and is `36s` by default. Every
command takes `--port`, which is 1700 by default.

- A list that's changed before it's finished starts again. So a distant gate's long list may never
  arrive if it's corrected every day.
- Two corrections in quick succession can cost the whole list. That happens if the gate takes the
  first, and the second is sent before the server has heard so.
- While the disk is full nothing is sent, though forecasts still show.
- Data that has been cut short opens without its latest lists, and only the log says so.
- The record of airtime is in the data folder. Wait an hour before starting the server if that has
  been wiped, restored or cut short, or the radio may go over its allowance.
- `yes` goes by the last report to arrive. A report from before a gate lost its memory, or from
  before the data was restored, is believed until the gate's next call, even if it's a late copy.
- Data that any older build saved still opens. Back it up first if you may go back, since a build
  from before the rule for outages will refuse it afterwards. The losses that such a build saved are
  never put down to an outage.
- The server listens only on 127.0.0.1 and has no sign-in, so anyone on the machine can send a list,
  retire a gate or play the gateway.

## How the airtime is shared
Only the station's radio is charged to the allowance, and not the gates' calls or acknowledgments.
Half of the allowance is split into equal *shares*, among all the gates that have called and haven't
since been retired. So a new gate's first call makes every share smaller, even if it's a mistake.

A gate is *active* for 15 minutes after it was last heard, whether or not it has a list coming. The
unspent part of an active gate's share is its *reserve*, which no other gate may use. What remains
is *spare*, and goes to whichever gates need it. A gate that has just become active may find that
its share was lent out, and has to wait up to an hour for its reserve.

## Changes or the whole list
Always give `send` the whole list. Its order doesn't matter, so sending a gate the same tags again
changes nothing, and the gateway writes each finished list in ascending order.

    seq 982000000000003 982000000000301 > tmp/ewes.txt
    tmp/main send 1 tmp/ewes.txt

That removes two of gate 1's tags and adds one, which takes one short fragment. Changes are counted
from the finished list that the gate last said it sorts by, and it goes on sorting by that until it
holds them all. Going back to that list takes one frame with no tags, for the gate to confirm.

The whole list is sent if there would be at least as many changes as it has tags, if the gate sorts
by no list or by one that the server doesn't have, or if it sends the short form of report. The
server switches by itself, even midway. For each gate it saves just the latest list and its changes.

## Retiring a gate
    tmp/main retire 3

The server forgets gate 3's calls, losses and list. Its row leaves the status, and it's sent nothing
more, apart from a frame that's already on its way. Once that's saved, the command prints `gate 3 is
retired` and exits with 0, even if the gate had no row. It exits with 2 for a bad number, and with 1
if the server doesn't answer or the change may not have been saved.

The other gates' shares grow at once. The airtime that gate 3 spent counts for the rest of its hour,
so their reserves may take that long to catch up, but none gets smaller.

The gate itself is told nothing, and sorts by what it has. Any later report under its number is a
new gate's first call, with no list until the office sends one. So switch a gate off before retiring
it.

## Losses and outages
A fragment is lost if it isn't acknowledged within 6 seconds of its order, plus the airtime of the
frame and the report. Nothing else is sent meanwhile.

The server can't tell an outage from a fade. So when three or more losses in a row have slowed a
gate, and it then calls or acknowledges, its next fragment is one try at the speed from before them.
If that's acknowledged, those losses no longer count in choosing its setting or its forecast.

That's the limit of the rule. The losses stand if there were only one or two, if they didn't slow
the gate, or if the one try is lost, even by bad luck or because the outage isn't over. The gate
then speeds up only as later fragments get through, which can take dozens of them.

## Gates that seldom call
A gate is `silent` 15 minutes after it was last heard, and is sent nothing until it calls. While it
has an unfinished list, the unspent part of its share is kept for it until two hours after it was
last heard. That comes from whatever the active gates' reserves leave, and shows as neither `spare`
nor `reserved`. A share that was lent out before the list was sent takes up to an hour to come back.

The limit is those two hours. A gate that calls less often may get nothing until the other lists are
finished. So may one that's often silent and whose share is too small for a single frame, since it
needs spare airtime, and none of that is kept for it.

## How far to trust a forecast
A forecast counts whole fragments, with their headers, in the order that the server would send them.
A list that has to wait for airtime is forecast no sooner than that comes back. A list shows
`not until it calls` while its gate isn't `active`, and after a restart until some gate is heard.
It allows for the time that each loss takes to notice, but not for a gateway that's slow to start
its frames.

A forecast takes the gates and their losses to stay as they are, and future losses are a guess. When
the hour's airtime is nearly gone, one lost fragment can turn seconds into an hour. So can another
gate's loss, change of speed or new list. Only `yes` means that the gate has its list.

In simulated runs with two to six gates at 1 to 25 km, up to 7% of lists were at some point forecast
in under a minute and took over ten: 25, 27 and 12 of 407, at allowances of 3, 12 and 36 seconds.
Each followed a loss or a change among the gates.

In 40 simulated runs of three long lists at each of 36s and 6m, 237 of 240 forecasts were within a
third of the time taken. At 1h no list waits for airtime, so most of the time goes in waiting for
lost fragments, and forecasts are rougher. There, 84 of 120 were within a third and 118 were within
a factor of two. The other two were just over twice the time taken.

## What's proved and what's only tested
A rule is *proved* if the compiler has checked it for every possible case. It's *tested* if it has
only been tried on examples, most of them on a simulated station.

Three promises are proved of the server and the simulated gates, as long as the data is intact:
- The server never books more airtime than the allowance in any hour, counting headers and retries.
- A gate only ever sorts by a list that it was sent, with no tag skipped or repeated.
- No gate, however distant, uses the airtime that's reserved for another active gate.

It's only tested that lists arrive at all, that they survive a crash or a power cut, that the speeds
are well chosen, and that the forecasts are near the mark. Nothing has been tried with a real radio
or a real gate. The rest of this section gives the details.

### Proved
The server *books* each frame's airtime in its saved data before it sends the frame.

- **The allowance.** The frames that are booked never add up to more than the allowance in any
  rolling hour, provided that each starts within 10 seconds of its booking. Every frame is booked to
  its own gate, for its whole length with its header.
- **Those 10 seconds.** The server hands a frame over at most once, after its booking is saved, and
  only if its clock has just shown that the booking is under 5 seconds old. That clock keeps pace
  with the machine's steady one. The gateway airs an order only if it has just reckoned that the
  order has waited for 5 seconds at most.
- **No tag is skipped or repeated.** Each frame carries on from where its gate has got to. Whatever
  pieces of a list a gate hears, of any sizes, in any order and among other lists, it holds the
  start of that list, and exactly that list once it's complete. That includes turning the fragments
  into bytes and back.
- **Counting changes.** Giving a gate its current tags, in any order, changes nothing. A new list's
  changes are just the tags in which it differs from the last list that the server knew the gate to
  have finished. An unfinished list goes as changes exactly when the gate last said that it sorts by
  that one, and there are fewer changes than tags.
- **Taking changes.** A gate's tags change only once it holds all of a list or all of its changes,
  and it applies those only to the list that they're counted from. So it sorts by no list, or by
  exactly the tags of one that it was sent. A frame of changes never reads as part of a whole list.
- **List numbers.** A new list's number differs from those of the list that it replaces, the one
  that its changes are counted from, and the one that the gate last said it sorts by.
- **Shares.** A share is the size that's given above, rounded down, and is never 0. The active gates
  are exactly those that were heard in the last 15 minutes, by the server's clock. A gate that
  becomes active goes last in line for a reserve.
- **Reserves.** An active gate's reserve is the unspent part of its share, as far as the hour has
  airtime left after the gates that are ahead in line, which may be not at all. What each gate had
  at the last retirement is covered first. While the gate is active and the allowance is the same,
  its reserve isn't reduced by another gate's frames, by time passing, or by a gate that falls
  silent, comes back or is retired. A new gate's first call can reduce it only to the unspent part
  of the new, smaller share.
- **Kept shares.** A share is kept for exactly the silent gates that have unfinished lists and were
  heard in the last two hours. What's kept is their unspent shares, as far as the active gates'
  reserves leave that much, and no frame uses any of it. A reserve is the same whatever is kept.
- **Fragment sizes.** A gate's best setting never takes more than half of the allowance. A fragment
  is shrunk to fit a share only if the gate's own reserve pays for all of it.
- **Frames do get booked.** When the server looks for a frame and the radio is free, it books one if
  an active gate that isn't stalled has an unfinished list, and either that gate's reserve covers
  its next fragment or no airtime counts as spent. The frame may be another waiting gate's, and may
  hold as little as one tag.
- **Completion.** A new list isn't complete. After its gate's report, it's complete exactly when
  that report says that the gate sorts by that list or, in the short form, that it holds all of it.
  A report or a new list changes no other gate's list or progress, and sending or losing a frame
  changes nobody's. A gate's `complete` cell in the status is `yes` only if its list is complete.
- **Retiring.** Unless it's taken for a copy, a retirement leaves the gate with no calls, losses,
  list or progress. It changes none of those for any other gate, and gives no airtime back. Sending
  or losing a frame doesn't bring the gate back, nor does another gate's report or list.
- **Who has a forecast.** When forecasts are worked out, it's for exactly the active gates that
  aren't stalled and have unfinished lists.
- **Every save.** The airtime that counts as spent falls only as time passes. A list's tags and
  changes never change under the same number. A list is only ever replaced by another, or goes when
  its gate is retired. A gate's progress is always for its saved list and changes, going by their
  numbers and lengths.

### What the proofs take for granted
- What's said of a gateway or a gate is proved of the simulated ones.
- No tag comes twice in a list or in its changes.
- A gate's lists all have different numbers. Beyond what's proved above, as for a list from before a
  retirement or a restored backup, that's left to a random 32-bit number.
- The store keeps what it's given, and the data isn't wiped, restored or cut short.
- No process is paused in the instant between reading the clock and sending or airing a frame, and
  no order is held up before it reaches the gateway's socket.
- The program doesn't panic, since the proofs say nothing of a call that does.

### Checked as the server runs
The four rules under "Every save" are also checked at each save. So is a fifth, which isn't proved:
the radio's clock never goes back.

### Only tested
- **The whole server.** It passes each datagram, the time and the allowance to the proved code. The
  tests run it with up to five gates, and check the hour and the reserves by their own record of its
  frames, even with a gateway that takes nearly all of its 5 seconds.
- **Airtime.** The formula for a frame's airtime matches published figures. The gateway can tell how
  long an order has waited, and ignores a repeated one.
- **Crashes.** The office is told `SAVED` only after the save. Lists, changes, bookings and
  retirements outlast crashes, power losses and changes of date, and the clock resumes from the last
  save.
- **Uploads.** An upload is saved as it was sent, isn't mixed with another that's sent at the same
  time, and isn't undone by a late copy of an earlier one. A list that repeats a tag is refused.
- **Arrival.** Lists do finish, and a gate does take its changes and report that. A server and a
  gate end up with the latest list when frames and reports are lost or late, and when either side
  loses its memory. They show `yes` for no other list, apart from the case under Limits.
- **Turns.** The turns and the spare airtime go to the right gates, and no waiting gate is left out
  for long. A gate has its whole share an hour after it becomes active or the shares grow. A silent
  gate is sent its kept share when it calls.
- **Settings.** At 36s, the chosen settings deliver at least 80% of what the best fixed one would,
  at ten distances from 1 to 26 km. With less, the choice is the permitted setting that the server
  rates highest. A gate that waits alone is sent fragments of the chosen size, whatever its share.
- **Losses.** The try after an outage works as described above. A fragment that's acknowledged in
  time doesn't count as lost, even if the server was paused meanwhile. That needs the server to read
  the report within 50 ms of its wait's end, which a flood of datagrams could prevent.
- **Retiring.** A retired gate has no row in the status. A late copy of a retirement doesn't undo a
  later call or list, and a late copy of an upload doesn't undo a retirement. A frame that was on
  its way isn't counted against a new gate.
- **Forecasts.** No list is forecast before its next fragment could be sent, and none after a
  restart until a gate is heard. With no losses, a forecast is just the time that the server's
  scheduler takes, or within a twentieth of it for lists of many thousands of fragments. With
  losses, the tests hold forecasts to the 7% and the figures for 1h that are given above, and three
  runs at each of 36s and 6m to within a third.
- **Text.** The datagrams, the rest of the status and the commands read as this page says.

## The protocol
Each datagram is text. The server doesn't answer one that it can't read.

| From | Datagram | Meaning |
|-|-|-|
| gateway | `HEARD hex` | It heard this report. Orders go to whoever sent the latest one |
| server | `SEND number speed hex` | Transmit this fragment once for each `number`, within 5 seconds of its coming or never |
| office | `STATUS` | The answer is the report above |
| office | `LIST gate upload total offset tag…` | Part of a list. `upload` is a 32-bit number, which the office picks afresh each time that it sends a list |
| server | `HELD upload count` | Go on from this offset |
| server | `SAVED upload` | The whole list is on disk |
| server | `REPEATED upload tag` | The list is refused, because it has this tag twice |
| server | `UNSURE upload` | The list may not have been saved, so send it again |
| office | `RETIRE gate request` | Retire this gate. `request` is a 32-bit number, which the office picks afresh for each command and keeps for its retries. One of that gate's last 64 is taken for a copy, which is answered `SAVED` and changes nothing |
| server | `SAVED request` | The retirement is on disk |
| server | `UNSURE request` | It may not have been saved, so ask again |

On the air, numbers are big-endian, and these are their sizes in bytes:

    fragment      gate 1, list 4, total 3, offset 3, and 1 to 40 tags of 6
    changes       gate 1, list 4, 2^23 + total 3, offset 3, and 1 to 40 entries of 6
    short report  gate 1, list 4, held 3
    long report   gate 1, list 4, held 3 (plus 2^23 if it counts changes), sorts by 4

A tag is its 3-digit code times 2^38, plus its serial number. A gate sends a report as its call,
and to acknowledge a fragment. It says how many tags the gate holds from the start of which list.

Changes go under the new list's number. Entry 0 is the number of the list that they're counted from,
and each later entry is a tag, which the gate removes if it has it and otherwise adds. `total`,
`offset` and `held` count entries, so 65 changes have a total of 66, and no changes a total of 1.

A gate that takes changes:
- sends the long report, with the number of the list that it sorts by, once it has one. Until then
  it sends the short one
- ignores changes whose entry 0 isn't that number, and any fragment of that list itself, but answers
  them with its report
- puts one thing together at a time. Offset 0 of another list, or of the same list in the other kind
  of fragment, replaces what it was putting together

## The code
| In src/ | What's there |
|-|-|
| radio, ledger, shares, schedule | A frame's airtime, the rolling hour, reserves and turns |
| tags, changes, frames, assembly, delivery | Lists, their changes, their fragments and their progress |
| link, forecast, status | Choosing a setting, and reporting |
| state, history | What's saved. Each file in state/ has one job that's done with it |
| reserves, shares/ | What the claims mean by a reserve, and the lemmas that prove them |
| main, protocol, server, transmitter, uploads | The command line, and the server's datagrams and tasks |
| office, gateway, yards | The clients, and the simulated gates |
| runs/ | Tests of whole stations over hours or days, with no disk or network |
| scenes/ | Tests of the real `main`, on a simulated disk, network and clock |
| testing/ | The helpers that tests share |

A module's own tests are beside it, and test/station.sh runs the built program. To check everything,
run `stet prove --thorough` and then `stet test --thorough --scripts`. NOTES.md has the rules that
must always hold, and some finer points of behavior.
