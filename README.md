# Paddock radio

A UDP server that sends lists of ear tags to sorting gates over a slow radio, without going over
the radio's allowance in any rolling hour. From each gate's losses, it picks the speed and fragment
size that should deliver the most tags for their airtime. It reports the airtime spent, and when
each list should be complete. The same program has the office's commands and a simulated gateway.

## Try it

    stet build
    tmp/main serve --allowance 36s --data data &
    seq 982000000000001 982000000000300 > tmp/ewes.txt
    tmp/main send 1 tmp/ewes.txt
    tmp/main send 2 tmp/ewes.txt
    tmp/main gateway --gate 1=2 --gate 2=22 --out tmp/yards &
    sleep 40; tmp/main status

Half of the allowance is split into equal shares for the gates, and the rest goes to whichever need
it. This example puts gate 1 at 2 km and gate 2 at 22 km. The gateway prints each frame, and writes
each finished list to tmp/yards. The status is something like this:

    spent 26.354s of 36.000s in the last hour, share 9.000s, spare 3.651s
    gate  state   speed  size  lost  hour     reserved  tags     airtime  complete
    1     active  sf7    38    0/9   3.005s   5.995s    300/300  3.005s   yes
    2     active  sf12   19    5/8   23.349s  0.000s    52/300   23.349s  in 4h01m, at 2027-01-07T23:54:50Z

| Column | Meaning |
|-|-|
| state | `active`; `stalled` after five unanswered fragments; `silent` for 15 minutes; or `unheard` |
| speed, size | The best setting for now: from `sf7` (fast) to `sf12` (sturdy), and tags to a fragment |
| lost | How many of its latest fragments weren't acknowledged |
| hour, reserved | Its airtime in the last hour, and what's still reserved for it |
| tags, airtime | How much of its list it holds, and all the airtime that the list has had |
| complete | A forecast, which is rough until the gate has had some 20 fragments |

A list has a 15-digit tag on each line, and 1 to 100,000 tags. Gates are numbered from 0 to 255.
The allowance may be from `3s` to `1h`. Every command takes `--port`, which is 1700 by default.
The server listens only on 127.0.0.1 and has no sign-in, so anyone on the machine can send a list
or play the gateway.

## What's proved
- **The allowance.** Whatever is asked of the ledger, the frames that it books never add up to more
  than the allowance in any rolling hour, provided that each starts within 10 seconds of its
  booking. Each frame that's prepared, retry or not, is booked for its whole length with its header.
- **No tag is skipped or repeated.** Whatever pieces of a list a gate hears, of any sizes, in any
  order and among other lists, it holds the start of that list, and exactly that list once it's
  complete. That includes turning the fragments into bytes and back.
- **Reserves.** A gate's reserve is the unspent part of its share, as far as the allowance covers it
  after the gates that have been active for longer. Booking a frame for one gate never reduces
  another active gate's reserve. While the same gates are active with the same share, a reserve
  doesn't shrink with time. A booking that fits in a gate's own reserve isn't refused once the radio
  is free.
- **Completion.** A new list isn't complete. After a report, it's complete exactly when that report
  says that the gate holds all of that list.

Two rules are checked at every save: the radio's clock never goes back, and a list's tags never
change under the same number.

The rest is only tested:
- that a frame goes out only after its booking is saved, in time and once, and that lists and
  bookings outlast crashes, power losses and changes of date
- the formula for a frame's airtime, against published figures
- which gates are active, whose turn it is, which tags go next, and that lists finish at all
- the choice of setting, which delivers at least 80% of what the best fixed one would, at ten
  distances from 1 to 26 km in the simulation
- the forecasts, which were within a third of the simulated times, and mostly within a tenth
- the status report, uploads and the commands

Nothing has been tried with a real radio.

## The protocol
Each datagram is text. The server doesn't answer one that it can't read.

| From | Datagram | Meaning |
|-|-|-|
| gateway | `HEARD hex` | It heard this report. Orders go to whoever sent the latest one |
| server | `SEND number speed hex` | Transmit this fragment once for each `number`, within 5 seconds of its coming or never |
| office | `STATUS` | The answer is the report above |
| office | `LIST gate upload total offset tag…` | Part of a list. The office picks `upload`, a 32-bit number |
| server | `HELD upload count` | Go on from this offset |
| server | `SAVED upload` | The whole list is on disk |
| server | `REPEATED upload tag` | The list is refused, because it has this tag twice |
| server | `UNSURE upload` | The list may not have been saved, so send it again |

On the air, numbers are big-endian, and these are their sizes in bytes:

    fragment   gate 1, list 4, total 3, offset 3, and 1 to 40 tags of 6
    report     gate 1, list 4, held 3

A tag is its 3-digit code times 2^38, plus its serial number. A gate sends a report as its call,
and to acknowledge a fragment. It says how many tags the gate holds from the start of which list.

## The code
| In src/ | |
|-|-|
| radio, ledger, shares, schedule | A frame's airtime, the rolling hour, reserves and turns |
| tags, frames, assembly, delivery | Lists, their fragments and their progress |
| link, forecast, status | Choosing a setting, and reporting |
| state | What's saved, and the steps that change it |
| protocol, server, transmitter, uploads | The server's datagrams and tasks |
| office, gateway, yards | The clients, and the simulated gates |
