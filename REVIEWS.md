# Reviews

## 2027-01-08, at 6f3aa71

### Bug: a distant gate is sent one tag at a time, and its list takes three times as long
With new data and the usual allowance of 36s:

    tmp/main serve &
    tmp/main gateway --gate 1=22 $(seq -f '--gate %g=1' 2 13) &
    seq 982000000000001 982000000001000 > tmp/ewes.txt
    tmp/main send 1 tmp/ewes.txt

That's 13 gates. Gate 1 is at 22 km, and is the only one with a list.

**The right answer** is fragments of about the size that the status shows, 14 to 24 tags, and `yes`
in about 22 hours. SPEC.md says that the server "sizes fragments for the best expected delivery",
and README.md that it picks the size "that should deliver the most tags for their airtime". Some 18
seconds an hour are spare, and no other gate wants them. With a 14th gate, which makes every share
smaller, the server does just that.

**What it did.** The gateway printed lines like `tags 994 to 994 at sf12, 1319 ms` to the end of
the list. One tag costs 1.319s that way, where 19 cost 4.760s. The status went on showing the larger
size, so the office can't see why the list is slow.

| Gates that have called | Hours to `yes` | The list's airtime | Frames | With one tag |
|-|-|-|-|-|
| Those 13 | 69 | 1,287s | 1,011 | 832 |
| Those and `--gate 14=1` | 22 | 371s | 79 | 0 |
| Those and one stray call under number 99 | 21 | 370s | 82 | 0 |

So the list goes three times as fast with a mistaken number left in as without it, though `retire`
is there to take such numbers out. The table is from the real `main`, as server, gateway and office,
on the tests' simulated clock. The built program sends its first one-tag frames within two minutes.

It isn't only at 13 gates. In the tests' `Station`, with two or three seeds each:
- 3,000 tags at 22 km took 65 hours with 6 gates, 105 with 10, 140 with 12 and 209 to 224 with 13,
  but 64 to 72 with 14. With 13, the forecast after three hours was for 116 to 166 hours in all.
- At 12s an hour, 1,000 tags took about 870s of airtime with 4 gates, and about 390s with 5.

### For the owner to decide
Each was seen, and follows from a rule or a gap that README.md or NOTES.md gives.
1. **Should a fault at the gateway count against a gate's signal?** With the gateway paused for one
   minute, a gate at 2 km went from sf7 to sf12. Its 3,000 tags then took 121 minutes and 77.6s of
   airtime. Undisturbed, they took 39 seconds and 31.1s of airtime.
2. **Should a late report be able to show `yes`?** A gate finished, and then reported that it had
   lost its memory. A late copy of its earlier report showed `yes` for a gate with no list, and the
   server stops sending until its next call.
3. **Should the server start when its data has been cut short?** With `state.1` cut in half, it
   started with two of four saved lists gone. Only its log said that anything was dropped.
4. **Should new data wait an hour by itself?** After the data folder was wiped, a 3s allowance was
   spent twice within seconds. The warning at the start doesn't mention airtime.
5. **Should any program on the machine be able to play the gateway?** One `HEARD` from another
   socket took the orders. Gate 1 stalled at sf12 with 8s spent, and its share was halved.
6. **Should a gate that's still on come straight back?** One more report after `retire` gave it a
   row and a share again, without its list.

### What else was tried, with no bug found
- Bursts of reports, uploads and retirements back to back, which took effect in the order that they
  arrived; 32 offices at once; and datagrams that are empty, huge or out of range.
- Lists from pipes and links, and with odd names, spaces, repeats, other encodings or a last line
  cut short; odd gate numbers and allowances; and `retire` against a paused server.
- Each data file flipped, cut, emptied or removed; the folder removed while in use; two servers on
  one folder or port; and data from the first saved layout and from just before retirements.
- 256 gates with lists of up to 100,000 tags, at seven allowances from 3s to 1h. STATUS took 0.14s
  at most.
- 60 simulated stations, each with 60 random retirements, new lists, lost memories and changes of
  distance. Every gate ended with its latest list, and no hour went over the allowance.

## 2027-01-08, a second review, at 5acd94f
The code hasn't changed since the review above, so its bug and its questions still stand. Times in
hours are from the real `main` on the tests' simulated clock, unless they're said to be `Station`'s.

### Bug: a gateway that takes over a second to start a frame has acknowledged fragments sent again
With new data and 36s, send 3,000 tags to gate 1, and play its gateway. Take the orders one at a
time, and start each frame 2 seconds after its `SEND` came. Pass on the gate's report once the frame
and the report have had their airtime.

**The right answer** is that no acknowledged fragment counts as lost, and that the list takes about
30s of airtime and a few minutes. README.md's protocol lets a gateway transmit "within 5 seconds of
its coming", and its `lost` is fragments that "weren't acknowledged". Neither it nor NOTES.md gives
an acknowledgment a deadline.

**What it did.** With the built server and no frame lost at all, nearly every fragment was ordered
twice. After 150 seconds the status showed `32/64` lost, a size of 13 and `1203/3000`, with 29s
spent. With a delay of 0.9s, it showed `0/64` and `yes` after 105 seconds. For a gate at 2 km:

| The gateway's delay | Time to `yes` | The list's airtime | Frames aired | Lost on the air | `lost` |
|-|-|-|-|-|-|
| 0.9s | 2 minutes | 31s | 84 | 4 | 3/64 |
| 1.2s | 2 hours | 76s | 428 | 12 | 32/64 |
| 2s | 2 hours | 75s | 424 | 13 | 33/64 |
| 3s | 6 hours | 224s | 404 | 15 | 47/64 |
| 4s | 11 hours | 387s | 454 | 22 | 52/64 |

The simulated gateway starts its frames at once, so this needs another that follows the protocol.

### Bug: with a small allowance, a lone gate is kept at a speed that delivers 60% of the best
    tmp/main serve --allowance 3s &
    tmp/main gateway --gate 1=20 &
    seq 982000000000001 982000000001000 > tmp/ewes.txt
    tmp/main send 1 tmp/ewes.txt

**The right answer** is sf11 with about 7 tags. No frame may take over 1.5s here, which is 8 tags at
sf11 and 2 at sf12. README.md says that the server picks the speed and size "that should deliver the
most tags for their airtime". Sending 7 tags at sf11 throughout took 381s, 440s and 414s of airtime
with seeds 1 to 3, which at two frames an hour is 145 to 168 hours.

**What it did.** It sent most frames at sf12, with 2 tags each, and took 731s, 625s and 688s, or
257, 220 and 242 hours. After a day the status showed sf12 and a size of 24 to 34, which can never
be sent. Unlike the first review's bug, this needs no other gate, and it's the speed that's wrong.
In `Station` it also shows at 19 km, and more weakly at 4s. I didn't see it at 6s, 12s or 36s.

### For the owner to decide
Each was seen, and follows from a rule that NOTES.md gives.
1. **Should a gate that calls only now and then get any airtime?** Gates 1 and 2 were at 2 km, and
   gate 2 called every 30 minutes. While it was silent, gate 1 was sent 100,000 tags and gate 2 was
   sent 100. Gate 2 got no frame for 28 hours, until gate 1 had finished, though it was `active` for
   half of that time. Its share always came back while it was silent, and was lent out again. Its
   forecast was under an hour whenever I saw one. Its list needed 1s of airtime.
2. **Should a small correction throw away an unfinished list?** In `Station`, a gate at 22 km was
   sent 3,000 tags, and then the same with one more each day. It got about half of the list each
   day, and after ten days and 5,902s of airtime it still had no list to sort by.
3. **Should two corrections in a row cost the whole list?** A gate had finished 3,000 tags. With the
   built program, I sent it 3,001 and then at once 3,002. The first took one frame of 62 ms. The
   second went as all 3,002 tags, and was forecast for an hour later.

### What else was tried, with no bug found
- The built server, stopped 80 times by KILL, TERM, INT or HUP while three gates were being sent new
  lists. Each gate ended with its latest, and the airtime spent matched the gateway's log.
- 256 gates that had finished 100,000 tags, each then sent four lists of 100,000 others. No `send`
  took 0.1s, and a restart took 4s. That needs about 750 MB of memory, and 2.4 GB of disk or more.
- Some 4 million reports in 80 seconds, after which neither the memory nor the data had grown.
- Pausing the gateway for 2 to 8 seconds in the middle of a list, at 2 to 19 km.
- 300 seeds at each of seven distances from 1 to 12 km, for a run of bad luck that traps a new gate
  at a slow speed. The worst took under 1.5 times the median airtime.
- Options in other places and spellings, and `--data` and `--out` through links.
