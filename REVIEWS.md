# Reviews

## 2027-01-08, at 6f3aa71

### Bug: a distant gate is sent one tag at a time, and its list takes three times as long
With new data and the usual allowance of 36s:

    tmp/main serve &
    tmp/main gateway --gate 1=22 $(seq -f '--gate %g=1' 2 13) &
    seq 982000000000001 982000000001000 > tmp/ewes.txt
    tmp/main send 1 tmp/ewes.txt

That's 13 gates. Gate 1 is at 22 km, and is the only one with a list.

**The right answer** is fragments of about the size that the status shows, 14 to 24 tags, and `yes`
in about 22 hours. SPEC.md says that the server "sizes fragments for the best expected delivery",
and README.md that it picks the size "that should deliver the most tags for their airtime". Some 18
seconds an hour are spare, and no other gate wants them. With a 14th gate, which makes every share
smaller, the server does just that.

**What it did.** The gateway printed lines like `tags 994 to 994 at sf12, 1319 ms` to the end of
the list. One tag costs 1.319s that way, where 19 cost 4.760s. The status went on showing the larger
size, so the office can't see why the list is slow.

| Gates that have called | Hours to `yes` | The list's airtime | Frames | With one tag |
|-|-|-|-|-|
| Those 13 | 69 | 1,287s | 1,011 | 832 |
| Those and `--gate 14=1` | 22 | 371s | 79 | 0 |
| Those and one stray call under number 99 | 21 | 370s | 82 | 0 |

So the list goes three times as fast with a mistaken number left in as without it, though `retire`
is there to take such numbers out. The table is from the real `main`, as server, gateway and office,
on the tests' simulated clock. The built program sends its first one-tag frames within two minutes.

It isn't only at 13 gates. In the tests' `Station`, with two or three seeds each:
- 3,000 tags at 22 km took 65 hours with 6 gates, 105 with 10, 140 with 12 and 209 to 224 with 13,
  but 64 to 72 with 14. With 13, the forecast after three hours was for 116 to 166 hours in all.
- At 12s an hour, 1,000 tags took about 870s of airtime with 4 gates, and about 390s with 5.

### For the owner to decide
Each was seen, and follows from a rule or a gap that README.md or NOTES.md gives.
1. **Should a fault at the gateway count against a gate's signal?** With the gateway paused for one
   minute, a gate at 2 km went from sf7 to sf12. Its 3,000 tags then took 121 minutes and 77.6s of
   airtime. Undisturbed, they took 39 seconds and 31.1s of airtime.
2. **Should a late report be able to show `yes`?** A gate finished, and then reported that it had
   lost its memory. A late copy of its earlier report showed `yes` for a gate with no list, and the
   server stops sending until its next call.
3. **Should the server start when its data has been cut short?** With `state.1` cut in half, it
   started with two of four saved lists gone. Only its log said that anything was dropped.
4. **Should new data wait an hour by itself?** After the data folder was wiped, a 3s allowance was
   spent twice within seconds. The warning at the start doesn't mention airtime.
5. **Should any program on the machine be able to play the gateway?** One `HEARD` from another
   socket took the orders. Gate 1 stalled at sf12 with 8s spent, and its share was halved.
6. **Should a gate that's still on come straight back?** One more report after `retire` gave it a
   row and a share again, without its list.

### What else was tried, with no bug found
- Bursts of reports, uploads and retirements back to back, which took effect in the order that they
  arrived; 32 offices at once; and datagrams that are empty, huge or out of range.
- Lists from pipes and links, and with odd names, spaces, repeats, other encodings or a last line
  cut short; odd gate numbers and allowances; and `retire` against a paused server.
- Each data file flipped, cut, emptied or removed; the folder removed while in use; two servers on
  one folder or port; and data from the first saved layout and from just before retirements.
- 256 gates with lists of up to 100,000 tags, at seven allowances from 3s to 1h. STATUS took 0.14s
  at most.
- 60 simulated stations, each with 60 random retirements, new lists, lost memories and changes of
  distance. Every gate ended with its latest list, and no hour went over the allowance.
