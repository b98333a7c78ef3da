# Notes

## Open questions
- **Whose airtime is limited?** Only the station's radio, which sends the fragments. Each gate has
  its own transmitter, so its calls and acknowledgments aren't charged to the allowance.
- **Which radio, and how large an allowance?** SPEC.md names neither. The radio is LoRa, and the
  allowance is a setting, which is 1% of an hour unless it's given.
- **What are an active gate and its reserved share?** A gate is active for 15 minutes after it was
  last heard, whether or not it has a list coming. Half of the allowance is split evenly among all
  the gates that have ever called, and each active gate's part is reserved for it.

## Rules that must always hold
1. The radio is never on the air for longer than the allowance in any hour, counting headers and
   retries, even if the server restarts or the date is changed.
2. A gate's finished list is the one that was sent, with no tag skipped or repeated, however the
   fragments changed size, were lost or came twice.
3. No gate uses up airtime that's reserved for another active gate.
4. A list is reported as complete only when its gate has said that it holds all of it.
5. A list that the office was told is saved isn't lost, and reaches its gate if the gate can hear.
