# Notes

## Open questions
1. **Can a district that wasn't addressed delay a message indirectly?** SPEC.md says that it "cannot hold it up", and also that a message "waits until nothing pending could precede it". The two pull apart when north has one message pending with west, which is down, and a later one with east. The later one gets its timestamp without west, but north can't deliver it until the first is settled, since the first might come before it. Delivering early could make a cycle, so north waits. We read "cannot hold it up" as: a timestamp needs only the addressed districts, and a district only ever waits behind a message that was addressed to itself.
2. **What if an addressed district never comes back?** SPEC.md only covers the sender's death. Unless that district's proposal was collected first, the message waits for good, and so does everything behind it. Nobody is voted out, and no message is dropped.

## Rules that must always hold
1. **One order.** All the districts' deliveries fit one overall order, with no cycles.
2. **At most once.** A district delivers a message at most once, whatever is repeated or restarted, and only if it was addressed.
3. **Outsiders are left alone.** A district that wasn't addressed is never asked about a message, and the message's timestamp doesn't wait for it.
4. **A promise survives a restart.** A district never changes a proposal or takes back a delivery, and the final timestamp is the largest proposal.
5. **Nothing waits without a reason.** A message with a final timestamp waits only while one without could precede it.
6. **The sender can die.** Once any addressed district has a message, they all deliver it, provided that the districts end up running and in touch.
7. **A cancellation never overtakes its request.** Otherwise a district could send an ambulance that has been called off.
