# Notes

## Open questions
1. **Can a district that wasn't addressed delay a message indirectly?** SPEC.md says that it "cannot hold it up", and also that a message "waits until nothing pending could precede it". The two pull apart when north has one message pending with west, which is down, and a later one with east. The later one gets its timestamp without west, but north can't deliver it until the first is settled, since the first might come before it. Delivering early could make a cycle, as a test in src/simulation.tests shows, so north waits. We read "cannot hold it up" as: a timestamp needs only the addressed districts, and a district only ever waits behind a message that was addressed to itself.
2. **What if an addressed district never comes back, or two stay cut off from each other?** SPEC.md only covers the sender's death. A message can then wait for good, and so does everything behind it. Nobody is voted out, and no message is dropped. That can happen even after all the proposals were collected: the sender announces the final timestamp once and forgets it, so a district that missed it has to learn it from another district. The alternative for that case is for the sender to repeat it until each district confirms it.
3. **Should retries slow down, or a run have a limit?** SPEC.md doesn't say. A node asks again at every timeout, and each retry is simulated, so a run's cost follows simulated time and not the scenario's size. One message takes about a second for each week that a district is down, and about 450 MB for a link that takes a week. With a district that stays down, `timeout 1us` or a link that takes a day makes the default run last over ten seconds. Backing off would cure most of that, but districts would catch up later after an outage.
4. **Should one dispatcher's requests keep their order?** SPEC.md only asks for one order, so two requests from one dispatcher may be delivered in either order, though in the same order everywhere. A new request can also overtake the cancellation of the one that it replaces. The alternative is for a dispatcher to hold each message until its last one is settled, so a district that is down could hold up all that it sends.
5. **Is a message that hasn't reached a district "waiting" there?** We say no. It's listed as unheard, with no reason, and isn't counted in the last line. So a run can stop "with 0 messages waiting" while a sender is still trying. The alternative is to count those too, and say what each needs.

## Rules that must always hold
1. **One order.** All the districts' deliveries fit one overall order, with no cycles.
2. **At most once.** A district delivers a message at most once, whatever is repeated or restarted, and only if it was addressed.
3. **Outsiders are left alone.** A district that wasn't addressed is never asked about a message or sent a proposal or a final timestamp for it, and the message's timestamp doesn't wait for it.
4. **A promise survives a restart.** A district never changes a proposal or takes back a delivery, and the final timestamp is the largest proposal.
5. **Nothing waits without a reason.** A message with a final timestamp waits only while one without could precede it.
6. **The sender can die.** Once any addressed district has a message, they all deliver it, provided that the districts end up running and in touch. So a running district always has a timer for each message that it holds with no final timestamp.
7. **A cancellation never overtakes its request.** Otherwise a district could send an ambulance that has been called off.

## Other rules
- A dispatcher saves nothing. If it crashes before any district has its message, the message is lost, even if it restarts, and the report lists it as unheard.
- A message may address any number of districts from one up, though a takeover among hundreds takes hundreds of megabytes. Only a dispatcher can send, and only while it's running.
- Any dispatcher can cancel a request, more than once. A cancellation goes to the request's districts, and can't itself be canceled.
- A cancellation carries its request. If the request was lost, the districts deliver it after all, and then the cancellation.
- Saving a cancellation and the request that it carries takes two writes, the request first. A crash between them keeps the request alone. A scenario's `crash` never falls there, since it comes between envelopes.
- Until a district has taken over, the report says that a message needs the final timestamp from a node that's collecting the proposals or whose answer is on its way, naming the sender first. If there's none, it needs a district to take over.
- The report lines up its columns, apart from a name and text that together are more than 80 columns wide.
- A link's state applies in both directions, to envelopes that are sent from then on. Loss and duplicates apply to slow links too.
- A random delay moves in steps of a millisecond, or of a microsecond if the ends of its range aren't a whole number of milliseconds apart.
- An envelope that arrives while its node is down is lost. One that a node sent before it crashed still arrives.
- A district that restarts waits one timeout before it asks about its pending messages.
- Events at the same time happen in the order that they're written, and before any envelope or timer that's due then.
- A retry, for the default end of a run, is counted as the timeout plus the longest delay in the scenario.
- If `delay`, `loss`, `duplicates` or `timeout` is given twice, the last one holds for the whole run, wherever it's written.
- Each time in a scenario, and `--until`, is from 0s to 100 years.
- A district's or a dispatcher's name can't begin with `#`. A message's can.
- Control characters in a scenario are replaced by U+FFFD.
