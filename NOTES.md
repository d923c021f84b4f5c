# Notes

## Open questions
None.

## Rules that must always hold
A message's *outcome* is its final timestamp or its withdrawal.

1. **One order.** All the districts' deliveries fit one overall order, with no cycles.
2. **At most once.** A district delivers a message at most once, whatever is repeated or restarted, and only if it was addressed.
3. **Outsiders are left alone.** A district that wasn't addressed is never asked about a message or sent anything about it, even if it's a cancellation of a request that did address that district. A timestamp needs only the addressed districts, and a district only waits behind a message that was addressed to itself. That's what SPEC.md's "cannot hold it up" means, so a district that's down can still delay a message through an earlier one that did address it.
4. **A promise survives a restart.** A district never changes a proposal or takes back a delivery, a seal or a drop, and the final timestamp is the largest proposal, however often it's worked out or repeated.
5. **Nothing waits without a reason.** A message with a final timestamp waits only while one without could precede it.
6. **The sender can die.** Once any addressed district has a message, they all deliver it, or all that have heard of it drop it, provided that the districts end up running and in touch. So a running district always has a timer for each message that it holds with no outcome.
7. **A cancellation stays behind its request.** It's never delivered first, or a district could send an ambulance that has been called off. The request is never stuck behind it, and nor is any message that's ahead of the request.
8. **A running sender is enough.** While a message's sender stays running and in touch with each addressed district, they all learn its outcome, even if they can't reach each other. The repeats and confirmations that see to this pass only between the sender and those districts.
9. **Dropped or delivered, never both.** No message is dropped by one district and delivered by another, whatever is lost, delayed or restarted.
10. **A withdrawal doesn't wait for the dead.** It needs no district that has been down since before the message was sent, so long as the others, one at least, stay running and in touch. Once one has sealed, it doesn't need the sender either.
11. **Line endings don't matter.** A scenario gives the same answer whether its lines end in LF, CRLF or a lone CR, in any mixture. Each ends one line, and line numbers in errors count them so.

## Cancellations
- Any dispatcher can cancel a request, more than once, at the same districts or at others. A cancellation can't itself be canceled.
- A cancellation carries its request, so its districts recover a request that was lost. The request's other districts hear of it when one of those takes it over.
- Saving a cancellation and the request that it carries takes two writes, the request first. A crash between them keeps the request alone. A scenario's `crash` never falls there, since it comes between envelopes.

## Withdrawals
- A district saves whom it has sent its proposal to, and any final timestamp that it works out, before it sends either. Once it has worked one out, it answers a seal with that.
- Sealing doesn't move a message in the queue, and every question about it is answered `sealed`, until the outcome arrives. A withdrawal that the district announces itself arrives as an envelope too, at the same instant.
- A district starts asking for seals at its first timeout after it seals, and ignores any `sealed` until then.
- A district that gets a withdrawal drops the message, even an unheard one. If it's asked about the message later, it answers with the withdrawal.
- A request's cancellations are dropped in the same write as it, even final ones, and so are any that the district is asked about later. The trace lists them after the request, in sending order. The district still confirms a final timestamp for one, and otherwise ignores it, so its clock doesn't move.
- A district that missed a request doesn't recover it from a seal or a withdrawal of its cancellation, or from a cancellation that it has dropped.

## Other rules
- A district confirms each outcome that reaches it from the message's sender, whether it's news or not, and whether or not the message can be delivered yet. A confirmation can be delayed, lost or repeated like any envelope.
- A sender that's told the outcome by a district sends nothing until its next timeout, and being told doesn't count as that district's confirmation.
- A sender's repeats go to the districts in the order that they're addressed. Its timeouts keep their beat, counted from when it sent the message.
- A dispatcher saves nothing, so a crash ends its repeats, even if it restarts. If it crashes before any district has its message, the message is lost, and the report lists it as unheard.
- No order is promised between two requests from one dispatcher, beyond their being in the same order everywhere.
- A message may address any number of districts from one up, though a takeover among hundreds takes hundreds of megabytes. Only a dispatcher can send, and only while it's running.
- Until a district has taken over, the report says that an unsealed message, even one that's being withdrawn, needs the final timestamp from a node that's collecting proposals or seals or whose answer is on its way, or from a running sender that's still repeating to that district. It names the sender first. If there's none, it needs a district to take over.
- The report's last line counts a message as unheard from when it's sent, whether its sender is still trying or has crashed. A district that has dropped one has heard of it. With none unheard, the line doesn't mention them.
- That line is printed if a message is waiting or unheard, or if the run had more to do. So a sender that's still repeating to a district that delivered and then went down leaves a run stopped "with 0 messages waiting".
- The report lines up its columns, apart from a name and text that together are more than 80 columns wide.
- The trace shows an envelope as lost when it's sent, so a lost answer or confirmation comes just before any drops and deliveries that the same envelope brings.
- A link's state applies in both directions, to envelopes that are sent from then on. Loss and duplicates apply to slow links too.
- A random delay moves in steps of a millisecond, or of a microsecond if the ends of its range aren't a whole number of milliseconds apart.
- An envelope that arrives while its node is down is lost. One that a node sent before it crashed still arrives.
- A district that restarts waits one timeout before it asks about its pending messages, in the order that it proposed them.
- Events at the same time happen in the order that they're written, and before any envelope or timer that's due then.
- A retry, for the default end of a run, is counted as the timeout plus the longest delay in the scenario.
- If `delay`, `loss`, `duplicates` or `timeout` is given twice before the first event, the last one holds. After that event, it's refused for being late, even if it would change nothing or its value is wrong too.
- Each time in a scenario, and `--until`, is from 0s to 100 years.
- A district's or a dispatcher's name can't begin with `#`. A message's can.
- Control characters in a scenario, other than tabs and line endings, are replaced by U+FFFD.
