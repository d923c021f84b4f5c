# Orders Across District Lines

Dispatchers send cover requests and cancellations to overlapping groups of ambulance districts, and
the districts deliver them in one consistent order, by Skeen's algorithm. This command plays a
scenario on a simulated network, and prints each district's deliveries and what any waiting message
is stuck behind.

Build it with `stet build`, and then:

    $ tmp/main examples/outage.txt --until 5s
    north
      waiting  m1: cover High Moor  proposed 1  needs a proposal from west (down)
      waiting  m2: cover Mill Road  final 2     stuck behind m1

    east
      delivered  m2: cover Mill Road  final 2  at 202ms

    west (down)
      unheard  m1: cover High Moor

    Overall order: m2
    Stopped at 5s, with 2 messages waiting.

`unheard` means that a message was addressed to the district and hasn't reached it. The last line
counts the messages that none of their districts has heard of, as in `with 1 message waiting and 2
unheard`. Also try `tmp/main examples/ring.txt` and `tmp/main examples/sender-dies.txt --trace`.

A `withdrawn` row is a message that the district has dropped, and the line `Withdrawn: m1, c1` lists
what any district has dropped. A row with `sealed 1` for `proposed 1` is being withdrawn, and may
still be delivered. It `needs an answer from` the districts whose seals this one hasn't collected.

| Option | Meaning |
|-|-|
| `FILE` | The scenario. Without one, it's read from standard input. |
| `--seed N` | Picks the random delays, losses and duplicates. The same seed gives the same run. |
| `--until TIME` | Stops at that simulated time. The default leaves time for 100 retries after the last event. |
| `--trace` | First prints every envelope, crash, timeout, drop and delivery. |

**A run's cost follows simulated time,** and not just the scenario's size. Retries and repeats never
slow down, and each is simulated. So a long outage, a very slow link or a tiny `timeout` can make a
few lines take a lot of time and memory. Use `--until` to stop such a run sooner.

It exits with 0 after a run, even if messages are waiting, with 2 for a bad option or scenario, and
with 3 if the output couldn't be written. A closed pipe, as with `| head`, ends it with 141.

## Scenarios

    # Declare each name before it's used. A comment takes a whole line.
    districts north east west
    dispatchers ana ben

    # These are optional, and shown with their defaults. They hold for the whole run.
    delay 10ms 50ms
    loss 0%
    duplicates 0%
    timeout 500ms

    # Events go in order of time. The text after a colon is optional.
    at 0ms  slow ana east 2s
    at 0ms  cover m1 from ana to north east: Mill Road
    at 10ms cancel m1 from ben as c1
    at 10ms cancel m1 from ana as c2 to east
    at 20ms crash north
    at 20ms cut ben east
    at 2s   withdraw m1 from ana
    at 3s   restart north
    at 3s   mend ana east

`delay` takes a range or a single time. `slow` gives a link a fixed delay, `cut` makes it lose
everything, and `mend` undoes either. `withdraw` tries to take back a request or a cancellation. Only
its sender can do that, only once, and not if it has crashed since sending it.

A cancellation goes to all of its request's districts, unless `to` names one or more of them, each
once. It's then addressed to just those, in the order written, and the others have no row for it.

## How it works

1. The sender asks each addressed district for a timestamp.
2. A district proposes one that's later than any it has seen, and saves it before it answers.
3. With every proposal in, the sender announces the largest as final. Each district confirms it, and
   at every `timeout` the sender repeats it to those that haven't.
4. A district delivers a final message once nothing pending could precede it. Ties go by message id.
5. A district that has waited `timeout` for a final timestamp takes the sender's part, and keeps
   trying. Proposals never change, so everyone who does that gets the same answer.

A cancellation that leaves out a district can get a lower final timestamp than its request. It's then
ordered by the request's, so that it still comes second, though its row shows its own.

A withdrawal has to allow for a district that delivered the message and then died:

1. A sender that knows the message's outcome, its final timestamp or its withdrawal, is too late.
   Otherwise it stops collecting proposals, and asks each addressed district to seal the message.
2. A district that knows the outcome answers with it. One that has sent its proposal to no other
   district drops the message. Any other seals it: it stops sending and collecting proposals for it,
   names the districts that it has told, and asks for seals when it takes over.
3. Once some district and all that it names have sealed, nobody can ever have every proposal. Whoever
   sees that announces the withdrawal, which travels like a final timestamp.
4. A district that drops a request drops its cancellations too.

So a message can stay stuck, even when withdrawn, behind a dead district that had been sent the
others' proposals.

The nodes' rules are in src/node.stet, src/ledger.stet and src/coordinator.stet, and use no clock or
network. The disk is simulated too: a restart keeps a node's ledger, and loses all else.

## What's proved

These hold for any number of districts, after any sequence of sends, withdrawals, delays, losses,
duplicates, timeouts and restarts, including a crash between the two writes that a cancellation can
take. They assume that no envelope is altered, and that each single write to a ledger is atomic and
survives. The simulator numbers the messages, so real dispatchers would need their own way to keep
ids unique. Most are stated in src/guarantees.stet.

- The districts' delivery orders, taken together, have no cycle.
- The report has an `Overall order` line once anything is delivered. It lists each delivered message
  once, and nothing else, in an order that fits every district's. The proof stops at the report's
  text, and takes the messages' names from the parser.
- A district delivers a message at most once, and only if it was addressed.
- No message is dropped by one district and delivered by any. A message is only dropped if its sender
  withdrew it, or it cancels a request whose sender withdrew that.
- Only a message's sender and its addressed districts ever get or send an envelope about it. The
  final timestamp is announced as soon as one node has collected the addressed districts' proposals,
  and nobody else's is waited for.
- A message's final timestamp is the largest of those proposals. It's delivered at that timestamp,
  unless it's a cancellation that leaves out a district and is delivered at its request's larger one.
  No proposal, recorded final timestamp, seal, drop or delivery is ever changed or taken back.
- Once a district has recorded a message's final timestamp, and unless it has dropped it, it holds
  it back only behind one that was also addressed to it, has no outcome there and could precede it.
- A district that delivers a cancellation has delivered its request first. One that has dropped a
  request has dropped each cancellation of it that it holds.
- A cancellation is addressed to just the districts that it's sent to, and the rules above leave the
  request's others out of it: they never hold, drop or deliver it. A request that's recovered from
  it keeps all of its own districts. Getting those names from the scenario is only tested.
- Sending a message asks every addressed district, and asks for a timer to try again.
- Withdrawing a message whose proposals the sender is still collecting asks every addressed district
  to seal it. Otherwise it changes no node, and sends nothing. A district answers as in step 2 above,
  and nobody collects proposals for a message that it has sealed or withdrawn. A node that's asking
  for seals announces the withdrawal just when some district, and all that it names, have answered.
- The sender can die:
  - Each running district has a timer for every message that it holds with no outcome, also after a
    restart. The timer is in the simulator's queue, and is due within the scenario's timeout.
  - A district that times out on such a message asks every addressed district, for a seal if it has
    sealed. A node answers each question that it gets, and records an outcome. It keeps the
    proposals that it's collecting until it has them all, is told the outcome, restarts, or seals,
    drops or withdraws the message.
  - So if a run has nothing left to do, and a message's districts are all running, then either none
    has heard of it, or all have delivered it, or one has dropped it and none has it waiting. That a
    run gets that far is only tested.
- A district confirms each outcome that it gets from the sender, and no other. A confirmation only
  goes to the sender, from a district that has recorded an outcome.
- Only a message's sender repeats its outcome, and only to addressed districts. Each timeout sends
  it to the districts that it's still waiting on, and a confirmation takes just that district off
  the list. A restart ends the repeats.
- A sender that hasn't crashed doesn't give up. Until every addressed district has recorded an
  outcome, it has a timer for the message, and each timeout asks again or repeats the outcome. That
  doesn't depend on the links between the districts. That the repeats get through is only tested.

## What's only tested

The drawn storms mix requests, cancellations at some or all districts, withdrawals, crashes, and cut
and slow links on a lossy network, with timeouts from 20ms to 3s. A scenario can't put a crash
between two writes, so that's tried on the nodes directly, in src/cluster.tests.

- That the retries come to an end, so that messages do get delivered or dropped, once the districts
  are running and in touch. That includes the simulator's part in firing timers and carrying
  envelopes.
- That a withdrawal finishes without a district that was down all along, and without its sender once
  it has reached a district.
- That a sender which stays running and in touch gets its outcome to districts that are cut off from
  each other, that its timeouts keep their beat, and that it repeats in the order addressed.
- That a node does nothing while it's down, and that its timers die with it.
- That the death of a district that no message addresses changes nothing. One that's down can still
  delay a message indirectly, through an earlier message that did address it: see NOTES.md.
- The rest of the report, including what a message is `stuck behind`, whom it `needs` and the last
  line's counts. It's compared with a plain model, src/onlooker.tests, all through the storms. The
  blocking message and the missing proposals come from proved functions, but putting them into words
  isn't proved.
- Reading scenarios, which is also what keeps a district from being a sender and refuses a bad
  `withdraw` or `to`, the network's delays and losses, `--trace`, and writing the output.

Indexes and sums that aren't proved safe are checked at run time, so a bug there stops the command.
