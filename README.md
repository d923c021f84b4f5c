# Orders Across District Lines

Dispatchers send cover requests and cancellations to overlapping groups of ambulance districts, and
the districts deliver them in one consistent order, by Skeen's algorithm. This command plays a
scenario on a simulated network, and prints each district's deliveries and what any waiting message
is stuck behind.

Build it with `stet build`, and then:

    $ tmp/main examples/outage.txt --until 5s
    north
      waiting  m1: cover High Moor  proposed 1  needs a proposal from west (down)
      waiting  m2: cover Mill Road  final 2     stuck behind m1

    east
      delivered  m2: cover Mill Road  final 2  at 202ms

    west (down)
      unheard  m1: cover High Moor

    Overall order: m2
    Stopped at 5s, with 2 messages waiting.

`unheard` means that a message was addressed to the district and hasn't reached it. The last line
counts the messages that none of their districts has heard of, as in `with 1 message waiting and 2
unheard`. Also try `tmp/main examples/ring.txt` and `tmp/main examples/sender-dies.txt --trace`.

A `withdrawn` row is a message that the district has dropped, and the line `Withdrawn: m1, c1` lists
what any district has dropped. A row with `sealed 1` for `proposed 1` is being withdrawn, and may
still be delivered. It `needs an answer from` the districts whose seals this one hasn't collected.

| Option | Meaning |
|-|-|
| `FILE` | The scenario. Without one, it's read from standard input. |
| `--seed N` | Picks the random delays, losses and duplicates. The same seed gives the same run. |
| `--until TIME` | Stops at that simulated time. The default leaves time for 100 retries after the last event. |
| `--trace` | First prints every envelope, crash, timeout, drop and delivery. |

**A run's cost follows simulated time,** and not just the scenario's size. Retries and repeats never
slow down, and each is simulated. So a long outage, a very slow link or a tiny `timeout` can make a
few lines take a lot of time and memory. Use `--until` to stop such a run sooner.

It exits with 0 after a run, even if messages are waiting, with 2 for a bad option or scenario, and
with 3 if the output couldn't be written. A closed pipe, as with `| head`, ends it with 141.

## Scenarios

    # Declare each name before it's used. A comment takes a whole line.
    districts north east west
    dispatchers ana ben

    # These settings are optional, and shown with their defaults.
    delay 10ms 50ms
    loss 0%
    duplicates 0%
    timeout 500ms

    # Events go in order of time. The text after a colon is optional.
    at 0ms  slow ana east 2s
    at 0ms  cover m1 from ana to north east: Mill Road
    at 10ms cancel m1 from ben as c1
    at 10ms cancel m1 from ana as c2 to east
    at 20ms crash north
    at 20ms cut ben east
    at 2s   withdraw m1 from ana
    at 3s   restart north
    at 3s   mend ana east

Settings hold for the whole run, and go before the events, so one after the first event makes a bad
scenario. Names can be declared among the events. Lines end in LF, CRLF or a lone CR, in any mixture.

`delay` takes a range or a single time. `slow` gives a link a fixed delay, `cut` makes it lose
everything, and `mend` undoes either. `withdraw` tries to take back a request or a cancellation. Only
its sender can do that, only once, and not if it has crashed since sending it.

A cancellation goes to all of its request's districts, unless `to` names one or more of them, each
once. It's then addressed to just those, in the order written, and the others have no row for it.

## Before you cancel or withdraw

A request stands unless its sender withdraws it, and districts must wait where one that's down may
have delivered it. So beware:

- Withdrawing a cancellation leaves its request in force, even a lost one that it brought back.
- Withdrawing a message can stall districts that would have delivered it, if another has gone down.
- A cancellation waits for its request, and can bring back one that was lost, or whose withdrawal its
  districts missed. If one of the request's districts is down, even one that the cancellation leaves
  out, later calls then wait too, and nobody can withdraw the request once its sender has crashed.

## How it works

1. The sender asks each addressed district for a timestamp.
2. A district proposes one that's later than any it has seen, and saves it before it answers.
3. With every proposal in, the sender announces the largest as final. Each district confirms it, and
   at every `timeout` the sender repeats it to those that haven't.
4. A district delivers a final message once nothing pending could precede it. Ties go by message id.
5. A district that has waited `timeout` for a final timestamp takes the sender's part, and keeps
   trying. Proposals never change, so everyone who does that gets the same answer.

Once a district has recorded a request's final timestamp, each cancellation of it queues there by
that timestamp or by its own, whichever is larger. Its own is its proposal until it's final, and its
row still shows that. So it always comes second, even if it leaves out a district and ends up with
the lower final timestamp.

A withdrawal has to allow for a district that delivered the message and then died:

1. A sender that knows the message's outcome, its final timestamp or its withdrawal, is too late.
   Otherwise it stops collecting proposals, and asks each addressed district to seal the message.
2. A district that knows the outcome answers with it. One that has sent its proposal to no other
   district drops the message. Any other seals it: it stops sending and collecting proposals for it,
   names the districts that it has told, and asks for seals when it takes over.
3. Once some district and all that it names have sealed, nobody can ever have every proposal. Whoever
   sees that announces the withdrawal, which travels like a final timestamp.
4. A district that drops a request drops its cancellations too.

So a message can stay stuck, even when withdrawn, behind a dead district that had been sent the
others' proposals.

The nodes' rules are in src/node.stet, src/ledger.stet and src/coordinator.stet, and use no clock or
network. The disk is simulated too: a restart keeps a node's ledger, and loses all else.

## What's proved

These rules hold for any number of districts, after any sequence of sends, withdrawals, delays,
losses, duplicates, timeouts and restarts. A *node* is a district or a dispatcher, and a message's
*outcome* is its final timestamp or its withdrawal. Most of the rules are in src/guarantees.stet.

They assume that no envelope is altered, and that each write to a district's disk is atomic and
survives. A crash may come between two writes. The simulator numbers the messages, so real
dispatchers would need their own way to keep ids unique.

**It isn't proved that a message ever gets through.** That, playing the scenario, most of reading it
and the rows of the report are only tested.

Order:
- The districts' delivery orders, taken together, have no cycle.
- Once anything is delivered, the report has an `Overall order` line. It lists just the delivered
  messages, once each, in an order that fits every district's.
- A district delivers a message at most once, and only if it was addressed.
- A message's final timestamp is the largest of its districts' proposals. It's announced as soon as
  one node has them all.
- A message is ordered by its final timestamp. The one exception is a cancellation that leaves out a
  district, which is ordered by its request's if that's larger.
- No proposal, recorded final timestamp, seal, drop or delivery is ever changed or taken back.

Who can hold a message up:
- Only a message's sender and its addressed districts ever get or send an envelope about it.
- A district holds back a final message only behind another that's also addressed to it, has no
  outcome there, and is ahead in its queue. That other message may be waiting for any of its own
  districts. So one that's down can delay a message that doesn't address it, for as long as it's down.
- The message at the head of a district's queue could really come first: it would stay there if the
  district's own proposal became its final timestamp.
- A cancellation always queues behind its request. Neither the request, nor any message that's ahead
  of the request, is ever stuck behind it.

Cancellations:
- A district that delivers a cancellation has delivered its request first. One that has dropped a
  request has dropped each cancellation of it that it holds.
- A district that a cancellation leaves out never gets, drops or delivers it. It can still delay it,
  if the request is waiting for that district.
- A lost request that's recovered from a cancellation keeps all of its own districts.

Withdrawals:
- No message is both dropped and delivered, even by different districts.
- A message is only dropped if its sender withdrew it, or it cancels a request that was withdrawn.
- A sender that withdraws a message while it's collecting the proposals asks each addressed district
  to seal it. At any other time, withdrawing does nothing.
- A district that's asked to seal answers with the outcome if it knows it. Otherwise it drops the
  message if it has no record of sending its proposal to another district, and seals it if it has.
  That record leaves no district out. That it lists no extra ones is only tested.
- Nobody collects proposals for a message that it has sealed or withdrawn.
- A withdrawal is announced only once some district, and each that it sent its proposal to, have
  sealed. That it's announced as soon as they've all answered is only tested.

Nobody gives up:
- Sending a message asks each addressed district, and sets a timer to try again.
- A sender that hasn't crashed keeps that timer until each of those districts has recorded the
  outcome, even if they can't reach each other. At each timeout it asks again or repeats the outcome.
- A running district has a timer, due within `timeout`, for each message that it holds with no
  outcome, also after a restart. When it fires, the district asks each addressed district for a
  proposal, or for a seal if it has sealed. So the sender can die.
- A district answers each question that it gets, and records an outcome that it's told.
- A node keeps the proposals that it has collected until it has them all, is told the outcome,
  restarts, or seals, drops or withdraws the message.
- Suppose that a run has nothing left to do, and a message's districts are all running. Then none has
  heard of it, or all have delivered it, or one has dropped it and none has it waiting.

Confirmations and repeats:
- A district confirms each outcome that it gets from the sender, and no other. It confirms only to
  the sender, and only once it has recorded an outcome.
- Only the sender repeats an outcome. At each timeout it sends it to the addressed districts that
  haven't confirmed. A restart ends the repeats.

Reading a scenario:
- Once an event has been read, a later line can only add names and events. It never changes a setting
  or an earlier event.

## What's only tested

The drawn storms mix requests, cancellations at some or all districts, withdrawals, crashes, and cut
and slow links on a lossy network, with timeouts from 20ms to 3s. A scenario can't put a crash
between two writes, so that's tried on the nodes directly, in src/cluster.tests.

- That the retries come to an end, so that messages do get delivered or dropped, once the districts
  are running and in touch. That includes the simulator's part in firing timers and carrying
  envelopes.
- That a withdrawal finishes without a district that was down all along, and without its sender once
  it has reached a district.
- That a sender which stays running and in touch gets its outcome to districts that are cut off from
  each other, that its timeouts keep their beat, and that it repeats in the order addressed.
- That a node does nothing while it's down, and that its timers die with it.
- That the death of a district that no message addresses changes nothing.
- The rest of the report, including the exact order of waiting rows, what a message is `stuck behind`,
  whom it `needs` and the last line's counts. It's compared with a plain model, src/onlooker.tests,
  all through the storms. The blocking message and the missing proposals come from proved functions,
  but putting them into words isn't proved.
- Reading a scenario and playing its events, so that each message has the name, the sender and the
  districts that are written there. That includes the three line endings, the line numbers in errors,
  and refusing a late setting, a district as a sender, and a bad `withdraw` or `to`.
- The network's delays and losses, `--trace`, and writing the output.

Indexes and sums that aren't proved safe are checked at run time, so a bug there stops the command.
