# Orders Across District Lines

Ambulance dispatchers near a border send cover requests and cancellations to two or three districts
at once. The districts have to act on those messages in one consistent order, without involving any
district that a message doesn't address. This program has the rules that each of them follows, which
are Skeen's algorithm, and a command that tries those rules on a simulated network.

## Playing a scenario

A scenario says who there is, and what happens when. This one is examples/outage.txt:

    # West is down for ten seconds. Stop the run before then to see what's stuck.
    districts north east west
    dispatchers ana ben

    at 0ms   crash west
    at 0ms   cover m1 from ana to north west: High Moor
    at 100ms cover m2 from ben to north east: Mill Road
    at 10s   restart west

Build the command with `stet build`, and play the first five seconds:

    $ tmp/main examples/outage.txt --until 5s
    north
      waiting  m1: cover High Moor  proposed 1  needs a proposal from west (down)
      waiting  m2: cover Mill Road  final 2     stuck behind m1

    east
      delivered  m2: cover Mill Road  final 2  at 202ms

    west (down)
      unheard  m1: cover High Moor

    Overall order: m2
    Stopped at 5s, with 2 messages waiting.

The districts order messages by *timestamps*, which are counts and not times of day. Each district
that a message addresses *proposes* a timestamp for it, and the largest proposal becomes *final*. A
district *delivers* a message, which means that it acts on it, once the timestamp is final and
nothing else that it holds could come earlier.

Here west is down, so it hasn't heard of m1, and m1's timestamp can't become final. North has to
hold m2 back as well, since m1 could still end up ahead of it. East wasn't sent m1, so it has
delivered m2. If you leave out `--until`, the run goes on past west's restart, and everything is
delivered. Also try `tmp/main examples/ring.txt` and `tmp/main examples/sender-dies.txt --trace`.

### Reading the report

Each district has a row for every message that has been addressed to it.

| Row | Meaning |
|-|-|
| `delivered` | The district delivered the message at the time shown. These rows are in delivery order. |
| `waiting` | The message is in the district's queue, and these rows are in that order. The row says what the message `needs` for a final timestamp, or which message it's `stuck behind`, or both. |
| `withdrawn` | The district has dropped the message, because it or the request that it cancels was withdrawn. |
| `unheard` | The message hasn't reached the district. |

A waiting row that says `sealed 1` in place of `proposed 1` is being withdrawn, and may still be
delivered. It `needs an answer from` the districts whose seals this one hasn't collected, as "How it
works" explains.

`Overall order` lists what has been delivered anywhere, in an order that fits every district's. A
line such as `Withdrawn: m1, c1` lists what any district has dropped. If anything is unfinished, the
last line counts the messages that are waiting somewhere, and any that none of their districts has
heard of, as in `with 1 message waiting and 2 unheard`.

### Options

| Option | Meaning |
|-|-|
| `FILE` | The scenario. Without one, it's read from standard input. |
| `--seed N` | Picks the random delays, losses and duplicates. The same seed gives the same run. |
| `--until TIME` | Stops at that simulated time. The default leaves time for 100 retries after the last event. |
| `--trace` | First prints every envelope, crash, timeout, drop and delivery. |

**A run's cost follows simulated time,** and not just the scenario's size. Retries and repeats never
slow down, and each is simulated. So a long outage, a very slow link or a tiny `timeout` can make a
few lines take a lot of time and memory. Use `--until` to stop such a run sooner.

The command exits with 0 after a run, even if messages are waiting, with 2 for a bad option or
scenario, and with 3 if the output couldn't be written. A closed pipe, as with `| head`, ends it
with 141.

## Writing a scenario

This scenario has every kind of line:

    # Declare each name before it's used. A comment takes a whole line.
    districts north east west
    dispatchers ana ben

    # These settings are optional, and shown with their defaults.
    delay 10ms 50ms
    loss 0%
    duplicates 0%
    timeout 500ms

    # Events go in order of time. The text after a colon is optional.
    at 0ms  slow ana east 2s
    at 0ms  cover m1 from ana to north east: Mill Road
    at 10ms cancel m1 from ben as c1
    at 10ms cancel m1 from ana as c2 to east
    at 20ms crash north
    at 20ms cut ben east
    at 2s   withdraw m1 from ana
    at 3s   restart north
    at 3s   mend ana east

Settings hold for the whole run, and go before the events, so one after the first event makes a bad
scenario. Names can be declared among the events. Lines end in LF, CRLF or a lone CR, in any
mixture.

`delay` takes a range or a single time. `slow` gives a link a fixed delay, `cut` makes it lose
everything, and `mend` undoes either. `withdraw` tries to take back a request or a cancellation.
Only its sender can do that, only once, and not if it has crashed since sending it.

A cancellation goes to all of its request's districts, unless `to` names one or more of them, each
once. It's then addressed to just those, in the order written, and the others have no row for it.

## Before you cancel or withdraw

A request stands unless its sender withdraws it, and districts must wait where one that's down may
have delivered it. So beware:

- Withdrawing a cancellation leaves its request in force, even a lost one that it brought back.
- Withdrawing a message can stall districts that would have delivered it, if another has gone down.
- A cancellation waits for its request, and can bring back one that was lost, or whose withdrawal
  its districts missed. If one of the request's districts is down, even one that the cancellation
  leaves out, later calls then wait too, and nobody can withdraw the request once its sender has
  crashed.

## How it works

Each question and answer travels in an *envelope*, which the network may delay, repeat or lose.

1. The sender asks each addressed district for a timestamp.
2. A district proposes one that's later than any it has seen, and saves it before it answers.
3. With every proposal in, the sender announces the largest as final. Each district confirms it, and
   at every `timeout` the sender repeats it to those that haven't.
4. A district delivers a final message once nothing pending could precede it. Ties go by sending
   order.
5. A district that has waited `timeout` for a final timestamp takes the sender's part, and keeps
   trying. Proposals never change, so everyone who does that gets the same answer.

Once a district has recorded a request's final timestamp, each cancellation of it queues there by
that timestamp or by its own, whichever is larger. Its own is its proposal until it's final, and its
row still shows that. So it always comes second, even if it leaves out a district and ends up with
the lower final timestamp: `m1 final 3` can be followed by `c1 final 2`.

A withdrawal has to allow for a district that delivered the message and then died:

1. A sender that knows the message's outcome, its final timestamp or its withdrawal, is too late.
   Otherwise it stops collecting proposals for good. It asks each addressed district to seal the
   message, at once and again at every `timeout`.
2. A district that knows the outcome answers with it. One that has sent its proposal to no other
   district drops the message. Any other seals it: it stops sending and collecting proposals for it,
   names the districts that it has told, and asks for seals when it takes over.
3. Once some district and all that it names have sealed, nobody can ever have every proposal.
   Whoever sees that announces the withdrawal, which is confirmed and repeated like a final
   timestamp.
4. A district that drops a request drops its cancellations too.

Nobody is voted out, and no message is dropped merely for being slow. So if a district never comes
back, its messages wait unless they're withdrawn. Even a withdrawn one can stay stuck, if that
district had been sent the others' proposals.

The districts' and dispatchers' rules are in src/node.stet, src/ledger.stet and
src/coordinator.stet, and use no clock or network. The disk is simulated too: a restart keeps a
district's ledger, and loses all else.

## What's proved

A dispatcher can rely on these rules for any number of districts, after any sequence of sends,
withdrawals, delays, losses, duplicates, timeouts and restarts. Most are in src/guarantees.stet.

- **There is one order.** The districts' delivery orders, taken together, have no cycle. Once
  anything is delivered, the report's `Overall order` lists just the delivered messages, once each,
  in an order that fits every district's.
- **Nothing is delivered twice.** A district delivers a message at most once, and only if it was
  addressed. No delivery, drop, proposal, seal or recorded final timestamp is ever changed or taken
  back.
- **Other districts are left alone.** Only a message's sender and its addressed districts ever get
  or send an envelope about it. A district that a cancellation leaves out never gets, drops or
  delivers it.
- **Nothing waits without a reason.** A district holds back a final message only behind another
  that's also addressed to it, has no outcome there, and could really come first. That other message
  may be waiting for any of its own districts. So one that's down can delay a message that doesn't
  address it, for as long as it's down.
- **A cancellation stays behind its request.** A district that delivers it has delivered the request
  first. Neither the request, nor any message that's ahead of the request, is ever stuck behind it.
  A lost request that it brings back keeps all of its own districts.
- **A message is never both dropped and delivered,** even by different districts. It's only dropped
  if its sender withdrew it, or it cancels a request that was withdrawn. A district that has dropped
  a request has dropped each cancellation of it that it holds.
- **Nobody gives up.** A sender that hasn't crashed keeps trying until each addressed district has
  recorded the outcome. A running district keeps asking about each message that it holds with no
  outcome, also after a restart, so it doesn't depend on the sender. If a run has nothing left to do
  and a message's districts are all running, then none has heard of it, or all have delivered it, or
  one has dropped it and none has it waiting.

**It isn't proved that a message ever gets through,** since the retries aren't proved to end. That,
playing the scenario, most of reading it and the rows of the report are only tested.

The proofs assume that no envelope is altered, and that each write to a district's disk is atomic
and survives. A crash may come between two writes. The simulator numbers the messages, so real
dispatchers would need their own way to keep ids unique.

These steps of the exchange are proved too:

- A message's final timestamp is the largest of its districts' proposals, and is announced as soon
  as one district or dispatcher has them all. The message is ordered by it, unless it's a
  cancellation that leaves out a district and its request's is larger.
- A district answers each question, and records each outcome that it's told. It confirms just the
  outcomes that come from the sender, and the sender repeats to just those that haven't confirmed.
- Withdrawing asks each addressed district for a seal, unless it's too late, and each answers as
  described above. A district's record of whom it sent its proposal leaves nobody out. The
  withdrawal is announced only once some district, and all that it told, have sealed.

Of reading a scenario, it's proved that no line after the first event changes a setting or an
earlier event.

## What's only tested

A *storm* is a scenario that a test draws at random. The storms mix requests, cancellations at some
or all districts, withdrawals, crashes, and cut and slow links on a lossy network, with timeouts
from 20ms to 3s. A scenario can't put a crash between two writes, so that's tried on the districts
directly, in src/cluster.tests.

These are only tested:

- That the retries come to an end, so that messages do get delivered or dropped, once the districts
  are running and in touch. That includes the simulator's part in firing timers and carrying
  envelopes.
- That a withdrawal finishes without a district that was down all along, and without its sender once
  it has reached a district. That it's announced as soon as enough districts have answered, and that
  a district's seal names no extra districts.
- That a sender which stays running and in touch gets its outcome to districts that are cut off from
  each other, that its timeouts keep their beat, and that it repeats in the order addressed.
- That a district or a dispatcher does nothing while it's down, and that its timers die with it.
- That the death of a district that no message addresses changes nothing.
- The rest of the report, including the exact order of waiting rows, what a message is
  `stuck behind`, whom it `needs` and the last line's counts. It's compared with a plain model,
  src/onlooker.tests, all through the storms. The blocking message and the missing proposals come
  from proved functions, but putting them into words isn't proved.
- Reading a scenario and playing its events, so that each message has the name, the sender and the
  districts that are written there. That includes the three line endings, the line numbers in
  errors, and refusing a late setting, a district as a sender, and a bad `withdraw` or `to`.
- The network's delays and losses, `--trace`, and writing the output.

Indexes and sums that aren't proved safe are checked at run time, so a bug there stops the command.
