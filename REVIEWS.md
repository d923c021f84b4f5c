# Reviews

The owner has decided cases 1 to 5 below. Case 1 was a bug, which rule 12 of NOTES.md now rules out,
as rule 13 does the lone CR. Cases 2 to 5 stay as they are, and README.md warns of them.

## 2027-01-07, at bd244cc

**No bug found.** Three cases for the owner to decide are below.

Tried, all on the built program:
- The 24 given cases, and 6,000 random scenarios among 2 to 5 districts, with cancellations at some
  districts, withdrawals, crashes, cut and slow links, loss, duplicates and no delay at all. A separate
  checker read each trace and report for order, repeats, outsiders, changed proposals, overtaking,
  drops and the last line's counts. It also checked that runs finish once all is mended, with the
  districts cut off from each other, and with one district down all along.
- Bad `to` lists, keywords as names, wide and control characters, CRLF, times from 1ns to 100 years,
  bad options, a folder as the file, and a full or closed output.
- 40,000 each of requests, districts, dispatchers and cancellations of one request (1.2 s at most), a
  10 MB text, and a day's outage with 10 messages waiting (5 s). One request to 200 districts, with
  one down, takes 14 s.

### For the owner to decide
Each follows a line of NOTES.md, and could still hurt. Each input goes after these lines:

    districts north east west
    dispatchers ana ben
    delay 10ms

**1. Should a cancellation hold up messages that it can no longer precede?**

    at 0s cover a from ana to north
    at 0s cover b from ana to north
    at 0s cover c from ana to north
    at 1s cover m1 from ana to north east west
    at 1005ms cancel m1 from ben as c1 to east west
    at 1006ms cover m2 from ana to east
    at 1012ms crash west

East delivers nothing, until west restarts or ben withdraws c1:

    waiting  c1: cancel m1  proposed 2  needs a proposal from west (down)
    waiting  m2: cover      final 3     stuck behind c1
    waiting  m1: cover      final 4     stuck behind c1

East knows that c1 has to follow m1, at 4, so it could deliver m2 and m1. m2 is an unrelated call, to
east alone. Rule 5 says that a final message waits only while another "could precede it", but
NOTES.md also says that a cancellation "holds the place of its proposal" until it's final. A request
can wait behind its own cancellation without `to` as well, so a change would alter older scenarios'
output.

**2. Should withdrawing a cancellation leave behind a request that it brought back?**

    at 0s cut ana north
    at 0s cut ana east
    at 0s cover m1 from ana to north east
    at 1s crash ana
    at 2s cancel m1 from ben as c1
    at 2005ms withdraw c1 from ben

Without ben's two lines, m1 is lost and nobody hears of it. With them, both districts deliver m1 at
2.53s and drop c1, so calling off a request and taking that back sends ambulances. NOTES.md says that
withdrawing a cancellation "leaves its request as it was", which here means as it was once recovered.

**3. Is it acceptable that north, once down, can still keep east and west from being stood down?**

    at 0s cover m1 from ana to north east west
    at 15ms cut ana east
    at 15ms cut ana west
    at 40ms crash ana
    at 40ms crash north
    at 2s cancel m1 from ben as c1 to east west

North has taken the call, as in the ticket. But east and west missed m1's final timestamp, so they
show `c1 … final 2  stuck behind m1` until north restarts, and later calls to them wait too. Nobody
can withdraw m1, since ana has crashed. Rule 3 allows this, though the ticket reads as if a district
that's left out couldn't hold a cancellation up.

## 2027-01-07, at fe29cac

**No bug found.** Two more cases for the owner to decide are below.

Tried, all on the built program, where the review above didn't look:
- The tickets' promise that older scenarios keep their output: 8,000 random scenarios each against
  builds from before `to` (f4cc07e) and before `withdraw` (d80fa73), with the same trace and report
  byte for byte. Naming all of a request's districts gives the same as leaving `to` out.
- 8,000 scenarios in which events, envelopes and timers often tie. Each plays the same without
  `--trace`, 99 years later, and with its names declared in another order beside a dead outsider.
- Each of those stopped by `--until` at four moments. The trace is the start of the full one, `needs`
  names only the message's sender and other districts, and no row is delivered before the message that
  it's `stuck behind` has an outcome there.
- The program piped into itself, a scenario given twice, the examples cut short at every byte, links,
  slow pipes, UTF-16, extreme seeds, other ways to write a time, and the rates of loss and duplicates.
  A file whose lines end in CR alone is read as one line. So if it starts with a comment, the answer
  is `Nothing was delivered.`, with exit 0. Such files are too rare for me to count that.
- 200,000 messages sent at once or queued behind one, and 200,000 cancellations of a request that's
  stuck, withdrawn or about to be (10 s and 560 MB at most, growing about in step with the count). A
  12-hour shift with a request every 5 seconds and a two-hour outage takes 19 s.

### For the owner to decide
Both follow the tickets and NOTES.md, and could still hurt. They're numbered on from those above, and
each input goes after the same three lines.

**4. Is it acceptable that withdrawing a message can be what gets it stuck?**

    at 0s cover m1 from ana to north east west
    at 5ms slow ana west 1s
    at 5ms cut north east
    at 525ms crash west
    at 800ms withdraw m1 from ana
    at 1s mend north east
    at 2s cover m2 from ben to north east

Without the `withdraw` line, west's proposal reaches ana at 1.01s, and north and east deliver m1 at
1.02s and m2 at 2.03s. With it, ana ignores that proposal, and both show this until west restarts:

    waiting  m1: cover  sealed 1  needs an answer from west (down)
    waiting  m2: cover  final 2   stuck behind m1

README.md and NOTES.md say that a message can stay stuck when it's withdrawn, but not that withdrawing
can stall districts that would have carried on. Ana can't take the withdrawal back.

**5. Should a cancellation bring back a request that has been withdrawn, and stall its districts?**

    at 0s cut ana east
    at 0s cut ana west
    at 0s cover m1 from ana to north east west
    at 100ms withdraw m1 from ana
    at 1s crash ana
    at 1s crash north
    at 2s cancel m1 from ben as c1 to east west
    at 4s cover m2 from ben to east west

North has dropped m1, and east and west never heard of it. Without the `cancel` line, they deliver m2
at 4.03s. With it, they recover m1, and deliver nothing until north restarts, though the same report
says `Withdrawn: m1`:

    waiting  m1: cover      proposed 1  needs a proposal from north (down)
    waiting  c1: cancel m1  final 2     stuck behind m1
    waiting  m2: cover      final 3     stuck behind m1

It's the same if m1 was simply lost. Unlike in case 3, nothing was stuck until the cancellation came.
Nobody can withdraw m1 now, and withdrawing c1 would leave it in place.
