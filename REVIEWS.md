# Reviews

## 2027-01-07, at bd244cc

**No bug found.** Three cases for the owner to decide are below.

Tried, all on the built program:
- The 24 given cases, and 6,000 random scenarios among 2 to 5 districts, with cancellations at some
  districts, withdrawals, crashes, cut and slow links, loss, duplicates and no delay at all. A separate
  checker read each trace and report for order, repeats, outsiders, changed proposals, overtaking,
  drops and the last line's counts. It also checked that runs finish once all is mended, with the
  districts cut off from each other, and with one district down all along.
- Bad `to` lists, keywords as names, wide and control characters, CRLF, times from 1ns to 100 years,
  bad options, a folder as the file, and a full or closed output.
- 40,000 each of requests, districts, dispatchers and cancellations of one request (1.2 s at most), a
  10 MB text, and a day's outage with 10 messages waiting (5 s). One request to 200 districts, with
  one down, takes 14 s.

### For the owner to decide
Each follows a line of NOTES.md, and could still hurt. Each input goes after these lines:

    districts north east west
    dispatchers ana ben
    delay 10ms

**1. Should a cancellation hold up messages that it can no longer precede?**

    at 0s cover a from ana to north
    at 0s cover b from ana to north
    at 0s cover c from ana to north
    at 1s cover m1 from ana to north east west
    at 1005ms cancel m1 from ben as c1 to east west
    at 1006ms cover m2 from ana to east
    at 1012ms crash west

East delivers nothing, until west restarts or ben withdraws c1:

    waiting  c1: cancel m1  proposed 2  needs a proposal from west (down)
    waiting  m2: cover      final 3     stuck behind c1
    waiting  m1: cover      final 4     stuck behind c1

East knows that c1 has to follow m1, at 4, so it could deliver m2 and m1. m2 is an unrelated call, to
east alone. Rule 5 says that a final message waits only while another "could precede it", but
NOTES.md also says that a cancellation "holds the place of its proposal" until it's final. A request
can wait behind its own cancellation without `to` as well, so a change would alter older scenarios'
output.

**2. Should withdrawing a cancellation leave behind a request that it brought back?**

    at 0s cut ana north
    at 0s cut ana east
    at 0s cover m1 from ana to north east
    at 1s crash ana
    at 2s cancel m1 from ben as c1
    at 2005ms withdraw c1 from ben

Without ben's two lines, m1 is lost and nobody hears of it. With them, both districts deliver m1 at
2.53s and drop c1, so calling off a request and taking that back sends ambulances. NOTES.md says that
withdrawing a cancellation "leaves its request as it was", which here means as it was once recovered.

**3. Is it acceptable that north, once down, can still keep east and west from being stood down?**

    at 0s cover m1 from ana to north east west
    at 15ms cut ana east
    at 15ms cut ana west
    at 40ms crash ana
    at 40ms crash north
    at 2s cancel m1 from ben as c1 to east west

North has taken the call, as in the ticket. But east and west missed m1's final timestamp, so they
show `c1 … final 2  stuck behind m1` until north restarts, and later calls to them wait too. Nobody
can withdraw m1, since ana has crashed. Rule 3 allows this, though the ticket reads as if a district
that's left out couldn't hold a cancellation up.
