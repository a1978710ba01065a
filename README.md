# warmpool
Some tools take seconds to start and milliseconds to answer. warmpool keeps several copies of such a tool running, and has them answer a stream of requests. It calls each copy a *helper*.

When a helper crashes or hangs, warmpool replaces it, and works out whether the fault was the helper's or a request's. You get the answers, a file of the requests that reliably kill helpers, and a history that says what happened to each helper. It runs on Linux.

## Running it
Build it with `stet build -o tmp/warmpool`. Then give it the helper's command, and send it one request on each line of its input. This helper answers in capitals, and crashes on `boom`:

    $ printf 'one\nboom\nthree\n' | tmp/warmpool -n 1 examples/shout.sh
    1	ok	ONE
    3	ok	THREE
    2	failed	harmful
    warmpool: 1 request failed, and the history says why

Requests are numbered from 1. Each gets one line of output as soon as it ends, with tabs between the columns, and `sort -n` puts those lines in order. A request can fail in three ways:

| Failure | Meaning |
|-|-|
| `harmful` | The request kills helpers, even when it's sent alone to a fresh one. |
| `no_helper` | No helper could be started for it, or none would read it. |
| `interrupted` | A signal or an error stopped the run first. |

The exit code is 0 if every request was answered, 1 if some failed, 2 if the run couldn't begin, and 3 if something couldn't be read or written.

## Writing a helper
A helper is any program that does these three things:
1. It prints the line `ready` once it has started.
2. It reads lines of the form `NUMBER REQUEST`. For each one, it prints the line `NUMBER ANSWER` and flushes it. It may answer in any order.
3. It exits when its input ends.

This is a whole helper, which answers with the length of each request:

    $ printf 'one\nthree\n' | tmp/warmpool -n 1 sh -c 'echo ready; while read -r n text; do echo "$n ${#text}"; done'
    1	ok	3
    2	ok	5

Requests and answers may hold any bytes but a newline. A request may be run more than once, so it should be safe to repeat.

A helper must print nothing else on standard output. It's replaced if it does, or if it sends a number that's unknown or repeated, or a line that's longer than `--max-reply`. It may log to standard error, which is passed on to yours.

Use `--warm-up REQUEST` if you can. Each new helper is then sent that request as number 0, and needn't print `ready`, since its answer shows that it works. Without a warm-up, a helper that dies of every request makes them all look harmful.

## Options
Options go before the helper's name. All that follows the name is passed to the helper.

| Option | Default | Meaning |
|-|-|-|
| `-n`, `--helpers N` | 4 | How many copies to keep running, up to 1,024 |
| `--depth N` | 4 | How many requests may be outstanding on each, with no upper limit |
| `--timeout TIME` | 30s | How long a helper may take over one request |
| `--start-timeout TIME` | 60s | How long a helper may take to get ready |
| `--start-tries N` | 3 | How many failed starts in a row it takes to give up |
| `--strikes N` | 2 | How many times a request has to fail alone to be harmful |
| `--max-reply MIB` | 256 | The longest line that a helper may send |
| `--warm-up REQUEST` | | A harmless request, whose answer shows that a helper is ready |
| `--harmful PATH` | harmful.txt | Where to add the harmful requests |
| `--history PATH` | history.log | Where to add the history |
| `--journal PATH` | | Where to remember results, for a later run to recall |
| `--retry-harmful` | | Run the requests that the journal calls harmful again |

## Whose fault was it?
When a helper dies, hangs or breaks the protocol, the requests that it hadn't answered become *suspects*. Each suspect gets a *trial*: it's sent alone to a *fresh* helper, which has had no request but its warm-up. If that helper reads it and fails too, the request gets a *strike*. Two strikes, or as many as `--strikes` says, make it harmful.

Once all of its suspects have ended, the helper that failed first gets one of three verdicts:

| Verdict | Meaning |
|-|-|
| `the fault of request 2` | That request, which the helper owed, turned out to be harmful. A verdict can name several. |
| `its own fault` | Every request that the helper owed was answered in its trial, or it owed none. Look for the bug in the helper. |
| `undecided` | None of its suspects was found harmful, but some couldn't be retried to the end, because the run was stopped or no helper would take them. |

The verdicts are in the history, which is added to history.log with a time on each line. The first example goes like this:

    $ printf 'one\nboom\nthree\n' | tmp/warmpool -n 1 examples/shout.sh > /dev/null 2>&1
    $ tail -n 11 history.log | cut -d ' ' -f 2-
    helper 1 started
    helper 1 was killed by signal 9 after 1 answer; it owed requests 2, 3
    helper 2 started in place of 1
    helper 2 was killed by signal 9 after 0 answers; request 2 failed alone
    helper 3 started in place of 2
    request 3 was answered alone
    helper 3 was retired after 1 answer
    helper 4 started in place of 3
    helper 4 was killed by signal 9 after 0 answers; request 2 failed alone
    request 2 is harmful: it failed alone on helpers 2, 4
    verdict on helper 1: the fault of request 2

A helper is *retired* when it's stopped for no fault of its own, either to make way for a fresh one or because the work is done. It gets no verdict, and neither does a helper that fails in a trial.

The next helper crashes on its third request, whatever that is. A fresh one then answers the request, so nothing is lost:

    $ printf 'one\ntwo\nthree\n' | tmp/warmpool -n 1 examples/wears_out.sh
    1	ok	one
    2	ok	two
    3	ok	three
    $ tail -n 5 history.log | cut -d ' ' -f 2-
    helper 1 exited with code 1 after 2 answers; it owed request 3
    helper 2 started in place of 1
    request 3 was answered alone
    verdict on helper 1: its own fault
    helper 2 was retired after 1 answer

## The harmful requests
Harmful requests are added to harmful.txt just as they came, so that you can try them again. If that file is the input, you have to name another one for the new run's harmful requests:

    $ tmp/warmpool --harmful again.txt examples/shout.sh < harmful.txt
    1	failed	harmful
    warmpool: 1 request failed, and the history says why

A request isn't added if the file already held exactly that line when the run began, even with `--retry-harmful`. Any other is added once for each copy, and a file that isn't regular gets them all. So `cat harmful.txt | tmp/warmpool HELPER` leaves the file as it was. But a filter that alters the lines can still feed on the file, and so can a line that another run adds meanwhile. To be safe from those, name another file with `--harmful`.

### Repeats
Once a line has ended as `harmful`, each later copy of it is a *repeat*. A repeat goes straight to a trial, so no other request is retried because of it, and it gets just that one try, whatever `--strikes` says. If it's answered, it's `ok`, and later copies are ordinary again. If the helper fails, it's `harmful`, and is saved and remembered like any other:

    $ printf 'boom\nboom\n' | tmp/warmpool -n 1 --depth 1 examples/shout.sh 2> /dev/null
    1	failed	harmful
    2	failed	harmful
    $ grep 'is harmful' history.log | tail -n 2 | cut -d ' ' -f 2-
    request 1 is harmful: it failed alone on helpers 2, 3
    request 2 is harmful: it failed alone on helper 4, and repeats a harmful request

What counts is this run's latest `ok` or `harmful` for exactly the same bytes, at the time that a copy is first sent. A copy that had been sent already is investigated as usual. Results that are recalled from a journal count too, and a copy that can be recalled still is. With `--retry-harmful`, the journal's harmful results make nothing a repeat.

If no helper is fresh, one that owes nothing is retired for the repeat, without waiting for more input, and the others carry on. So a repeat costs one or two starts.

The pool has a *slot* for each of `--helpers`, and starts a new helper in a slot when the last one is gone. While some slot's last start has failed, no helper is retired for a repeat, as long as other requests are queued or more input may come. The repeat then holds up no other request. It gets the next fresh helper, or fails as `no_helper` once none is on its way. Helpers that were retired before any start had failed can still be lost.

## Picking up a run
With `--journal PATH`, each `ok` and `harmful` is remembered before it's printed. If the run is stopped, killed or left without helpers, repeat the command. You get all the results, and the helpers, which are started even if everything is recalled, get only the unfinished work. Here `head` stands in for a stop:

    $ printf 'one\nboom\nthree\n' > tmp/requests
    $ head -n 2 tmp/requests | tmp/warmpool -n 1 --journal tmp/journal examples/shout.sh 2> /dev/null
    1	ok	ONE
    2	failed	harmful
    $ tmp/warmpool -n 1 --journal tmp/journal examples/shout.sh < tmp/requests 2> /dev/null
    1	ok	ONE
    2	failed	harmful
    3	ok	THREE
    $ tail -n 4 history.log | cut -d ' ' -f 2-
    helper 1 started
    request 2 is harmful: recalled from the journal
    helper 1 was retired after 1 answer
    2 requests recalled from the journal

A request is *recalled* if the journal has one with the same number and the same bytes. Other input makes the journal forget nothing, so it only grows, and you remove it to start afresh. It doesn't notice that you've edited the helper. Once you've mended one, `--retry-harmful` runs the harmful requests again.

A journal that's cut off loses only the results that were cut. If it can't be read or written during a run, the run stops with code 3. These refusals exit with code 2, start no helper and change no file that exists:

| Message | Why |
|-|-|
| `the journal needs a file of its own` | It isn't a regular file, or it's also a standard stream, the history or the file of harmful requests. |
| `the journal is in use` | Another run has it now. |
| `the journal is for another helper` | The helper's name or arguments differ, as typed. The pool's options may differ. |
| `the journal is damaged, or isn't one` | It's some other file, or has been altered. Its checksums catch accidents, and not forgery. |

## Fine points and limits
### Stopping a run
If a signal or an error stops the run, each helper that's left gets its line in the history, and the last line says what happened:

    helper 1 was stopped with the run after 1 answer; it owed requests 2, 3
    the run was stopped by signal 15; 2 requests interrupted

Such a helper gets no verdict, and no request is blamed for its end. One that had failed or been retired already is shown with that reason, and a failure still gets its verdict. An error reads `by an error (TEXT)`, with the first error's text. If there was a signal too, the signal is named.

### Time limits and the log
A request's `--timeout` starts when it becomes its helper's oldest unanswered one, and not before the pool has begun to send it. Time in which the pool is suspended, or waits for its disk or for the reader of the results, isn't held against a helper. A limit may be noticed 0.1 s late.

The helpers' standard error is passed on through a pipe, unless yours is a file or /dev/null. If its reader is slow, or pauses as a pager or Ctrl-S does, helpers that log soon have to wait. While the reader is behind, time counts toward `--timeout` and `--start-timeout` as it takes the log: one second for each MiB, but never more than has really passed. So a helper that's stuck logging is still caught. A pause, or any gap between reads, counts for at most 0.2 s, however long it is.

That has two costs, and sending the log to a file avoids both:
- **The time limits can lengthen.** A steady reader of 1 MiB a second or more lengthens none, and one that's half as fast can double them. A reader that rests between large reads can lengthen them too, fivefold if it takes a MiB and then rests for a second. So can a TCP socket, which makes room in large steps.
- **Sound helpers can be called hung** behind a slow reader, if together they log about 1 MiB for each second of the time limit.

### Sharing files
The input, the results, the harmful requests and the history can't share a regular file, by whatever name or link, except that the history may go with the results, as in `--history /dev/stderr > log 2>&1`. A terminal, a pipe or /dev/null may be shared. This is checked once, as the run begins, and a run that's refused for it starts no helper.

If the results would go in the input or among the harmful requests, the run also makes and changes no file. That can't save the requests from `< in > in`, where the shell has emptied the file already.

### Open files and pipes
Each helper takes 8 file descriptors, so the hard limit on open files, `ulimit -H -n`, has to be at least **8 × helpers + 32**. That's 64 for the default 4 helpers, and 8,224 for 1,024. A limit of 1,024 is enough for 124. Add one for a journal, and one for each descriptor that the pool inherits besides the standard three. The pool raises the soft limit by itself. With too low a limit, the run stops with code 3, perhaps well after it began.

A helper should leave its input pipe at the usual 64 KiB. The pool takes back what a failed helper hasn't read, and from a larger pipe that takes several reads. A helper that read at the same instant could get a request with a piece missing, though its answer wouldn't be believed.

NOTES.md has the rest of the rules.

## What's proved
warmpool keeps records of its requests and helpers, and decides what to do from those. The proofs are about those records and decisions, and hold whatever the helpers do. That the records match what the real processes and files did is only tested.

**Results**
- Every request that the pool takes in gets exactly one result by the end of the run, and each result is handed on to be printed. Until then, the request is either waiting or with just one helper.
- A reply is taken as an answer just when its helper owes that number, and the pool hasn't already decided to stop that helper.
- A helper that sends any other number gets no more work, and isn't believed again.

**Blame**
- A request is found harmful just when it gets `--strikes` strikes, each from a different helper, or one strike if it's a repeat.
- A strike comes only from a helper that was given no other request, was found to have read that one, and didn't answer it.
- Each trial that fails counts against its request, either as a strike or as a time that it went unread. The request ends when either count reaches its limit.
- A helper's end is only counted after checking that no signal has come, and ending the run blames no request.
- No helper is retired while it owes a request, and its input isn't closed while some of it is waiting to be written.

**Repeats**
- A request only becomes a repeat if this run's latest `ok` or `harmful` for exactly its bytes is `harmful`. For as long as that's so, each copy that's sent goes alone to a fresh helper.
- A helper that owes a repeat has been given no other request, so its end makes no other a suspect.
- While some slot's last start has failed and more input may come, no helper is retired unless a suspect is waiting.

**Waiting and giving up.** Here a slot is *in use* while it has `--start-tries` left, or a helper that has been given work.
- A helper is only started in an empty slot, and none owes more than `--depth` requests.
- Requests are only left in the queue while no helper has room for the first one, and some slot is in use. For a repeat, room means owing nothing, unless some slot's last start has failed.
- Apart from one that keeps going unread, no request fails as `no_helper` while a slot that's in use is waiting for a new helper. Nor does one fail while any slot is in use, unless a request is waiting to be retried, or a repeat is waiting and some slot has used up its tries. Those need a fresh helper, so they can fail while other helpers are working.
- The pool gets the values that were read for `--helpers`, `--depth`, `--strikes`, `--start-tries` and the two timeouts.

**Time**
- A helper is called hung just when the pool finds that its oldest request has had the whole `--timeout`, and none of that is time in which it owed nothing. It does include the time to pass on the request and read the answer, so it isn't proved that a hang is the fault of the helper or the request.
- The clock that follows the log never goes back, and never counts more than has really passed. While the log's reader keeps up, it counts all of that.
- While the reader is behind, each MiB that it takes lets a second count, with no more than 0.2 s in hand, and even one byte lets some time count.
- A pause of that reader counts for at most 0.2 s on that clock.

**The journal**
- Each request is looked up by its number and its bytes. One that's found goes to no helper, unless it's harmful and you gave `--retry-harmful`. Once a lookup has failed, no more requests are sent.
- A lookup only returns what it read from a line whose checksum, number and request all match. That's checked on every lookup.
- The entry that's made for a result has that result's number, request and answer.
- The steps for a result come in this order: save it if it's harmful, add it to any journal, and print it. What each step writes is only tested.

## What's only tested
- Each request's own bytes are sent, replies are parsed rightly, each result is printed once, and the files get what belongs in them.
- Helpers get started, suspects and repeats get their trials even while the input is open, and a run always finishes. A pool that found fault with every helper would pass the proofs.
- The verdicts are right, and the history is complete.
- The pool finds out rightly whether a helper read a request, and a helper that's being stopped can't take half a request for a whole one.
- A signal is noticed in time to keep a request from being blamed.
- A copy whose line is harmful when it's first sent is counted as a repeat, and one that was sent earlier isn't. After a failed start, helpers are also kept from repeats while requests are queued and the input has ended.
- The right ends count as failed starts, each is over when it should be, and the pauses between starts are right.
- `--start-timeout`, `--max-reply` and `--warm-up` work.
- The right time counts against a helper. So it's only tested that a hang is caught behind a flood of logs, and that a pause gets no request blamed.
- All that the helpers log arrives, without piling up in memory.
- Each `ok` and `harmful` reaches the journal and reads back as it was written, and the newest one is what's recalled and printed. A journal survives a kill or a cut, and a recalled harmful request has been saved.
- The file of harmful requests gains just the lines that it didn't begin with.
- Runs that should be refused are, and the number of descriptors that's given above is enough.
- No more helpers run than you asked for, and none outlives the pool.
- Waiting requests don't slow the pool down, however long or many they are.

## Speed
This command sends ten million requests through `cat`. On four cores it takes about 20 s, and under 15 MB. Most of that time goes to the pipes, and it varies with the machine's load: runs on one machine took from 12 to 33 s.

    seq 10000000 | tmp/warmpool --warm-up x cat > /dev/null

A request of 256 MiB with a reply as long took 1 s and 1.6 GB. Passing on 2 GB of the helpers' logs through a pipe took 2 to 5 s.

slow/million.py measures the journal, with a million requests and 2 GB of answers, printed to a file:

| Run | Time | Memory |
|-|-|-|
| With no journal | 4 s | 14 MB |
| With a new journal, which is synced at the end | 6 to 17 s | 15 MB |
| With everything recalled | 4 to 7 s | 46 MB |

The journal holds each request and answer, and about 30 bytes more. A run first reads all of it, and keeps about 35 bytes in memory for each result that's there. With short answers, writing it added 0.5 s for each million requests.

With a helper that takes a second to start, 25 copies of a bad line among 5,000 requests took 20 s and 65 starts. To recognize repeats, one copy of each harmful line is kept in memory until that line is answered. Any number of repeats may wait in memory while starts are failing, and a million took 250 MB.

The file of harmful requests is only read once a request is harmful. With ten million lines in 1 GB, that took 3 s and 360 MB.

Each reply takes time in proportion to the requests that its helper owes, so a very large `--depth` is slow. Each failure of a helper holds the pool up for 10 ms, to see whether a signal for the whole run is behind it.

## Working on it
`stet prove --thorough` proves the claims, and `stet test --thorough --scripts` runs all the tests.

| To find | Look in |
|-|-|
| The loop that joins everything | src/runner.stet |
| What's refused, and in what order | src/refusals.stet |
| The pool's records, and what it decides in each round | src/pool.stet and src/pool/plan.stet |
| When a helper is retired for a suspect or a repeat | src/pool/trials.stet |
| What a failed start is | src/slot.stet |
| Which time counts against a helper | src/helper_time.stet |
| How a result gets saved, remembered and printed | src/reporter.stet |
| Tests of the pool against helpers that misbehave at random | src/rules.tests |
| Tests of the whole program on a simulated machine, with faults | src/scenarios/ |
| Tests with real processes, pipes and signals, and of this page's examples | test/ |
