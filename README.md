# warmpool
Keeps several copies of a slow-starting helper running, and has them answer a stream of requests. When a copy hangs or dies, its unanswered requests are retried, each alone on a fresh copy, to find out whether a request or the helper was at fault. It's for Linux.

    stet build -o tmp/warmpool
    printf 'one\nboom\nthree\n' | tmp/warmpool -n 1 examples/shout.sh

Each line of input is a request, numbered from 1. Each gets one line of output as soon as it ends, with tabs between the columns. `sort -n` puts them in order.

    1	ok	ONE
    3	ok	THREE
    2	failed	harmful

| Failure | Meaning |
|-|-|
| `harmful` | It failed alone on a fresh helper, `--strikes` times, or once if it's a repeat |
| `no_helper` | No helper could be started for it, or none would read it |
| `interrupted` | A signal or an error stopped the run first |

The history of replacements is added to history.log, with a time on each line:

    helper 1 was killed by signal 9 after 1 answer; it owed requests 2, 3
    helper 2 started in place of 1
    helper 2 was killed by signal 9 after 0 answers; request 2 failed alone
    ...
    request 2 is harmful: it failed alone on helpers 2, 4
    verdict on helper 1: the fault of request 2

If a signal or an error stops the run, each helper that's left gets its line, and the last line says what happened:

    helper 1 was stopped with the run after 1 answer; it owed requests 2, 3
    the run was stopped by signal 15; 2 requests interrupted

Such a helper gets no verdict, and no request is blamed for its end. One that had been dismissed or retired already is shown with that reason, and a failure gets its verdict, which is `undecided` if its requests were never retried. An error reads `by an error (TEXT)`, with the first one's text. If there was a signal too, the signal is named.

Harmful requests are added to harmful.txt just as they came, so that you can try them again:

    tmp/warmpool --harmful again.txt examples/shout.sh < harmful.txt

A request isn't added if the file already held exactly that line when the run began, even with `--retry-harmful`. Any other is added once for each copy, and a file that isn't regular gets them all. So `cat harmful.txt | tmp/warmpool HELPER` leaves the file as it was. But a filter that alters the lines can still feed on the file, and so can a line that another run adds meanwhile. To be safe from those, name another file with `--harmful`.

The run is refused if standard output is a regular file that's also the input or the file of harmful requests, by whatever name or link. It then starts no helper, and makes or changes no file. That can't save the requests from `< in > in`, where the shell has emptied the file already. A terminal, a pipe or /dev/null may be shared, and the history may share a file with the results, as in `--history /dev/stderr > log 2>&1`.

The exit code is 0 if every request was answered, 1 if some failed, 2 if the run couldn't begin, and 3 if something couldn't be read or written.

## Repeats
Once a line has ended as `harmful`, each later copy of it is a *repeat*, and gets just one try, whatever `--strikes` says. It has a helper to itself, so no other request is retried because of it. If it's answered it's `ok`, and later copies are ordinary again. If the helper dies, hangs or breaks the protocol, it's `harmful`, and is saved and remembered like any other:

    $ printf 'boom\nboom\n' | tmp/warmpool -n 1 --depth 1 examples/shout.sh
    1	failed	harmful
    2	failed	harmful

The history then has:

    request 1 is harmful: it failed alone on helpers 2, 3
    ...
    request 2 is harmful: it failed alone on helper 4, and repeats a harmful request

What counts is this run's latest `ok` or `harmful` for exactly the same bytes, at the time that a copy is first sent. One that had been sent already is investigated as usual. Recalled results count too, and a copy that can be recalled still is. With `--retry-harmful`, the journal's harmful results make nothing a repeat.

The one try is on a fresh helper, since a used one may fail for reasons of its own. If none is fresh, a helper that owes nothing is replaced, without waiting for more input, and the others carry on. So a repeat costs one or two starts.

While some slot in the pool has failed its last start, no helper is retired for a repeat, as long as other requests are queued or more input may come. The repeat holds up no other request. It gets the next fresh helper, or fails as `no_helper` once none is on its way. Helpers that were retired before any start had failed can still be lost.

## Picking up a run
With `--journal PATH`, each `ok` and `harmful` is remembered before it's printed. If the run is stopped, killed or left without helpers, repeat the command. You get all the results, and the helpers get only the unfinished work. Here `head` stands in for a stop:

    $ printf 'one\nboom\nthree\n' > requests
    $ head -n 2 requests | tmp/warmpool -n 1 --journal journal examples/shout.sh
    1	ok	ONE
    2	failed	harmful
    $ tmp/warmpool -n 1 --journal journal examples/shout.sh < requests
    1	ok	ONE
    2	failed	harmful
    3	ok	THREE

The second run's history reads:

    helper 1 started
    request 2 is harmful: recalled from the journal
    helper 1 was retired after 1 answer
    2 requests recalled from the journal

A request is recalled if the journal has one with the same number and the same bytes. Other input makes it forget nothing, so it only grows: remove it to start afresh. Once you've mended the helper, `--retry-harmful` runs the harmful requests again.

A journal that's cut off loses only the results that were cut. If it can't be read or written during a run, the run stops with code 3. These refusals exit with code 2, start no helper and change no file that exists:

| Message | Why |
|-|-|
| `the journal needs a file of its own` | It isn't a regular file, or it's also a standard stream, the history or the file of harmful requests |
| `the journal is in use` | Another run has it now |
| `the journal is for another helper` | The helper's name or arguments differ, as typed. The pool's options may differ |
| `the journal is damaged, or isn't one` | It's some other file, or has been altered. Its checksums catch accidents, and not forgery |

## Options
They go before the helper. All that follows the helper's name is passed to it.

| Option | Default | Meaning |
|-|-|-|
| `-n`, `--helpers N` | 4 | How many copies to keep running, up to 1,024 |
| `--depth N` | 4 | How many requests may be outstanding on each |
| `--timeout TIME` | 30s | How long a helper may take over one request |
| `--start-timeout TIME` | 60s | How long a helper may take to get ready |
| `--start-tries N` | 3 | How many failed starts in a row it takes to give up |
| `--strikes N` | 2 | How many times a request has to fail alone to be harmful |
| `--max-reply MIB` | 256 | The longest line that a helper may send |
| `--warm-up REQUEST` | | A harmless request, whose answer shows that a helper is ready |
| `--harmful PATH` | harmful.txt | Where to add the harmful requests |
| `--history PATH` | history.log | Where to add the history |
| `--journal PATH` | | Where to remember results, for a later run to recall |
| `--retry-harmful` | | Run the requests that the journal calls harmful again |

Each helper takes 8 file descriptors, so the hard limit on open files, `ulimit -H -n`, has to be at least **8 × helpers + 32**. That's 64 for the default 4 helpers, and 8,224 for 1,024. A limit of 1,024 is enough for 124. Add one for a journal, and one for each descriptor that the pool inherits besides the standard three. It raises the soft limit by itself. With too low a limit, the run stops with code 3, perhaps well after it began.

## Writing a helper
1. Print the line `ready` once you've started.
2. Read lines of the form `NUMBER REQUEST`. For each, print the line `NUMBER ANSWER` and flush it. You may answer in any order.
3. Exit when the input ends.

Requests and answers are any bytes but a newline. Print nothing else on standard output, or the helper is replaced. A request may be run more than once, so it should be safe to repeat.

Standard error is passed on, through a pipe unless it's a file or /dev/null. If its reader is slow, or pauses as a pager or Ctrl-S does, helpers that log soon have to wait. While it's behind, time counts toward `--timeout` and `--start-timeout` as it takes the log: one second for each MiB, but never more than has really passed. So a helper that's stuck logging is still caught. A steady reader of 1 MiB a second or more lengthens no limit, and one half that fast can double them. A pause, or any gap between its reads, counts for at most 0.2 s, however long it is. So a reader that rests between large reads can lengthen the time limits, and so can a TCP socket, which makes room in large steps.

Behind a slow reader, sound helpers can be called hung if together they log about 1 MiB for each second of the time limit. Sending the log to a file avoids that.

With `--warm-up`, each new helper is sent that request as number 0, and needn't print `ready`. Use it if you can: without it, a helper that dies of every request makes them all look harmful.

Leave the input pipe at its usual 64 KiB. The pool takes back what a dismissed helper hasn't read, and from a larger pipe that takes several reads. A helper that read at the same instant could get a request with a piece missing. Its answer wouldn't be believed.

## What's proved
The pool has a *slot* for each of `--helpers`. A slot is *in use* while it has `--start-tries` left, or a helper that has been given work. A *suspect* is a request that a failed helper owed, and its *trial* is a retry alone on a fresh helper. A helper is *dismissed* once the pool has decided to stop it, and *retired* if that's for no fault of its own.

The pool decides what to do from its records, and touches no process itself. These are proved of those records and decisions, whatever the helpers do:
- Each request that's put in the pool gets exactly one result, by the time that the pool is closed. Until then, it's either waiting or with just one helper. One that's recalled gets its result at once, and goes to no helper.
- A reply becomes a request's answer just when its helper owes that number and hasn't been dismissed. A reply with any other number dismisses the helper for good, and a dismissed helper gets no work.
- A request is found harmful just when it gets `--strikes` strikes, each from a different helper, or one if it's a repeat. A strike comes only from a helper that was given no other request, was found to have read that one, and didn't answer it. No other request is blamed.
- A request only becomes a repeat if this run's latest `ok` or `harmful` for exactly its bytes is `harmful`, counting recalled results. For as long as that's the latest, each copy that's sent goes alone to a fresh helper.
- A helper that owes a repeat has been given no other request, so its end makes no other a suspect.
- Each trial that fails is counted against its request, as a strike or as a time that it went unread. The request ends when either count reaches its limit.
- Requests are only left in the queue while no helper has room for the first one, and some slot is in use. For a repeat, room means owing nothing, unless some slot's last start has failed.
- No request fails as `no_helper` while a slot that's in use is waiting for a new helper. Nor does one fail while any slot is in use, unless a suspect is waiting, or a repeat is and some other slot has used up its tries: those need a fresh helper, so they can fail while other helpers are working. The exception to both is a request that keeps going unread.
- A helper is called hung just when the pool finds that its oldest request has had the whole `--timeout`. That time starts when the request becomes the oldest, or when the pool begins to send it, so none of it is time in which the helper owed nothing. It does include the time that the pool takes to pass on the request and read the answer. So it isn't proved that a hang, or a strike for one, is the fault of the helper or the request.
- The pool never retires a helper that owes a request, and closing the pool blames no request.
- While some slot's last start has failed and more input may come, no helper is retired, unless a suspect that's no repeat is waiting.
- A helper is only started in a vacant slot, and none owes more than `--depth` requests.

These are proved of the loop around the pool:
- The pool gets the values of `--helpers`, `--depth`, `--strikes`, `--start-tries` and the two timeouts as the command line was read.
- A run that returns has closed its pool, and passed each result on to be reported.
- Reporting has its steps in this order: save the harmful requests, add to any journal, print. What each step writes is only tested.
- The processes get no orders but the pool's, and the pool hears of no reply or end that they didn't report.
- A retired helper's input isn't closed while some of it is waiting to be written.
- A helper's end, and any strike, is only counted after finding that no signal has come.

These are proved of the clock that measures the helpers' time, given what standard error has taken:
- It never goes back, or counts more than has really passed. While standard error keeps up, it counts all of that.
- Whatever standard error takes, even a byte, earns some time: a second for each MiB, to the microsecond, but with no more than 0.2 s in hand.
- A pause counts for at most 0.2 s, and at most half of the limit that the clock was set up for. The log is opened with a limit that's no longer than either timeout.

These are proved of a run with a journal:
- Each request is looked up by its number and bytes, and is only recalled with the kind of result that was found. One that's found is only queued if it's harmful and the run retries those. Once a lookup has failed, no more requests are sent.
- A lookup only returns what it read from a line whose checksum, number and request all match. That's checked on every lookup.
- The entry that's made for a result has that result's number, request and answer.

## What's only tested
- That each `ok` and `harmful` reaches the journal, that its lines read back as they were written, that a lookup finds the newest result if there is one, and that this is what's printed.
- The journal's refusals, what survives a kill or a cut, and that a recalled harmful request has been saved.
- That the records match what happens: parsing replies, keeping and sending each request's own bytes, printing each result once and saving the files.
- Finding out whether a helper read a request, and that one that's being stopped can't take half a request for a whole one.
- That helpers get started, that suspects and repeats get their trials, even while the input is open, and that a run always finishes.
- That a copy whose line is harmful when it's first sent is counted as a repeat, and that one that was sent earlier isn't.
- That helpers are also kept from repeats while requests are queued after the input has ended.
- That waiting requests don't slow the pool down, however long or many they are.
- Which ends count as failed starts, when one is over, and that a sound helper isn't dismissed for some reason other than hanging. A pool that dismissed every helper would pass the proofs.
- That the clock is told what standard error took and when it's behind, and that the pool is told the right times, and when its requests have been sent. So it's only tested that a hang is caught behind a flood of logs, and that a pause gets no request blamed.
- That all that the helpers log arrives, without piling up in memory.
- `--start-timeout`, the pauses between starts, `--max-reply`, `--warm-up` and the verdicts.
- That the file of harmful requests gains just the lines that it didn't begin with.
- That the results stay out of the input and the file of harmful requests, and how many descriptors a run needs.
- That the history is complete, and that a signal is noticed in time to keep a request from being blamed.
- That a slot is only called vacant once its processes are gone, and that none outlives the pool.

src/rules.tests sets the pool against helpers that misbehave at random, or leave requests unread, and checks each strike, repeat, outage and verdict, and that the run finishes even if they never stop. src/scenarios/ runs the whole program on a simulated machine, with faults, and audits the history of runs that are stopped at random. The scripts in test/ use real processes, with 200,000 requests and a reply of 256 MiB. test/wiring.py tries every way in which the input, the results and the two files can be shared. test/paused_log_at_every_point.py pauses pipes, sockets and terminals at each point in a helper's life, and test/flooded_log_in_every_wait.py floods them during each kind of wait. src/relay.tests holds the clock to its rule behind readers that are drawn at random. src/journal.tests cuts and alters a journal at every byte, and test/journal.py kills real runs and picks them up.

That a reply or an end comes from a slot that has a helper is checked at run time.

## Speed
With `cat` as the helper, ten million requests took 14 s on four cores, in under 15 MB. A request of 256 MiB with a reply as long took 1 s and 1.6 GB.

slow/million.py measures the journal, with a million requests and 2 GB of answers, printed to a file:

| Run | Time | Memory |
|-|-|-|
| With no journal | 5 s | 14 MB |
| With a new journal, which is synced at the end | 8 to 17 s | 15 MB |
| With everything recalled | 7 s | 46 MB |

The journal holds each request and answer, and about 30 bytes more. A run first reads all of it, and keeps about 35 bytes in memory for each result that's there. With short answers, writing it added 0.5 s for each million requests.

With a helper that takes a second to start, 25 copies of a bad line among 5,000 requests took 20 s and 65 starts. When each copy was investigated, they took 38 s and 131. To recognize repeats, one copy of each harmful line is kept in memory, until that line is answered.

The file of harmful requests is only read once a request is harmful. With ten million lines in 1 GB, that took 3 s and 360 MB. A million repeats that waited while starts failed took 250 MB.

Passing on the helpers' logs through a pipe took 5 s for 2 GB.

Each failure of a helper holds the pool up for 10 ms, to see whether a signal for the whole run is behind it.
