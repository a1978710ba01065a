# Notes

## Rules that must always hold
1. Every request ends with exactly one answer or one recorded failure.
2. An answer is a whole line, from a helper that had that request and hadn't answered it yet.
3. A request is set aside as harmful only after failing alone on a fresh helper.
4. A helper that sends an unknown or repeated reply number is given no more work.
5. A request is never blamed for a helper that can't start, or for its neighbor's crash.
6. No more helpers run than I asked for, and none is left running afterward.
7. When the program tells me that the history says why, it does.
8. Each helper that the history shows starting is shown ending, exactly once.
9. Stopping a run never gets a request blamed.
10. The pool never adds its results to the file that it reads its requests from, or to the file of harmful requests.
11. A helper is never called hung for time in which it owed nothing.
12. A recalled result is one that this same request, by number and bytes, really got from this same helper command.
13. Once I've seen a request's `ok` or `harmful`, no run on that journal sends it to a helper again, unless I ask with `--retry-harmful`, or the journal was cut off or couldn't be written.
14. A kill never leaves a harmful request recalled and unsaved.
15. A repeat never takes another request down with it.
16. A request is only treated as a repeat if its bytes are exactly those of one that ended `harmful` in this run.
17. No request is blamed, and no helper called hung, because a reader paused, however long for, or because another request was waiting.
18. Retrying the file of harmful requests as it stands never makes it grow.
19. While standard error keeps being read, however slowly, a helper that hangs is caught, whatever the helpers log.

Rule 17 doesn't cover the time that the log itself counts for, which README.md gives. Rule 8 needs a history that can still be written. Rules 1 and 8 need a run that isn't killed outright, as it is by a second Ctrl-C, or by a fatal signal other than SIGINT, SIGTERM, SIGHUP, SIGQUIT and SIGXCPU.

## Other rules
- A helper shows that it has started by printing `ready`, or by answering the `--warm-up` request. One that has had only its warm-up counts as fresh.
- A helper that gets ready and then dies of every request makes them all harmful, unless `--warm-up` gives a request that's known to be good.
- A helper that was dismissed during a trial gives no strike if the run is then stopped. Its line gives the reason, and then `it owed request 1` rather than `request 1 failed alone`.
- A request is harmful once it has failed alone twice, or `--strikes` times, each time on a fresh helper. For a repeat, once is enough.
- A request is a repeat if, when it's first sent, the run's latest `ok` or `harmful` for the same bytes was `harmful`. A recalled result counts from when its line is read, even for an earlier line that's still queued.
- Unless some slot's last start has failed, a repeat holds up the queue until some helper owes nothing. If no helper is fresh, that one is retired for it, and the queue goes on while the repeat waits for the next fresh helper, ahead of any suspects.
- No helper is retired as a repeat leaves the queue if others are waiting already, until more than `--helpers` × `--depth` are. But whenever the queue is empty, idle helpers make way for them, unless some slot's last start has failed and more input may come.
- A slot's last start counts as failed until a new helper there gets further: until it's ready, or if the one that failed was ready too, until it answers or ends having read a request. If that leaves repeats with no fresh helper on its way, they go back to the front of the queue.
- A copy that's waiting for a fresh helper goes back to the front of the queue if its line is answered meanwhile.
- A repeat that its helper never read hasn't had its try. It stays a repeat, and is sent again. It fails as `no_helper` when a suspect would.
- A helper that fails on a repeat gets no verdict, as in any other trial.
- A line over `--max-reply`, 256 MiB unless it's raised, counts as the helper failing.
- `--depth` has no limit. Each reply takes time in proportion to the requests that its helper owes.
- Results come as they arrive, each with its number, and not in the order of the input.
- Too low a hard `ulimit -n` stops the run with code 3. The pool doesn't make do with fewer helpers.
- A helper has failed to start if it ends before it's ready, or without reading any request while some are waiting.
- After a failed start, that slot in the pool waits 0.5 s, doubling up to 30 s, and tries again for as long as the run lasts.
- Queued requests fail as `no_helper` only while every slot has used up `--start-tries`. Suspects fail sooner, once no fresh helper is on its way, so that working helpers aren't given up for ones that won't start.
- A suspect also fails as `no_helper` once it has gone unread in `--start-tries` trials in a row, plus one for each other slot in the pool.
- Suspects go ahead of the queue. While more input may come, only the helper that has just cleared a suspect is replaced for the next one.
- A helper is replaced only once it, and all that it started, is gone. But if the `stet-exec` process that watches it is killed, what the helper started keeps running.
- A helper's output is read for at most 0.2 s after it exits, if another program has it open.
- A line becomes a request once it has been read whole. Input that a signal or an error leaves unread gets no result.
- A request's `--timeout` starts when it becomes its helper's oldest unanswered one, and not before the pool has begun to send it. A limit may be noticed 0.1 s late.
- Time in which the pool is suspended or waits for its own output doesn't count for any helper. While standard error is behind, a second counts for each MiB that it takes, but never more than has really passed. Both rules go for both timeouts, the pause after a failed start and a retired helper's second to exit.
- If the results go to the same stream as a log that's behind, the log's time counts even while they wait, up to 0.2 s for each wait.
- What standard error takes counts toward the time just after it, for at most 0.2 s, or half the shorter timeout if that's less. So that's the most that a pause costs, and it costs nothing if the log was only trickling.
- The repeats that wait while a start has failed have no limit, and all stay in memory.
- A run doesn't end until standard error has taken all that the helpers logged. After a signal it waits only 5 s for that, after the last results, and then drops the rest, and its closing message. A run that's killed loses what it hadn't passed on yet.
- If the reader of standard error goes away, the logs are dropped and the run carries on.
- A helper that's dismissed gets SIGTERM, and SIGKILL a second later. One that's merely retired first gets a second to exit, and has its input closed once all of it is written.
- What a dismissed helper hasn't read is taken back, so a request that it hadn't reached by then gets no strike.
- A helper that's stopped without being retired gets no more bytes, and its input stays open, so that it can't take half a request for a whole one.
- A harmful request is saved to its file before its result is printed. If either file can't be written, or that one can't be read, that's told at once, and the run stops.
- A line that the file of harmful requests began with counts even if it's the last, and has no newline. It stops counting if it's no longer where it was, as when the file is moved or emptied, so that the request isn't lost.
- Once a write of the results has failed, no more are printed, since it may have left half a line.
- Lines that couldn't be added to the history are tried again as the run stops. But if the failed write may have left some of them there, nothing more is added.
- Neither file may be the one that standard input is redirected from, and they can't be the same file. Like rule 10, that's checked once, as the run begins, and only of regular files.
- With `> log 2> log`, the shell opens the file twice, so the results and standard error overwrite each other, along with a history that's sent there. `> log 2>&1` loses nothing.
- A signal may reach the helpers too. So a helper whose end the pool hasn't seen by the time of the signal, or saw within 10 ms before it, counts as stopped with the run, even if it had crashed.
- A save waits for another program's lock on its file for as long as it takes, but only 3 s after a signal. It then fails, and the results are still printed.
- A write to either file can't be interrupted. If it's stuck, on a hung disk or a pipe that nobody reads, the run is killed 30 s after a signal, without its last results.
- The history's counts have commas, as in `9,999 requests interrupted`.
- After a signal, the last results wait up to 30 s for a reader, once the helpers are stopped and the history is finished. A second Ctrl-C ends the run at once, and loses them.
- A refusal always says why on standard error, even if that's the refused file.
- A refusal over the journal changes no file that exists, but may leave an empty file where the journal was missing.
- A run waits 0.2 s for a journal that's in use, in case its holder has just been killed.
- A journal belongs to its helper from the time that a run begins, even if it has no results yet.
- Two kinds of damage at a journal's end count as a cut: a last line with no newline, such as the zeros that a power cut may leave, and the refusal that `2>> journal` adds. Any other is refused, and so is a file of nothing but zeros.
- A harmful request that couldn't be saved to its file is remembered as unsaved. The run that recalls it saves it.
- A request whose result can't be read from the journal ends as `interrupted`, and no helper gets it.
- A journal that's moved, removed, cut or altered during a run stops it with code 3, once a read or a write runs into that.
- The journal is synced as a run begins, and as it ends unless a signal stopped it. In between, a power cut loses what the system hadn't written yet. A sync that fails drops that run's results from it.
- Input is only read while no request is queued, so a line that would be recalled may wait to be read.
- Helpers are started before any input is read, even if every request then turns out to be recalled.
