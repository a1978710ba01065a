# Notes

## Rules that must always hold
1. Every request ends with exactly one answer or one recorded failure.
2. An answer is a whole line, from a helper that had that request and hadn't answered it yet.
3. A helper that sends an unknown or repeated reply number is given no more work.
4. A request is set aside as harmful only after failing alone on a fresh helper. It's never blamed for a helper that can't start, for its neighbor's crash, or because the run was stopped.
5. No helper is called hung, and no request blamed, for time in which the helper owed nothing, because a reader paused, however long for, or because another request was waiting.
6. While standard error keeps being read, however slowly, a helper that hangs is caught, whatever the helpers log.
7. A request is only treated as a repeat if its bytes are exactly those of one that ended `harmful` in this run, and a repeat never takes another request down with it.
8. No more helpers run than I asked for, and none is left running afterward.
9. When the program tells me that the history says why, it does. Each helper that the history shows starting is shown ending, exactly once.
10. The pool never adds its results to the file that it reads its requests from, or to the file of harmful requests.
11. Retrying the file of harmful requests as it stands never makes it grow.
12. A recalled result is one that this same request, by number and bytes, really got from this same helper command.
13. Once I've seen a request's `ok` or `harmful`, no run on that journal sends it to a helper again, unless I ask with `--retry-harmful`, or the journal was cut off or couldn't be written.
14. A kill never leaves a harmful request recalled and unsaved.

Rule 5 doesn't cover the time that the log itself counts for, which README.md gives. A helper's end is only shown in a history that can still be written. That and rule 1 need a run that isn't killed outright, as it is by a second Ctrl-C, or by a fatal signal other than SIGINT, SIGTERM, SIGHUP, SIGQUIT and SIGXCPU.

## Other rules
These are the ones that neither SPEC.md nor README.md gives.

### Starting and stopping helpers
- A start has failed if the helper ends before it's ready, or without reading any request while some are waiting. It counts as failed until a new helper in that slot gets further: until it's ready, or if the one that failed was ready too, until it answers or ends having read a request.
- After a failed start, the slot waits 0.5 s, doubling up to 30 s, and tries again for as long as the run lasts. Queued requests only fail as `no_helper` while every slot has used up `--start-tries`.
- A helper that has failed gets SIGTERM, and SIGKILL a second later. It gets no more bytes, and its input stays open, so that it can't take half a request for a whole one. The same goes for one that's stopped with the run. What it hasn't read is taken back, and earns no strike.
- A retired helper first has its input closed, once all of it is written, and gets a second to exit.
- A helper is only replaced once it, and all that it started, is gone, and its output is read for at most 0.2 s after it exits. But if the `stet-exec` process that watches it is killed, what it started keeps running.

### The input and trials
- Input is only read while no request is queued, even if it would be recalled. A line becomes a request once it has been read whole, so input that a stop leaves unread gets no result.
- Suspects go ahead of the queue. While more input may come, only the helper that has just passed a trial is retired for the next suspect.
- A suspect fails as `no_helper` once no fresh helper is on its way, or once it has gone unread in `--start-tries` trials in a row, plus one for each other slot. A repeat that went unread hasn't had its try, so it's sent again within the same limits.
- A repeat holds up the queue until some helper owes nothing, unless a start has failed. It then waits for the next fresh helper, ahead of any suspects. If other repeats are waiting already, no helper is retired for it until more than `--helpers` × `--depth` are waiting, or the queue is empty.
- A waiting repeat goes back to the front of the queue if its line is answered meanwhile, or if a failed start is over with no fresh helper on its way.
- A recalled result makes its line harmful or harmless from when it's read, even for an earlier copy that's still queued.

### Time and the log
- The pause after a failed start and a retired helper's second to exit go by the same time as the two timeouts.
- A pause of the log's reader costs at most half of the shorter timeout, if that's under 0.2 s, and nothing if the log was only trickling. If the results share a stream with a log that's behind, the log's time counts even while they wait, up to 0.2 s for each wait.
- A run doesn't end until standard error has taken all that the helpers logged, unless its reader has gone, in which case the logs are dropped and the run carries on. A run that's killed loses what it hadn't passed on.

### Signals
- A signal may reach the helpers too. So a helper whose end the pool hasn't seen by then, or saw within 10 ms before, counts as stopped with the run, even if it had crashed. One that had failed in a trial and wasn't gone yet gives no strike, and its line ends `it owed request 1` rather than `request 1 failed alone`.
- After a signal, the helpers are stopped and the history is finished first. The last results then wait up to 30 s for a reader, and a second Ctrl-C ends the run at once and loses them. The log waits 5 s more, and the rest of it is then dropped, along with the closing message.
- A save waits for another program's lock on its file for as long as it takes, but only 3 s after a signal. It then fails, and the results are still printed. A write that's stuck, on a hung disk or a pipe that nobody reads, can't be interrupted, so the run is killed 30 s after the signal, without its last results.

### Files
- If the history or the file of harmful requests can't be written, or the latter can't be read, that's told at once, and the run stops. The history's unsaved lines are tried again as it stops, unless the failed write may have left some of them there. After a failed write of the results, no more are printed.
- A line that the file of harmful requests began with counts even if it's the last and has no newline. It stops counting if it's no longer where it was, as when the file is moved or emptied.
- A refusal always says why on standard error, even if that's the refused file. One over the journal may leave an empty file where the journal was missing.
- With `> log 2> log`, the results and standard error overwrite each other, along with a history that's sent there.
- The history's counts have commas, as in `9,999 requests interrupted`.

### The journal
- A run waits 0.2 s for a journal that's in use, in case its holder has just been killed. A journal belongs to its helper from the time that a run begins, even if it has no results yet.
- Two kinds of damage at a journal's end count as a cut: a last line with no newline, such as the zeros that a power cut may leave, and the refusal that `2>> journal` adds. Any other is refused, and so is a file of nothing but zeros.
- A harmful request that couldn't be saved to its file is remembered as unsaved, and the run that recalls it saves it.
- A journal that's moved, removed, cut or altered during a run stops it once a read or a write runs into that. A request whose result can't be read then ends as `interrupted`, and no helper gets it.
- The journal is synced as a run begins, and as it ends unless a signal stopped it. In between, a power cut loses what the system hadn't written yet. A sync that fails drops that run's results from it.
