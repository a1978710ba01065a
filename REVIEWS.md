# Reviews

## 2027-01-07, after "Give a repeat of a harmful line just one try"
I found one bug.

### Bug: while a long repeat waits, a good request is called harmful, and sound helpers are called hung
It takes long lines, though they're within the default `--max-reply`. The helper, e.py, echoes at once, apart from `boom` and `slow`:

    import sys, time
    time.sleep(1); print("ready", flush=True)
    for line in sys.stdin:
        if " boom" in line[:20]: sys.exit(1)
        if " slow" in line[:20]: time.sleep(28)
        print(line, end="", flush=True)

Both runs use this, in bash:

    big() { printf $1; head -c 128M /dev/zero | tr '\0' x; echo; }

**A wrong result.**

    { big boom; sleep 15; printf 'slow\nhi\n%.0s' 1 2 3 4; big good; big boom; } |
      tmp/main -n 2 python3 e.py | cut -c 1-20

- Right: `10 ok goodxxx…`. The helper answers that line in about a second, and a repeat must never take another request down with it. If the last line is `big boom2`, and so no repeat, request 10 is `ok`.
- Seen: `10 failed harmful`, and the good line is added to harmful.txt. The history has three helpers in a row hanging on it, and then `request 10 is harmful: it failed alone on helpers 6, 7`. The run took 95 s of user time, against 5 s with `boom2`.

**Minutes of work, and wrong verdicts.**

    for i in 1 2 3 4 5 6; do big boom; big good; done | tmp/main -n 1 python3 e.py | cut -c 1-20

- Right: no helper hangs, and the run is no slower than with six different bad lines (`big boom$i`), which takes 45 s.
- Seen: the results are right, but it takes 154 s. Four sound helpers each get `hung after 0 answers` and the verdict `its own fault`, and the good request that each owed is retried.
- With a like helper and shorter lines, nothing hung. At 64 MiB, copies took 95 s and different lines 33 s. At 32 MiB it was 34 s and 28 s, and at 16 MiB copies were the faster.

### For the owner to decide
README.md or NOTES.md allows each of these. I tried each, and it could hurt a user.
- **Repeats use up the working helpers while new ones won't start.** With four warm helpers, I made starts fail, and sent five copies of a harmful line, 3 s apart, among good requests. Each of the first four had a warm helper retired for it, and all five ended as `no_helper`, untried. So did the last three good requests. The warm helpers would have answered every line by then. This follows from the open question in NOTES.md.
- **A passing outage is remembered as harm.** Without `--warm-up`, a helper that got ready and died of every request made them all `harmful`. Once it was well, a run on that journal still printed `harmful` for each, as it will until `--retry-harmful`.
- **A journal doesn't notice that the helper was edited.** I changed the script's answers, repeated the command, and got the old answer with no warning.
- **`> log 2> log` loses results.** All four results of a run were overwritten by the closing message.
- **Killing the process that watches a helper leaves the helper's children running,** even after the pool has exited.

### Tried, and found right
- 400 random batches with real helpers that die, hang, send a wrong number or half a line, or fail to start, at various `-n`, `--depth` and `--strikes`. The input stayed open until the results came. About half were stopped by SIGTERM or SIGKILL, and each was run again on its journal. No run stalled, no request had two results or a wrong one, and each harmful repeat had had one try, alone.
- Repeats of an empty line, and of lines with NUL, CR or bad UTF-8, lines that differ by one byte, and requests that look like the protocol.
- The ticket's batch (14 s, 59 starts), 3,000 copies in a row, and 2,000 among 200,000 requests at `--depth 1000`.
- A journal that's cut short, in use, or the input by a link. The pool piped into itself, a stalled reader, a full disk and a closed input.

## 2027-01-07, a second look at the same code
I found two more bugs. The one above hasn't been fixed yet, and I didn't try it again.

### Bug: pausing the reader of standard error gets good requests called harmful
The helper, v.sh, logs each request and answers it at once:

    echo ready
    while read -r line; do printf '%500s\n' "got $line" >&2; echo "$line"; done

The `sleep` stands in for a pager, such as `less`, that's left alone for four minutes:

    seq 1000 | tmp/main --journal j sh v.sh 2>&1 > results | { sleep 240; cat > /dev/null; }

- Right: 1,000 `ok`, as there are without the `sleep`. SPEC.md's file is of requests that reliably kill helpers, and none of these does. A reader of the results alone can pause as long, and nothing is blamed. No rule in NOTES.md names standard error, and README.md says only that it's passed through, but no owner would want this answer.
- Seen, in three runs of three: 8 requests end as `harmful` and go into harmful.txt. The history has verdicts such as `the fault of requests 135, 137, 139, 141`, and nothing says that standard error was stalled. A second run on that journal, with no pause, prints the same 8 as `harmful`.
- Ctrl-S in the terminal does it too. With `--timeout 2s` and the results going to a file, a pause of 25 s made 16 of 20 requests harmful.
- With the results in the same pipe, as in `2>&1 | less`, it varies. Two runs of three had 4 harmful requests, and the other had none.

### Bug: after a failed start that's long over, repeats wait in line while other helpers are idle
The helper, h.sh, can't start while the file `down` exists:

    [ -e down ] && exit 1
    echo ready
    while read -r n r; do [ "$r" = hang ] && sleep 999; echo "$n $r"; done

In bash, each place's first start fails, and its second succeeds half a second later. At 15 s, 16 repeats arrive, and the input stays open:

    touch down; (sleep 0.3; rm down) &
    { sleep 2; seq 8; echo hang; sleep 12; seq 8; sleep 1; yes hang | head -n 16; sleep 60; } |
      tmp/main --timeout 3s sh h.sh | while read -r line; do echo $SECONDS $line; done

- Right: the repeats are tried four at a time, and take 12 s, as they do without `touch down`. NOTES.md says that whenever the queue is empty, idle helpers make way for them "unless some place's last start failed". Here every place's last start succeeded, and all four helpers have answered requests since.
- Seen: they're tried one at a time in one place, and take 48 s, while three helpers owe nothing. The results are right. At the default timeout, that would be 8 minutes in place of 2.

### For the owner to decide
I tried each of these, and it could hurt a user.
- **`cat harmful.txt | tmp/main HELPER` can feed on itself.** NOTES.md says that only a redirected input is checked. With 200 harmful lines of 8 KB, `cat` kept finding the lines that the run had added. When I stopped it after a minute, there were 1,424 results, and the file was eight times as long. With 40 such lines, the run ended.
- **`2> harmful.txt` isn't refused,** nor is `--harmful /dev/stderr 2> file`. The helpers' logs and the closing message go in among the harmful requests, where a rerun would take them for requests.
- **With `stty tostop`, every request that makes the helper log is harmful.** All three that I sent to v.sh were. The history does say `was stopped for using the terminal`.
- **An answer that's still in the helper's own filter is lost when the helper exits.** A bash helper that answers one request and exits got 20 `ok` of 20. With `exec > >(tee -a log)` ahead of that, 9 were `harmful` in one run, and 1 in another. README.md does tell helpers to exit only when their input ends.

### Tried, and found right
- 600 runs against a model of the journal, five to each journal, with changing input, a helper whose bad lines and answers changed, cuts at random bytes and `--retry-harmful`. Each result, exit code and harmful.txt matched.
- Resuming five million requests with 50 of them changed, and resuming after the journal hit `ulimit -f`.
- Helper arguments that look like options, are empty or aren't UTF-8. Huge values of the options, and a reply just at and over `--max-reply`.
- `nohup`, an ignored SIGCHLD, a closed standard output, Ctrl-Z, `fg` and Ctrl-C in a terminal, and SIGKILL for the pool's whole process group, which left nothing running.
- A history and a harmful.txt with no last newline, or that were moved, emptied or removed between writes.
- Helpers that exit after each answer while the reader is slow, close their pipes and live on, flood their output, or go on reading as they're dismissed. 1,024 helpers, with 100 bad requests among 100,000.
