# Reviews

## 2027-01-07, after "Give a repeat of a harmful line just one try"
I found one bug.

### Bug: while a long repeat waits, a good request is called harmful, and sound helpers are called hung
It takes long lines, though they're within the default `--max-reply`. The helper, e.py, echoes at once, apart from `boom` and `slow`:

    import sys, time
    time.sleep(1); print("ready", flush=True)
    for line in sys.stdin:
        if " boom" in line[:20]: sys.exit(1)
        if " slow" in line[:20]: time.sleep(28)
        print(line, end="", flush=True)

Both runs use this, in bash:

    big() { printf $1; head -c 128M /dev/zero | tr '\0' x; echo; }

**A wrong result.**

    { big boom; sleep 15; printf 'slow\nhi\n%.0s' 1 2 3 4; big good; big boom; } |
      tmp/main -n 2 python3 e.py | cut -c 1-20

- Right: `10 ok goodxxx…`. The helper answers that line in about a second, and a repeat must never take another request down with it. If the last line is `big boom2`, and so no repeat, request 10 is `ok`.
- Seen: `10 failed harmful`, and the good line is added to harmful.txt. The history has three helpers in a row hanging on it, and then `request 10 is harmful: it failed alone on helpers 6, 7`. The run took 95 s of user time, against 5 s with `boom2`.

**Minutes of work, and wrong verdicts.**

    for i in 1 2 3 4 5 6; do big boom; big good; done | tmp/main -n 1 python3 e.py | cut -c 1-20

- Right: no helper hangs, and the run is no slower than with six different bad lines (`big boom$i`), which takes 45 s.
- Seen: the results are right, but it takes 154 s. Four sound helpers each get `hung after 0 answers` and the verdict `its own fault`, and the good request that each owed is retried.
- With a like helper and shorter lines, nothing hung. At 64 MiB, copies took 95 s and different lines 33 s. At 32 MiB it was 34 s and 28 s, and at 16 MiB copies were the faster.

### For the owner to decide
README.md or NOTES.md allows each of these. I tried each, and it could hurt a user.
- **Repeats use up the working helpers while new ones won't start.** With four warm helpers, I made starts fail, and sent five copies of a harmful line, 3 s apart, among good requests. Each of the first four had a warm helper retired for it, and all five ended as `no_helper`, untried. So did the last three good requests. The warm helpers would have answered every line by then. This follows from the open question in NOTES.md.
- **A passing outage is remembered as harm.** Without `--warm-up`, a helper that got ready and died of every request made them all `harmful`. Once it was well, a run on that journal still printed `harmful` for each, as it will until `--retry-harmful`.
- **A journal doesn't notice that the helper was edited.** I changed the script's answers, repeated the command, and got the old answer with no warning.
- **`> log 2> log` loses results.** All four results of a run were overwritten by the closing message.
- **Killing the process that watches a helper leaves the helper's children running,** even after the pool has exited.

### Tried, and found right
- 400 random batches with real helpers that die, hang, send a wrong number or half a line, or fail to start, at various `-n`, `--depth` and `--strikes`. The input stayed open until the results came. About half were stopped by SIGTERM or SIGKILL, and each was run again on its journal. No run stalled, no request had two results or a wrong one, and each harmful repeat had had one try, alone.
- Repeats of an empty line, and of lines with NUL, CR or bad UTF-8, lines that differ by one byte, and requests that look like the protocol.
- The ticket's batch (14 s, 59 starts), 3,000 copies in a row, and 2,000 among 200,000 requests at `--depth 1000`.
- A journal that's cut short, in use, or the input by a link. The pool piped into itself, a stalled reader, a full disk and a closed input.
