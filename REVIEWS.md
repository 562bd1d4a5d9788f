# Reviews

## 2027-01-09, at 5712316
Three bugs, and some gaps for the owner to decide. S1, S2 and acme are those of example/.

### What was tried
The built program, over sockets, against stand-in systems:
- 9,000 random shipments with internal events, settled ones and partial records, against a brute-force
  search. Most had lost replies, 429s, 5xx or lagging records, and a third had runs stopped by Ctrl-C,
  SIGTERM and SIGKILL. Every plan, delivery, verdict and missed list was right, and nothing came twice.
- Odd ids, details, addresses, options and replies. Repeated keys, huge settings, damaged state files,
  links, pipes, an input replaced or the state folder removed during a run, and two runs at once.
- 3,000 customers, 2,000 statuses, a system that's down, and Ctrl-C with up to 3,000,000 shipments.

### Bugs, worst first
**1. Given `--by-hand` twice, it ignores the first file, and sends charges that the desk has billed.**
- Input: S1 and S2, both for acme, with no records. `mon.json` is
  `[{"id": "S1", "customer": "acme", "events": [{"id": "e3", "kind": "charge"}]}]`, and `tue.json` is
  the same for S2. Run `tmp/main --by-hand mon.json --by-hand tue.json customers.json histories.json`.
- Right: go by both files, or don't start. README.md lets the desk bill a list in parts, and rule 11 in
  NOTES.md says that an event settled by hand is never sent.
- It did: `S1 (acme): agrees; sent e1, e3, e4, e5, e6`, with exit code 0 and no warning. Only S2's e3
  was kept, and S1's customer is billed twice. A second `--state` or `--missed` also silently replaces
  the first.

**2. One Ctrl-C in a very large run loses the report and what's to be remembered.**
- Input: 3,000,000 shipments with S1's history, and `--missed`. The first has only e1 to e3, and its
  system accepts e3 but doesn't list it. `settle_seconds` is 1. Press Ctrl-C once, two seconds after
  the deliveries begin. Then repair the first shipment again.
- Right: a report, a missed list, and e3 remembered, so that it isn't sent again. README.md promises
  all three after Ctrl-C, and sets no limit on size.
- It did: after 5 s, `stopped: the grace period after a signal ran out`, with no report, no missed list
  and no `unseen.json`. The next run sent e3 a second time. On four cores, 2,500,000 shipments failed
  too. 2,000,000 only just got through, and 1,000,000 took 2.6 s, so a slower machine may fail sooner.

**3. When a charge is what blocks a shipment, the line blames the allowed changes.**
- Input: S1's history, and then `{"id": "c1", "kind": "charge", "internal": true}`. The record is
  `delivered`, with e1, e3, e4, e5 and e6. Or, with no internal event: an ordinary charge comes before
  e1, as when postage is prepaid, and there's no record.
- Right: "no acceptable path", with a true reason, as README.md said was proved. The ticket asks for
  the words below only if the true status can't be reached without the internal event.
- It did: `no acceptable path: the allowed changes don't lead from the record's status to the true one`.
  The first record already has the true status, and for the second the changes do lead there. The desk
  is sent to look at the customer's rules, and nothing names the charge. A test expects these words for
  an internal charge.

### Gaps for the owner to decide
README.md or NOTES.md names the rule behind each. All were tried, and can cost a customer or the carrier.
- **A misspelled essential kind loses charges silently.** With `"essential": ["charges"]`, S1 gets
  `agrees; sent e1, e4, e5, e6` and exit code 0, and its charge can no longer be sent in order.
- **A system that's slower than `settle_seconds` can get a charge four times in one run.** One that took
  e3, answered 504 and didn't list it in time got four copies. The line was `can't deliver e3: HTTP
  status 504; sent e1`, with no "may have arrived". After a killed run, such a system got e3 twice.
- **A 404 from a gateway or a wrong `url` can put a paid charge on the missed list.** With e5 internal
  and a complete record behind a 404 page, e3 was listed for the desk to bill.
- **A listed charge may still be sent.** If the history ends at an internal e5 and the record has e1 and
  e2, e3 is listed. Once a later scan with that status joins the history, the next repair sends e3,
  unless the desk has handed it back.
- **An internal charge puts the ordinary ones on the missed list too,** if the record lacks them, though
  they could be sent once it's settled. The list also has the internal charge's details.

### Smaller things
- A record that lists a charge twice is reported as "agrees".
- If an event's `details` repeat a key, the run doesn't start, though they're "passed on unread". The
  message, `has a duplicate key in an object`, doesn't say where.
- A delivery's 503 with `Retry-After: 0` counts as uncertain, though README.md says that a 503 with
  Retry-After means nothing was done. That only costs the settle time.

## 2027-01-09, a second review, at b8378d4
Two more bugs, and more gaps for the owner. The code is as it was for the review above, so its three
bugs are still open.

### What was tried
The built program, against stand-in systems of kinds that the review above doesn't mention:
- Systems that limit their calls in several ways, answer reads from two copies, accept events and never
  show them, or fail only their deliveries. The findings below mostly come from these.
- https, with a trusted certificate and an untrusted one. A 2xx whose body is cut short, stalls or is
  20 MB. Records with nulls, repeated keys or a byte-order mark.
- Signals during a call or a handshake that hangs, signals to the whole process group, `nohup`, a run
  that's suspended, too few file descriptors, and a report written to a full disk.
- 3,000 random `details` through delivery, `--missed` and `--by-hand`, all unchanged. State files edited
  by hand, wrong types in the settings, mistyped options, and a missed list given as the histories.

Not tried: two users who share a state folder, and a network drive.

### Bugs, worst first
**1. Running again sends a charge twice, if the system answers reads from a copy that lags.**
- Input: S1, whose record is `in_transit` with e1 and e2, and the default `settle_seconds` of 30. The
  system's reads take turns between a copy that's 5 s behind, which gets the first, and one that's up
  to date, as behind a load balancer. Repair S1, and two seconds later repair it again from the same
  folder. No call fails, and no run is stopped.
- Right: the second run sends nothing. README.md says that it's safe to run again, and rule 2 in NOTES.md
  says that nobody gets an event twice. Both copies show each event well within `settle_seconds`.
  Neither file asks that every read show an event once one has, and NOTES.md allows for a read that
  lacks what an earlier one listed.
- It did: `agrees; sent e3, e5, e6`, and then, with no wait, `agrees; sent e3`. Both exit codes were 0.
  The record ended as e1, e2, e3, e5, e6, e3, so the customer is billed twice, with no warning.

**2. A system that wants a gap between calls can never be repaired.**
- Input: S1, with no record, and the default settings. The system takes ten calls a second with no
  bursts: a call within 100 ms of the last one that it took gets a 429 with `Retry-After: 1`.
- Right: `agrees; sent e1, e3, e4, e5, e6`, within seconds. The system is up and there's a path. It
  accepted the whole history from a script that sent one event a second.
- It did: `unfinished: can't deliver e1: HTTP status 429`, exit code 3, on three runs out of three, and
  nothing ever arrived. The system saw a read after each wait, and the delivery straight after that read.
  It's the same with a gap of 10 ms and `max_parallel` 1, and no setting slows the calls. Of 40
  shipments, none got an event, and 17 were `not tried, since the system seems to be down`.

### Gaps for the owner to decide
README.md or NOTES.md names the rule behind each, and all were tried.
- **A mistyped `--state` sends charges that the desk has billed.** e3 was handed back with `--state desk`.
  A run with `--state dsek` made a new folder without a word, and gave `agrees; sent e1, e3, e4, e5, e6`.
- **Raising `settle_seconds` doesn't protect the last run's deliveries.** With 1, and a system that takes
  5 s, a run that was stopped said `may have arrived: e3`. With the setting put right, at 60, the next
  run waited only 1 s, sent e3 again, and said "agrees".
- **A broken system can hold up every customer's report for most of a day, without `--try-all`.** One
  that accepts events and never shows them isn't taken to be down. It was sent all 120 events of 24
  shipments in 180 s, which would be 21 hours for 10,000. Nor is one that fails every delivery with a
  500, if every tenth record already agrees. Meanwhile nothing is printed, and the state folder is locked.
- **An ordinary rate limit uses up the four tries.** With ten calls allowed in each second, and every
  Retry-After obeyed, 31 of 100 shipments were unfinished. With `max_parallel` 1, all of them agreed.
- **A charge that's always refused has no way out in README.md.** With a 422 for e3, each run is
  unfinished and the missed list is empty, and README.md says to run again and not to settle it by hand.

### Smaller things
- If the folder for `--missed` doesn't exist, that's only found once the whole repair is over.
- A record can't be read if it has `"events": null`, or comes over https with no length from a server
  that just closes the connection. The line then gives advice that's meant for a programmer, such as
  `set Request.allow_close_delimited`.
