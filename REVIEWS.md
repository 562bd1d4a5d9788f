# Reviews

## 2027-01-09, at 5712316
Three bugs, and some gaps for the owner to decide. S1, S2 and acme are those of example/.

### What was tried
The built program, over sockets, against stand-in systems:
- 9,000 random shipments with internal events, settled ones and partial records, against a brute-force
  search. Most had lost replies, 429s, 5xx or lagging records, and a third had runs stopped by Ctrl-C,
  SIGTERM and SIGKILL. Every plan, delivery, verdict and missed list was right, and nothing came twice.
- Odd ids, details, addresses, options and replies. Repeated keys, huge settings, damaged state files,
  links, pipes, an input replaced or the state folder removed during a run, and two runs at once.
- 3,000 customers, 2,000 statuses, a system that's down, and Ctrl-C with up to 3,000,000 shipments.

### Bugs, worst first
**1. Given `--by-hand` twice, it ignores the first file, and sends charges that the desk has billed.**
- Input: S1 and S2, both for acme, with no records. `mon.json` is
  `[{"id": "S1", "customer": "acme", "events": [{"id": "e3", "kind": "charge"}]}]`, and `tue.json` is
  the same for S2. Run `tmp/main --by-hand mon.json --by-hand tue.json customers.json histories.json`.
- Right: go by both files, or don't start. README.md lets the desk bill a list in parts, and rule 11 in
  NOTES.md says that an event settled by hand is never sent.
- It did: `S1 (acme): agrees; sent e1, e3, e4, e5, e6`, with exit code 0 and no warning. Only S2's e3
  was kept, and S1's customer is billed twice. A second `--state` or `--missed` also silently replaces
  the first.

**2. One Ctrl-C in a very large run loses the report and what's to be remembered.**
- Input: 3,000,000 shipments with S1's history, and `--missed`. The first has only e1 to e3, and its
  system accepts e3 but doesn't list it. `settle_seconds` is 1. Press Ctrl-C once, two seconds after
  the deliveries begin. Then repair the first shipment again.
- Right: a report, a missed list, and e3 remembered, so that it isn't sent again. README.md promises
  all three after Ctrl-C, and sets no limit on size.
- It did: after 5 s, `stopped: the grace period after a signal ran out`, with no report, no missed list
  and no `unseen.json`. The next run sent e3 a second time. On four cores, 2,500,000 shipments failed
  too. 2,000,000 only just got through, and 1,000,000 took 2.6 s, so a slower machine may fail sooner.

**3. When a charge is what blocks a shipment, the line blames the allowed changes.**
- Input: S1's history, and then `{"id": "c1", "kind": "charge", "internal": true}`. The record is
  `delivered`, with e1, e3, e4, e5 and e6. Or, with no internal event: an ordinary charge comes before
  e1, as when postage is prepaid, and there's no record.
- Right: "no acceptable path", with a true reason, as README.md said was proved. The ticket asks for
  the words below only if the true status can't be reached without the internal event.
- It did: `no acceptable path: the allowed changes don't lead from the record's status to the true one`.
  The first record already has the true status, and for the second the changes do lead there. The desk
  is sent to look at the customer's rules, and nothing names the charge. A test expects these words for
  an internal charge.

### Gaps for the owner to decide
README.md or NOTES.md names the rule behind each. All were tried, and can cost a customer or the carrier.
- **A misspelled essential kind loses charges silently.** With `"essential": ["charges"]`, S1 gets
  `agrees; sent e1, e4, e5, e6` and exit code 0, and its charge can no longer be sent in order.
- **A system that's slower than `settle_seconds` can get a charge four times in one run.** One that took
  e3, answered 504 and didn't list it in time got four copies. The line was `can't deliver e3: HTTP
  status 504; sent e1`, with no "may have arrived". After a killed run, such a system got e3 twice.
- **A 404 from a gateway or a wrong `url` can put a paid charge on the missed list.** With e5 internal
  and a complete record behind a 404 page, e3 was listed for the desk to bill.
- **A listed charge may still be sent.** If the history ends at an internal e5 and the record has e1 and
  e2, e3 is listed. Once a later scan with that status joins the history, the next repair sends e3,
  unless the desk has handed it back.
- **An internal charge puts the ordinary ones on the missed list too,** if the record lacks them, though
  they could be sent once it's settled. The list also has the internal charge's details.

### Smaller things
- A record that lists a charge twice is reported as "agrees".
- If an event's `details` repeat a key, the run doesn't start, though they're "passed on unread". The
  message, `has a duplicate key in an object`, doesn't say where.
- A delivery's 503 with `Retry-After: 0` counts as uncertain, though README.md says that a 503 with
  Retry-After means nothing was done. That only costs the settle time.
