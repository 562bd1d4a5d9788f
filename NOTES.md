# Notes

## Open questions
SPEC.md is a brief, so this was decided here. The owner may want it otherwise.

- **What if `settle_seconds` is only raised after another repair has come between, and sent nothing?**
  The ticket has no new wait after a repair that sent nothing, but nobody may get an event twice. So the
  run still waits for what's left of its own settle time since the last repair that sent anything, or
  that left its mark. Only a run whose settle time is longer than the one between is held up by this.

## Rules that always hold
1. A customer is only sent events that really happened to that shipment.
2. A shipment's events arrive in their original order, and nobody gets one twice. An event that's
   known to have been accepted, and hasn't yet shown in the record, is never sent again or called
   missed, by that run or by a later one from the same state folder.
3. An essential event, such as a charge, is never skipped, even if it's internal, unless the desk has
   settled it by hand.
4. After an uncertain delivery, the record is read again before anything more is sent for it.
5. A system is sent the fewest events that it will accept, of those that may be sent. "No acceptable
   path" is only reported when there's none, and never because a record took up to the settle time to
   show an event that this command sent.
6. A record is only reported to agree when the customer's own system shows that it does.
7. A run repairs each shipment at most once, in its own customer's system, and gives it its own line
   of the report.
8. If a run's deliveries may still change a record, or be missing from a read of one, the next run,
   even a dry one, waits before it reads any. So running again gets nobody an event twice, so long as
   every read shows each event within `settle_seconds`.
9. If this run's delivery may have arrived unseen, the shipment's line names it.
10. Reading early never gets anyone an event twice, or a false "agrees".
11. An event that was settled by hand, in any file given for `--by-hand`, is never sent, or listed as
    missed, by that run or a later one from the same state folder.
12. The missed list never has an event that the record has, or that the system is known to have
    accepted.
13. An event that this run's histories mark as internal is never sent, or offered by a dry run.
14. A run never calls a customer faster than its `calls_per_second`.

## Other rules
- A record agrees when it has the shipment's true status and every essential event that wasn't settled
  by hand. It needn't have the latest scan, if that scan left the status as it was.
- If a system missed a charge and has since accepted a later event, there's no acceptable path until
  the charge is settled by hand.
- Systems are taken not to notice an event that comes twice. So after an uncertain delivery, the
  record is only read once the whole settle time is over.
- A repair that's refused because a live notification got there first plans again.
- A record doesn't agree if it has the true status only because it hasn't yet taken on that of an
  event which was just accepted.
- Of two equally short routes, the one with the later events is sent.
- A shipment with no acceptable path is sent nothing, not even a charge that would be accepted.
- A record that has an event which isn't in the history is left alone, as having no acceptable path.
  The history may be out of date.
- Kinds and statuses are compared exactly.
- A status may follow itself only if `changes` says so.
- A shipment belongs to one customer, and its id is unique in the file and has no slash.
- A mistake anywhere in an input file, including an unknown field, stops the run before any call.
- A read is tried up to four times if there's no answer, or after a 408, a 429 or a 5xx. A shipment is
  left unfinished after four failed deliveries with no progress between them, or sooner if the second
  or third is a refusal.
- Before a read or a delivery is tried again, its Retry-After is obeyed, up to five minutes. If it asks
  for longer, the call isn't tried again. The wait only holds up that shipment.
- Once a system has accepted an event for a shipment, a record that seems to have no acceptable path
  is read once more after the settle time. So is one that lacks the last accepted event, unless it
  agrees, and one whose status hasn't followed the accepted events.
- If that read lacks essential events that were accepted, the shipment is unfinished, and the earliest
  is named. Otherwise, if it lacks the last accepted event and doesn't agree, that one is named.
- The wait for that read ends early if a read finds that the record agrees, lists every event that this
  run had accepted, even a scan, and has taken on their status.
- If the run took a record away from the true status and back, an early read only ends the wait once
  the record has been seen with the other status. If not, it costs the whole settle time.
- An early read is tried once, and dropped if it's unanswered when the settle time ends. Its
  Retry-After holds up the later early reads, and the last read too if it's no more than five minutes.
- A record that agrees is reported with no wait, even if it doesn't list a scan that was accepted. So
  is one that has no acceptable path before anything was accepted.
- A record that agrees may still be catching up if it doesn't list the last accepted event, or if the
  run gave it another status once the shipment or the record had had the true one. The next run then
  first waits the settle time.
- A record that lists an uncertain event makes it "sent". One that lacks it only settles that it didn't
  arrive if it agrees, or shows what was accepted before.
- A record is judged by the events that earlier runs left unseen, with no wait of its own. So a
  customer that loses a whole record is only sent it again if none of its events is remembered.
- A remembered event that's no longer in the history stays remembered. Unless the record agrees, the
  shipment is sent nothing and is unfinished, with that event named.
- A repair forgets the events that its last read listed. A dry run forgets none.
- If what's unseen can't be saved, the report is still printed, the next run waits, and the exit code
  is 3, even after Ctrl-C.
- A repair that sent anything notes when it ended, in `last-sent.json`. If it can't, the next run waits
  the whole settle time. So does a run that finds that end in the future. The wait is the same whichever
  shipments the next run has.
- If that note or the state folder's mark is damaged or can't be read, a run doesn't start, and nor does
  a dry run.
- When 20 of a customer's shipments in a row, in the file's order, have ended with its system
  unavailable, those that haven't started are reported as not tried, unless `--try-all` is given.
- Up to 64 customers are worked on at once, and one more for each that has `calls_per_second`.
- Calls get their turns in the order that they asked, a twentieth further apart than the pace needs.
  `"calls_per_second": null` is a mistake.
- After Ctrl-C, the report still says how far each shipment got.
- A run that doesn't start writes no missed list, even if that's because of Ctrl-C during its wait.
- The missed list never replaces a file, even one that appears during the run. If it can't be written,
  the exit code is 3, even after Ctrl-C.
- The files for `--by-hand` may repeat a shipment or an event. A shipment with no events there is
  ignored.
- A repair keeps what it's given by hand before it waits for the last run's deliveries. So that's kept
  even if the run then doesn't start.
- An event that's kept as settled by hand stays so if its kind is no longer essential, or the history no
  longer has it. It's only named, as "by hand" or "doubled", while the history has it.
- A doubled event is in the record like any other, so nothing that comes before it is sent.
- An early read that doesn't end the wait has no bearing on "doubled", or on the missed list.
- If a run's earlier read listed an essential event and its last read doesn't, the line says that the
  record lacks it, but that run leaves it out of the missed list. If it really was lost, the next run
  lists it.
- `"internal": null` is a mistake, and so is any value but true or false in a file for `--by-hand`.
- Marking an event as internal undoes nothing. If it's remembered as accepted, it's still waited for,
  and if it was settled by hand and the record lists it, it's still doubled.
- An internal event that's also essential may be neither sent nor skipped. So a record that lacks it is
  sent nothing, until the desk settles it by hand or takes the mark off.
- With no record, an essential event "comes before any status" even if no event has one. One that
  follows an internal event with a status doesn't.
