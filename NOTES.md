# Notes

## Rules that always hold
1. A customer is only sent events that really happened to that shipment, in their original order.
2. Nobody gets an event twice.
   - After an uncertain delivery, the record is read again before anything more is sent for it.
   - An event that's known to have been accepted, and hasn't yet shown in the record, is never sent
     again, by that run or by a later one from the same state folder.
   - If a run's deliveries may still change a record, or be missing from a read of one, the next run,
     even a dry one, waits before it reads any. So running again is safe, so long as every read shows
     each event within `settle_seconds`.
   - Reading a record early never leads to a second copy.
3. An essential event, such as a charge, is never skipped, even if it's internal, unless the desk has
   settled it by hand.
4. An event is never sent, or offered by a dry run, if this run's histories mark it as internal, or if
   it was settled by hand in any file given to this run or to an earlier repair from the same state folder.
5. An event is never called missed, or put in the missed list, if the record has it, if the system is
   known to have accepted it, or if it was settled by hand.
6. A system is sent the fewest events that it will accept, of those that may be sent. "No acceptable
   path" is only reported when there's none, and never because a record took up to the settle time to
   show an event that this command sent.
7. A record is only reported to agree when the customer's own system shows that it does, even after an
   early read.
8. A run repairs each shipment at most once, in its own customer's system, and gives it its own line
   of the report. That line names any delivery of this run that may have arrived unseen.
9. A run never calls a customer faster than its `calls_per_second`.

## Other rules

### The input
- A mistake anywhere in an input file, including an unknown field, stops the run before any call. So
  does `"calls_per_second": null`, and any value but true or false for `internal` in a file for `--by-hand`.
- A shipment belongs to one customer, and its id is unique in the file and has no slash.
- Kinds and statuses are compared exactly, and a status may follow itself only if `changes` says so.

### Choosing what to send
- A record needn't have the latest scan to agree, if that scan left the status as it was.
- Of two equally short routes, the one with the later events is sent.
- A shipment with no acceptable path is sent nothing, not even a charge that would be accepted.
- With no record, an essential event "comes before any status" even if no event has one. One that
  follows an internal event with a status doesn't.

### Calls
- A read is tried up to four times if there's no answer, or after a 408, a 429 or a 5xx. A shipment is
  left unfinished after four failed deliveries with no progress between them, or sooner if the second
  or third is a refusal.
- A repair that's refused because a live notification got there first plans again.
- Before a read or a delivery is tried again, its Retry-After is obeyed, up to five minutes. If it asks
  for longer, the call isn't tried again. The wait only holds up that shipment.
- A record that lists an uncertain event makes it "sent". One that lacks it only settles that it didn't
  arrive if it agrees, or shows what was accepted before.
- The 20 shipments in a row that show a system to be down are counted in the file's order. Only those
  that haven't started by then are reported as not tried.
- Up to 64 customers are worked on at once, and one more for each that has `calls_per_second`.
- Paced calls get their turns in the order that they asked, a twentieth further apart than the pace needs.

### Records that lag
- Once a system has accepted an event for a shipment, the record is read once more after the settle time
  if it seems to have no acceptable path, if its status hasn't followed the accepted events, or if it
  lacks the last of them and doesn't agree. Nothing else is waited for, such as an accepted scan that a
  record which agrees doesn't list.
- If that read lacks essential events that were accepted, the shipment is unfinished, and the earliest
  is named. Otherwise, if it lacks the last accepted event and doesn't agree, that one is named.
- The wait ends early if a read finds that the record agrees, lists every event that this run had
  accepted, even a scan, and has taken on their status. If the run took the record away from the true
  status and back, it must also have been seen with the other status.
- An early read is tried once, and dropped if it's unanswered when the settle time ends. Its
  Retry-After holds up the later early reads, and the last read too if it's no more than five minutes.
  If it doesn't end the wait, it has no bearing on "doubled", or on the missed list.
- A record that agrees may still be catching up if it doesn't list the last accepted event, or if the
  run gave it another status once the shipment or the record had had the true one.

### From one run to the next
- The wait for the last repair is the same whichever shipments the next run has. It counts from the last
  repair that sent anything or left its mark. So a run with a raised `settle_seconds` waits for the rest
  of that time, even if a repair that sent nothing has come between.
- If a repair can't note when it ended, the next run waits the whole settle time. So does a run that
  finds that end in the future.
- If `last-sent.json` or the mark is damaged or can't be read, no run starts, not even a dry one.
- A record is judged by the events that earlier runs left unseen, with no wait of its own. So a
  customer that loses a whole record is only sent it again if none of its events is remembered.
- A remembered event stays so if it's marked as internal, or the history no longer has it. In the second
  case, unless the record agrees, the shipment is sent nothing and is unfinished, with that event named.
- A repair forgets the events that its last read listed.
- If what's unseen or the missed list can't be saved, the report is still printed, and the exit code is
  3, even after Ctrl-C. If it's what's unseen, the next run waits.
- After Ctrl-C, the report still says how far each shipment got.

### The missed list, and settling by hand
- A run that doesn't start writes no missed list, even if that's because of Ctrl-C during its wait.
- The missed list never replaces a file, even one that appears during the run.
- If a run's earlier read listed an essential event and its last read doesn't, the line says that the
  record lacks it, but that run leaves it out of the missed list. If it really was lost, the next run
  lists it.
- The files for `--by-hand` may repeat a shipment or an event. A shipment with no events there is
  ignored.
- A repair keeps what it's given by hand before it waits for the last run's deliveries. So that's kept
  even if the run then doesn't start.
- An event that's kept as settled by hand stays so if it's marked as internal, its kind is no longer
  essential, or the history no longer has it. It's only named, as "by hand" or "doubled", while the
  history has it.
- A doubled event is in the record like any other, so nothing that comes before it is sent.
