# Notes

## Open questions
SPEC.md is a brief, so these were decided here. The owner may want them otherwise.

- **What do the customers' systems look like?** SPEC.md names no protocol. Each is taken to have
  the two HTTP calls that README.md describes. Its record has to list the events that it has
  accepted, since a status alone can't show whether a charge arrived.
- **When does a record agree?** When it has the shipment's true status and every essential event. It
  needn't have the latest scan, if that scan left the status as it was.
- **What if a system missed a charge, and has since accepted a later event?** The charge can't be
  skipped, and can't be sent in its original order. So the shipment has no acceptable path, and a
  person has to settle it.
- **Does a system notice an event that comes twice?** It's taken not to. So after an uncertain
  delivery, the command waits until the event can no longer arrive, and only then reads the record.
  The support desk has to say how long that is, if it's more than 30 seconds.

## Rules that always hold
1. A customer is only sent events that really happened to that shipment.
2. A shipment's events arrive in their original order, and nobody gets one twice.
3. An essential event, such as a charge, is never skipped.
4. After an uncertain delivery, the record is read again before anything more is sent for it.
5. A system is sent the fewest events that it will accept, and "no acceptable path" is only
   reported when there's none.
6. A record is only reported to agree when the customer's own system shows that it does.
