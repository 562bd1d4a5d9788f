// The events that systems have accepted, and that no repair has yet seen in their records.
import ./event_table { EventTable }

pub data Accepted {}
pub type Unseen = EventTable<Accepted>
