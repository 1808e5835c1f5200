// Remembers, in memory, that the last pull couldn't be saved, as on a full disk. Until the stop
// has been saved too, the store says that the one before went well, but the lost one may have
// brought a new hold or a fault.

pub type Slot { at: Moment? = none }

pub fn Slot.new() -> Slot { Slot {} }

// Returns none if the last pull was saved. Call it before you read the state. Otherwise a good pull
// could end in between, and the old snapshot would seem to be in force.
pub fn Slot.ended_at(self) -> Moment? { @at }

pub fn Slot.set(edit self, at: Moment) { @at = at }

pub fn Slot.clear(edit self) { @at = none }

pub locked port UnsavedPull = Slot { ended_at, set, clear }
