# Hold Snapshot Gatekeeper

An HTTP service that mirrors legal holds from counsel's system, and clears a record for disposal
only when its hold snapshot was taken after its due date.
