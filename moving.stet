// Planning moves.

part of residency

// Works out the moves that the volume needs, and how far it will still fall short of its rules.
pub fn Volume.plan(edit self) -> Plan { planner.plan(@sites, @ranges, @table) }
