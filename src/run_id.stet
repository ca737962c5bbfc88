// Identifies one run of a profile's program, from its start to its end. A program that's started
// again gets a new id, so nothing that one run printed or left running is taken for another's.
pub data RunId { number: Int }
