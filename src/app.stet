// The state of the interface, and what each key does to it.
import ./ball { Play }

pub data App { plays: List<Play> = [] }
