// The drive that was loaded last, which is only ever in memory. As with the trials, it has this
// file to itself so that only `keep` can change it.
import ./sheet { Sheet }

pub data Loaded { name: Text, sheet: Sheet }

pub var loaded: Loaded? = none

pub fn keep(name: Text, sheet: Sheet) { @loaded = Loaded { name, sheet } }
