// The drive that was loaded last, which is only ever in memory. As with the trials, it has this
// file to itself so that only `keep` can change it.
import ./loaded { Loaded }

pub var loaded: Loaded? = none

pub fn keep(file: Loaded) { @loaded = file }
