// Each drive has trials of its own, so that Back never carries them into another. They have this
// file to themselves so that only `keep` can change them, and a claim can rule that out.
import ./address { Source }
import ./trial { Trial }

var by_drive = Map<Source, List<Trial>>()

pub fn of(source: Source) -> List<Trial> { @by_drive.get(source) else [] }

pub fn keep(source: Source, trials: List<Trial>) { @by_drive[source] = trials }
