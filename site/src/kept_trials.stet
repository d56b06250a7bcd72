// Each drive has trials of its own, so that Back never carries them into another. They have this
// file to themselves so that only `keep` can change them, and a claim can rule that out.
import ./trial { Trial }

var by_drive = Map<Int, List<Trial>>()

pub fn of(number: Int) -> List<Trial> { @by_drive.get(number) else [] }

pub fn keep(number: Int, trials: List<Trial>) { @by_drive[number] = trials }
