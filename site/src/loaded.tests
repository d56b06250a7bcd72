import ./clothes { ClothingSize, Warmth }
import ./download
import ./drive { District, Donation, Drive }
import ./examples { asks, gives }
import ./loading
import ./sheet { numbered }

// With only three sizes, generated requests have to compete.
type Step = Int where 0 <= it < 3
type Pick = Int where 0 <= it < 7

fn plan_with(drive: Drive, trials: [Donation]) -> Plan {
  matching.best_plan(Drive { ..drive, donations: drive.donations + trials })
}

fn waiting(plan: Plan) -> List<Bool> { plan.promised.map(promise => promise is none) }

// Each pick presses the button in that request's row, if it has one.
test "through any presses, a handover is refused only if it would change who really waits" (
  wanted: [(Step, Warmth, District, Bool); 7],
  given: [(Step, Warmth, District); 5],
  tried: [(Step, Warmth, District); 2],
  picks: [(Pick, Bool); 12],
) {
  var drive = Drive {
    requests: wanted.map(((step, warmth, district, is_urgent)) => {
      asks(ClothingSize.all[step], warmth, district, is_urgent: is_urgent)
    }),
    donations: given.map(((step, warmth, depot)) => gives(ClothingSize.all[step], warmth, depot)),
  }

  all_trials = tried.map(((step, warmth, depot)) => {
    Donation { ..gives(ClothingSize.all[step], warmth, depot), is_trial: true }
  })

  var file = Loaded("winter.csv", numbered(drive))
  for (pick, has_trials) in picks {
    trials = all_trials[..if has_trials { 2 } else { 0 }]
    shown = plan_with(drive, trials)
    has_real_garment = shown.promised[pick] is some(garment) and garment < given.size
    expect can_hand_over(shown, pick) == has_real_garment
    if drive.requests[pick].handed_over is not none {
      before = copy file
      file.undo(pick)
      var put_right = copy file
      put_right.put_back()
      expect put_right.sheet == before.sheet and put_right.changes() == before.changes()
      drive.requests[pick].handed_over = none
    } else if has_real_garment {
      var marked = copy drive
      marked.requests[pick].handed_over = shown.promised[pick]
      expect waiting(plan_with(marked, trials)) == waiting(shown)
      is_harmless = waiting(plan_with(marked, [])) == waiting(plan_with(drive, []))
      expect file.hand_over(shown, pick) == is_harmless
      if is_harmless { drive = marked }
    }

    expect file.sheet == numbered(drive)
    expect file.changes() == drive.requests.count(request => request.handed_over is not none)
  }

  expect loading.read(download.text(file.sheet)).sheet == file.sheet
}
