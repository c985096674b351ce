// A rename, and the stages that it goes through.
import ./names { Names }

pub type TransitionDays = Int where 1 <= it <= 3_650

// `revision` goes up with each edit, so that a publisher schedules the names that they reviewed.
pub data Rename {
  names: Names,
  transition_days: TransitionDays,
  revision: Int,
  starts: Moment? = none,
}

pub type Stage = draft | scheduled | transition | complete

pub fn Rename.ends(self) -> Moment? { (try @starts) + 24h * @transition_days }

pub fn Rename.stage(self, now: Moment) -> Stage {
  claim (result is :transition)
    == (@starts is some(starts) and @ends() is some(ends) and starts <= now < ends)

  starts = @starts else return :draft
  if now < starts {
    :scheduled
  } else if now < starts + 24h * @transition_days {
    :transition
  } else {
    :complete
  }
}

pub fn Rename.has_started(self, now: Moment) -> Bool { @stage(now) is :transition | :complete }

// An old name doesn't come back, and nor does an explanation, just because time has passed.
pub proof fn stages_only_advance(rename: Rename, earlier: Moment, later: Moment) {
  claim if earlier <= later { Int(rename.stage(earlier)) <= Int(rename.stage(later)) }
}
