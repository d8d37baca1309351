// Everything that the superintendent decides. All timings are worked out from a Plan and never
// stored, so bringing back an earlier Plan brings back its timings too.
import ./sequence { Sequence }
import ./span { minutes_per_day }

pub type TimeOfDay = Int where 0 <= it < minutes_per_day
pub type LunchHours = Int where 3 <= it <= 6
pub type TonsPerHour = Int where 50 <= it <= 400, "The plant delivers 50 to 400 tons an hour."
pub type MinutesPerInch = Int where 10 <= it <= 120, "Allow 10 to 120 minutes for each inch."
pub type DismissalMinutes = Int where 15 <= it <= 60

pub data Plan {
  sequence: Sequence = Sequence(),
  start: TimeOfDay = 7 * 60,
  lunch_after: LunchHours? = none,
  delivery: TonsPerHour = 180,
  cooling: MinutesPerInch = 40,
  protects_fire_station: Bool = true,
  protects_school: Bool = true,
  dismissal: TimeOfDay = 14 * 60 + 30,
  dismissal_minutes: DismissalMinutes = 45,
}
