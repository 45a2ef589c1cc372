// voting.tests has the cases that check a vote together with its reason.
import ./fixtures { day_with_gap }

test "a flock names the day that points to its suspect" {
  quiet = Logbook { days: [day_with_gap(none, 0, 0), day_with_gap(:canada, 0, 0)] }
  expect reason(quiet, :greylag, :snow, :canada) == :quiet_rest(2)

  rough = Logbook { days: [day_with_gap(none, -2, 0), day_with_gap(:canada, -1, -1)] }
  expect reason(rough, :greylag, :canada, :snow) == :gap_fits(1)
}

test "wariness of you isn't passed off as evidence" {
  log = Logbook { days: [day_with_gap(none, 0, 0)] }
  expect reason(log, :canada, :canada, :you) == :newcomer
}
