import ./adha { in_may, may }
import ./availability { outcomes_of }
import ./calendar { on }
import ./ramadan { begun, outcome, unconfirmed }

test "a condition names just one end of the month, where that's enough" {
  all = outcomes_of(unconfirmed())
  expect picking_out(outcomes_of(begun("2027-02-09")), all) == :falls_on(:first, [on("2027-02-09")])
  expect picking_out(all[1..], all) == :falls_on(:last, [on("2027-03-09"), on("2027-03-10")])
  expect picking_out(all[1..2], all) == :one_of([copy all[1]])
}

test "a condition names the days of Eid al-Adha, where they decide it" {
  all = availability.with_ramadan_as(outcome("2027-02-08", "2027-03-09"), in_may(latest: 18))
  expect picking_out([all[0], all[2]], all) == :adha_on([may(16), may(18)])
}
