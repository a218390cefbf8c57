import ./calendar { on }
import ./ramadan { begun, unconfirmed }

test "a condition names just one end of the month, where that's enough" {
  all = unconfirmed().outcomes()
  expect picking_out(begun("2027-02-09").outcomes(), all) == :falls_on(:first, [on("2027-02-09")])
  expect picking_out(all[1..], all) == :falls_on(:last, [on("2027-03-09"), on("2027-03-10")])
  expect picking_out(all[1..2], all) == :one_of([copy all[1]])
}
