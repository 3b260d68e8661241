import ./operator { Absence, Operator }
import ./samples { lettered, loaded, whole }

test "more breaks cost the search no tries, even if a typical order waits until they run out" {
  var shop = lettered(3, ["abc", "a", "ab"])
  typical = loaded(shop)
  tries = [21, 5000].map(count => {
    shop.operator = Operator(List.filled_by(count, at => {
      Absence { from: whole(10 * at + 2), to: whole(10 * at + 10) }
    }))

    Budget.by_default(shop, typical).tries
  })

  expect tries[0] == tries[1]
}
