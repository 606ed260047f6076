import ./farms { now }
import ./history { recent_milkings }

fn milked(ago: Duration, litres: Volume, withhold: Bool = false, cow: Cow = "Anna") -> Milking {
  Milking { cow, time: now - ago, litres, withhold }
}

fn expected_from(milkings: [Milking], ahead: Duration = 24h) -> List<Milking> {
  expected_milkings(recent_milkings(milkings, now), now, now + ahead)
}

fn litres_from(milkings: [Milking], ahead: Duration = 24h) -> Litres {
  expected_from(milkings, ahead).sum(milking => milking.litres)
}

test "her rate leaves out her earliest milking, whatever their order" {
  var milkings = [milked(20h, 500), milked(12h, 10), milked(4h, 6)]
  milkings.swap(each(0..3), each(0..3))
  expect expected_from(milkings)
    == [Milking { cow: "Anna", time: now + 24h, litres: 24, withhold: false }]
}

test "the 72 hours of recent milkings include both their ends, and nothing beyond" {
  expect litres_from([milked(72h, 1), milked(0s, 30)]) == 10
  expect litres_from([milked(72h + 1us, 1), milked(0s, 30), milked(-1us, 1)]) == 60
}

test "nothing is expected once her latest milking is over 24 hours old" {
  expect litres_from([milked(24h, 8)]) == 16
  expect expected_from([milked(24h + 1us, 8)]).is_empty()
  expect expected_from([]).is_empty()
}

test "under 6 hours of milkings are taken as 12 hours' milk" {
  expect litres_from([milked(6h, 4), milked(0s, 5)]) == 20
  expect litres_from([milked(6h - 1us, 4), milked(0s, 5)]) == 18
}

test "expected milk is rounded once, with halves going up, and 0 litres are left out" {
  expect litres_from([milked(1h, 6.025)]) == 12.1
  expect litres_from([milked(1h, 6.025)], ahead: 24h - 1us) == 12
  expect litres_from([milked(1h, 0.025)]) == 0.1
  expect expected_from([milked(1h, 0.024)]).is_empty()
}

test "her latest milking decides the mark, even one of 0 litres" {
  expect expected_from([milked(9h, 8), milked(1h, 8, withhold: true)])[0].withhold
  expect expected_from([milked(2h, 8), milked(1h, 0, withhold: true)])[0].withhold
  expect not expected_from([milked(9h, 8, withhold: true), milked(1h, 8)])[0].withhold
}

test "a failed visit changes neither her rate nor her mark" {
  milkings: List<Milking> = [milked(20h, 8), milked(8h, 9, withhold: true)]
  expect expected_from(milkings + [milked(each(70h, 8h, 0s), 0)]) == expected_from(milkings)
  expect expected_from([milked(30h, 8), milked(1h, 0)]).is_empty()
}

test "over a million litres for one cow is refused, marked or not" {
  withhold = each(false, true)
  expect litres_from([milked(1h, 500_000.024, withhold)]) == 1_000_000
  expect expected_from([milked(1h, 500_000.025, withhold)]) fails TooMuchMilk { cow: "Anna" }
  expect expected_from([milked(1h, 1_000_000, withhold)], ahead: 168h) fails TooMuchMilk { .. }
}

test "each cow goes by her own milkings, and they're in order of cow" {
  expected = expected_from([milked(1h, 3, cow: "10"), milked(9h, 1, cow: "9"), milked(1h, 2)])
  expect expected.map(milking => milking.cow) == ["9", "10", "Anna"]
  expect expected.map(milking => milking.litres) == [2, 6, 4]
}

// The marked and the unmarked litres that are expected in 24 hours, with Anna released.
fn parts_from(milkings: [Milking], release: Moment) -> (Litres, Litres) {
  releases: Releases = Map.of_pairs([("Anna", release)])
  expected = expected_milkings(recent_milkings(milkings, now), now, now + 24h, releases)
  expect expected.all(milking => milking.litres > 0)
  (
    expected.filter(milking => milking.withhold).sum(milking => milking.litres),
    expected.filter(milking => not milking.withhold).sum(milking => milking.litres),
  )
}

// That's 1 L an hour.
const treated: List<Milking> = [milked(20h, 500), milked(4h, 16, withhold: true)]

test "a release frees her rate times the time that's left, and the rest stays marked" {
  expect parts_from(treated, now + 18h) == (18, 6)
  expect parts_from([milked(1h, 6, withhold: true)], now + 18h) == (9, 3)
}

test "a release up to the forecast frees all her expected milk, and no more" {
  expect parts_from(treated, now - each(0s, 1us, 4h, 5h, 24h * 36_500)) == (0, 24)
}

test "a release from the collection on frees nothing" {
  expect parts_from(treated, now + 24h + each(0s, 1us, 24h * 36_500)) == (24, 0)
}

test "released milk is rounded with halves going up, and the marked part makes up the total" {
  expect parts_from(treated, now + 24h - 3m) == (23.9, 0.1)
  expect parts_from(treated, now + 24h - 3m + 1us) == (24, 0)
  expect parts_from(treated, now + 3m) == (0, 24)
  expect parts_from(treated, now + 3m + 1us) == (0.1, 23.9)

  // Half of her rounded 0.1 L would round up, but half of her exact 0.05 L doesn't.
  expect parts_from([milked(1h, 0.025, withhold: true)], now + 12h) == (0.1, 0)
}

test "a release does nothing for unmarked milk, a cow that has stopped, or another cow" {
  release = now + each(-1h, 6h, 48h)
  expect parts_from([milked(1h, 6)], release) == (0, 12)
  expect parts_from([milked(25h, 6, withhold: true)], release) == (0, 0)
  expect parts_from([milked(1h, 6, withhold: true, cow: "anna")], release) == (12, 0)
}

test "the limit of a million litres is for a cow's marked and released milk together" {
  expect parts_from([milked(1h, 500_000.024, withhold: true)], now + 12h) == (500_000, 500_000)
  expect parts_from([milked(1h, 500_000.025, withhold: true)], now + 12h) fails TooMuchMilk { .. }
}
