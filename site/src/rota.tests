fn all_to(badge: Badge) -> Keepers { List.filled(tree_count, some(badge)) }

fn three_gardeners(away: [Badge] = []) -> Crew {
  Map.of(
    [Badge.madder, :indigo, :ochre],
    badge => (badge, Gardener { name: badge.name, hours: 5, is_away: away.has(badge) }),
  )
}

// Madder has the first two trees, of which the first is pinned, and indigo has the rest.
fn sample() -> Rota {
  var rota = Rota()
  var wishes = all_to(:indigo)
  wishes[1] = :madder
  rota.restaff(three_gardeners(), wishes)
  rota.pin(0, :madder)
  rota
}

fn first_holders(rota: Rota) -> Text { rota.holders()[..3].map(it => it?.name else "-").join(" ") }

expect first_holders(Rota()) == "- - -"

test "a reshuffle moves everything but the pinned tree" {
  var rota = sample()
  rota.reshuffle(all_to(:ochre), :for_good)
  expect first_holders(rota) == "madder ochre ochre"
  rota.unpin(0)
  rota.reshuffle(all_to(:ochre), :for_good)
  expect first_holders(rota) == "ochre ochre ochre"
}

test "an absentee's trees are lent, pinned or not, and come home after a reshuffle" {
  var rota = sample()
  rota.restaff(three_gardeners(away: [:madder]), all_to(:ochre))
  expect first_holders(rota) == "ochre ochre indigo"
  rota.reshuffle(all_to(:indigo), :for_good)
  expect first_holders(rota) == "indigo indigo indigo"
  rota.restaff(three_gardeners(), all_to(:ochre))
  expect rota == sample()
}

test "with everyone away nobody has a tree, and the first one back has them all" {
  var rota = sample()
  rota.restaff(three_gardeners(away: [:madder, :indigo, :ochre]), all_to(:ochre))
  expect first_holders(rota) == "- - -"
  rota.restaff(three_gardeners(away: [:madder, :indigo]), all_to(:madder))
  expect first_holders(rota) == "ochre ochre ochre"
}

test "a stranger is given nothing" {
  var rota = sample()
  rota.reshuffle(all_to(:rose), :for_good)
  rota.pin(2, :rose)
  expect rota == sample()
}

test "a saved rota reads back, unless it breaks the rules" {
  saved = json.encode(sample())
  expect json.try_decode<Rota>(saved) == sample()
  expect json.try_decode<Rota>(saved.replace(`"owner":"madder"`, `"owner":"rose"`)) is none
}

test "a save is refused if it would leave a tree unwatered, or lent for no reason" {
  var rota = sample()
  rota.restaff(three_gardeners(away: [:madder]), all_to(:ochre))
  saved = json.encode(rota)
  expect json.try_decode<Rota>(saved) == rota

  (sound, damaged) = each(
    (`"borrower":"ochre"`, `"borrower":null`),
    (`"borrower":"ochre"`, `"borrower":"madder"`),
    (`"borrower":"ochre"`, `"borrower":"rose"`),
    (`"owner":"indigo"`, `"owner":null`),
    (`"is_away":true`, `"is_away":false`),
    (`"hours":5`, `"hours":0`),
  )
  expect json.try_decode<Rota>(saved.replace(sound, damaged)) is none
}
