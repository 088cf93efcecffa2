// What a leaf says of its week, of the week before, and of when its loans are due home.
import test_tabs { BrowserTab, css, open_tab }
import ../crew { Badge }
import ../example
import ../pages { catch_up, move_on, open_season, tree_label }
import ../samples { away, booked, every_tap_shut_in, shut_off, with_steps }

with test_tabs

fn turnover(tab: BrowserTab, leaf: Badge) -> Text {
  tab.texts(css("#leaf-{leaf.name} .turnover"))[0]
}

test "a leaf gives its week, what's been taken on and when that's due home, in print too" {
  tab = open_season(booked([away(:madder, 2, 3)]))
  tab.click("Open the week of 21 June")
  tab.set_printing(each(false, true))
  expect tab.texts(css(".leaf .week")) == List.filled(5, "The week of 21 June 2027, a week to come")
  expect turnover(tab, :indigo)
    == "Since the week before, Idris has taken on Quince 4, Cherry 6 and Cedar 44, due home on 5 July."
  expect tab.texts(css("#leaf-indigo li"))[0]
    == "Quince 4 for Mabel 5 cans × 135 paces 675 due home on 5 July"
  expect tab.texts(css("#leaf-madder li"))[3] == "Quince 4 lent to Idris, due home on 5 July"
}

test "the next says that nothing has changed, the last what's given up, and the first neither" {
  tab = open_season(booked([away(:madder, 2, 3)]))
  expect tab.texts(css("#leaf-indigo .week, .turnover")) == ["The week of 7 June 2027"]
  tab.click("Open the week of 28 June")
  expect turnover(tab, :indigo) == "Nothing has changed in Idris’s list since the week before."
  expect tab.texts(css("#leaf-indigo .due")) == List.filled(3, "due home on 5 July")
  tab.click("Open the week of 5 July")
  expect turnover(tab, :indigo)
    == "Since the week before, Idris has given up Quince 4, Cherry 6 and Cedar 44."
}

test "a leaf may say both, and still does after a reload" {
  tab = open_season(booked([away(:madder, 1, 1), away(:ochre, 2, 2)]))
  move_on(tab, times: 2)
  tab.reload()
  catch_up(tab)
  expect turnover(tab, :indigo)
    == "Since the week before, Idris has given up Quince 4, Cherry 6 and Cedar 44, "
      + "and taken on Hazel 36, Birch 37, Cherry 39 and Hazel 40, due home on 28 June."
}

test "a swap is due home when the tap is on, or later if its owner will be away then" {
  tab = open_season(
    booked([shut_off(:fountain, 1, 2, with_swaps: true)] + each([], [away(:plum, 2, 3)]))
  )
  monday = if tab.count(css(".booking")) == 1 { "28 June" } else { "5 July" }
  tab.click("Open the week of 14 June")
  expect [20, 23, 25].map(number => tree_label(tab, number)) == [
    "Larch 20, in Noor’s round, lent to Tobias, due home on {monday}",
    "Larch 23, in Noor’s round, lent to Mabel, due home on {monday}",
    "Willow 25, in Noor’s round, lent to Wren, due home on {monday}",
  ]
  expect turnover(tab, :ochre)
    == "Since the week before, Wren has taken on Willow 25, due home on {monday}."
}

test "a loan that she started by hand has no date, until she gives it a last week" {
  tab = open_season(booked([away(:ochre, 8, 8)]))
  tab.click("Wren is away")
  catch_up(tab)
  expect not tab.screen().contains("due home")
  tab.click("Give a last week to Wren")
  tab.type("Last week", "2027-06-21")
  tab.click("Book it")
  expect tab.is_disabled("Print the map and leaves")
  catch_up(tab)
  expect tab.texts(css(".due")) == List.filled(10, "due home on 28 June")
  expect tab.is_enabled("Print the map and leaves")
}

test "a booking to the twentieth week gives the Monday after it" {
  tab = open_season(booked([away(:plum, 0, 19)]))
  expect tab.texts(css(".due")) == List.filled(7, "due home on 25 October")
}

test "what she changes during a week counts from the end of the one before" {
  tab = open_tab("/")
  tab.click("Mabel is away")
  move_on(tab)
  expect turnover(tab, :indigo) == "Nothing has changed in Idris’s list since the week before."
  tab.click("Mabel is away")
  expect turnover(tab, :indigo)
    == "Since the week before, Idris has given up Quince 4, Cherry 6 and Cedar 44."
  tab.click("Set another Monday")
  tab.type("This week’s Monday", "2027-05-03")
  tab.click("Set the Monday")
  expect tab.count(css(".turnover")) == 0
}

test "a newcomer isn't said to have given up the trees of whoever had their color" {
  season =
    with_steps(example.season, [:move_on, :by_hand(:dismiss(:plum)), :by_hand(:hire("Ada", 3))])
  expect turnover(open_season(season), :plum)
    == "Nothing has changed in Ada’s list since the week before."
}

test "after a week with no water, each gardener is told to take their trees on again" {
  tab = open_season(booked(every_tap_shut_in(1)))
  tab.click("Open the week of 21 June")
  expect turnover(tab, :plum).starts_with("Since the week before, Noor has taken on Pine 19, ")
}
