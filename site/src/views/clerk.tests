import test_tabs { css }
import ../playing { press_on_page, resume, take_the_chair }
import ../rules/game { Game, Seed }
import ../rules/house { House }
import ../rules/members { Member }
import ../rules/samples { after, farmer, last_vote, press }
import ../rules/strategy { career }

with test_tabs

test "a new Speaker is given a hint for each vote, and can read the rules" {
  tab = take_the_chair()
  expect tab.has_text(css(".counsel"), "Gold coins")
  tab.click("Call the vote")
  tab.click("Next bill")
  expect tab.has_text(css(".counsel"), "Short of votes?")
  tab.click("Rules")
  expect tab.is_visible("Majorities")
  tab.press("escape")
  expect not tab.is_visible("Majorities")
}

test "when the clerk says that the great work can pass, it does" {
  games =
    [1, 2, 3, 4, 5, 6, 7, 8].map(seed => career(Seed(seed), :viaduct, it => it.is_work_on_floor))
  var game =
    copy games.first_where(it => is_work_within_reach(it)) else panic("none is within reach")
  game.move_work(false)
  tab = resume(game)
  deadline = if game.session == 8 { " This is the last session." } else { "" }
  expect tab.is_visible(
    "You have the crowns and the favors to pass the Grand Viaduct now.{deadline}"
  )
  tab.click("Bring it to the floor")
  tab.click("Call the vote")
  expect tab.is_visible("Resign at last")
}

test "the clerk warns of the last session when the work is out of reach" {
  tab = resume(last_vote(House(List.filled(40, farmer())), 0))
  expect tab.texts(css(".omen"))
    == ["This is the last session. Pass the Grand Viaduct, or be Speaker for life."]
}

test "once the last vote has been held, the clerk says that the work won't be built" {
  tab = resume(after(49))
  expect tab.texts(css(".omen"))
    == ["This is the last session. Pass the Great Lighthouse, or be Speaker for life."]
  press_on_page(tab, 1)
  expect tab.texts(css(".omen"))
    == ["The last vote has been held, and the Great Lighthouse won’t be built."]
}

// A career's last vote, on a bill or on the great work, with or without the favors to pass the
// work.
fn some_last_vote() -> Game {
  favors = each(0, 1)
  scholar = Member { ..farmer(), loves: :books, likes: :mills, dislikes: :farms, favors }
  var game = last_vote(House(List.filled(40, scholar)), 90)
  if each(false, true) { game.bring_up_work() }
  game
}

test "the clerk speaks of passing the work only while a vote is to come, and gives it up only after" {
  set_time_limit(120s)

  // The other two start at the last vote of session 7, and at the second of session 8.
  var game = if each(false, true) { some_last_vote() } else { after(each(43, 47)) }
  tab = resume(game)
  for _ in 0..3 {
    var next = copy game
    next.proceed()
    said = tab.texts(css(".omen, .counsel")).join(" ").lower_ascii()
    expect next.stage is :debate or not said.contains("pass")
    expect said.contains("won’t be built") == (game.stage is :result(_) and next.stage is :stuck)
    press_on_page(tab, 1)
    press(edit game, 1)
    if game.stage is (:retired | :stuck) { break }
  }
}
