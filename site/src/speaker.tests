import json
import test_tabs { css, open_tab }
import ./playing {
  choices_for, count_of, fortune_of, pick_member, pledge_on_page, press_on_page, resume,
  resume_save, save_of, seat_named, take_the_chair,
}
import ./rules/samples { after, press, seat_of }
import ./rules/strategy { career }

with test_tabs

test "a half-made deal survives a reload, and a spent favor stays spent" {
  tab = take_the_chair()
  tab.click(css(".lead"))
  tab.reload()
  expect count_of(tab) == "21 aye, 16 no, 3 abstaining"
  tab.click("Call the vote")
  tab.reload()
  expect tab.is_visible("Next bill") and fortune_of(tab) == ["6", "4"]
}

test "a game that was saved before offers could be set aside still opens" {
  var game = Game(1, :lighthouse)
  game.move_work(each(false, true))
  game.make_offer(seat_of(game, "Rosalind Pardo"), Offer { favor: true })
  older = save_of(game).replace("\"set_aside\":{json.encode(game.set_aside)},", "")
  expect not older.contains("set_aside")

  tab = resume_save(older)
  expect tab.is_visible("At stake: 1 favor, 0 of 3 projects, 0 crowns")
  tab.click("Take up the Sober Regattas Bill")
  expect count_of(tab) == "20 aye, 17 no, 3 abstaining"
  expect tab.count(css(".called")) == Int(not game.is_work_on_floor)
}

test "a game that was saved before there were pledges opens as it was, and can take one" {
  set_time_limit(120s)
  presses = each(0, 11, 12)
  game = after(presses)
  var older = save_of(game)
  for field in [
    `,"has_grudge":false`,
    `,"tenure":0`,
    `,"tenure":1`,
    `,"cancelled":0`,
    `,"pledges":[]`,
  ] {
    older = older.replace(field, "")
  }

  expect not ["grudge", "tenure", "cancelled", "pledge"].any(word => older.contains(word))
  tab = resume_save(older)
  expect fortune_of(tab) == ["{game.treasury}", "{game.house.owed()}"]

  press_on_page(tab, 13 - presses)
  pledge_on_page(tab, "Abel Vane", "Dignity of Marrows Bill")
  press_on_page(tab, 1)
  tab.reload()
  expect tab.texts(css(".pledged")) == ["Pledged to Abel Vane"]
}

test "two tabs can't pledge the same bill" {
  set_time_limit(120s)
  one = take_the_chair()
  other = open_tab("/")
  pledge_on_page(one, "Ravi Jupp", "Footnote Protection Bill")
  pledge_on_page(other, "Maud Sallow", "Sea Serpent Sanctuary Bill")
  expect choices_for(other, "Maud Sallow") == ["Sea Serpent Sanctuary Bill"]
  expect choices_for(one, "Ravi Jupp") == ["Footnote Protection Bill"]
}

test "two tabs share the choice of a bill to hold over, and a sleeping one can't choose too late" {
  set_time_limit(120s)
  one = resume(after(5))
  other = open_tab("/")
  one.click(css(".choice"))
  expect other.texts(css(".held")) == ["Held over"]
  other.click(css(".choice"))
  expect one.texts(css(".held")) == []

  // The Beard Tax is left over in the newer game too.
  var newer = after(5)
  newer.hold_over(:beards)
  press(edit newer, 6)
  other.close()
  one.store(:local, "chair", save_of(newer), is_heard: false)
  one.click(css(".choice"))
  expect one.stored(:local, "chair") == save_of(newer)
}

test "a game that was saved before bills could be held over opens, and can hold one" {
  older = save_of(after(5))
  expect not older.contains("held")
  tab = resume_save(older)
  tab.click(css(".choice"))
  expect tab.texts(css(".held")) == ["Held over"] and fortune_of(tab) == ["11", "7"]
}

test "two tabs can't spend the same favor" {
  one = take_the_chair()
  other = open_tab("/")
  pick_member(other, "Maud Sallow")
  one.click(css(".lead"))
  other.click("Call the vote")
  one.click("Next bill")
  expect other.is_disabled(css(".call"))
  expect fortune_of(one) == ["6", "4"] and fortune_of(other) == ["6", "4"]
}

test "a tab that slept on the opening doesn't start a game over a career" {
  tab = open_tab("/")
  tab.store(:local, "chair", save_of(career(1, :viaduct, it => it.session == 3)), is_heard: false)
  tab.click("Take the chair, I suppose")
  expect tab.texts(css(".calendar .now")) == ["3"]
}

test "starting over is no longer on offer once another tab has begun a new parliament" {
  one = take_the_chair()
  one.click("Start over")
  expect one.is_visible("Climb out")

  other = open_tab("/")
  for target in ["Start over", "Climb out", "Take the chair, I suppose"] { other.click(target) }
  expect not one.is_visible("Climb out")
}

// Each button that makes a move, and a game in which it shows.
fn control_and_game() -> (List<Text>, Game) {
  (result, debate) = (after(1), after(2))
  var sounding = debate
  sounding.move_work(true)

  each(
    (["Let it fall"], debate),
    (["Take up the Beard Tax"], debate),
    ([css(".call")], debate),
    ([css(".attach")], debate),
    ([css(".lead:first-child")], debate),
    (
      [css(seat_named("Ravi Jupp")), css(".lever.pledge"), css(".pledge-menu button:first-child")],
      debate,
    ),
    (["Sound out the House"], debate),
    (["Back to the order paper"], sounding),
    (["Next bill"], result),
    ([css(".choice")], after(5)),
    (["Open session 3"], career(1, :lighthouse, it => it.stage is :election(_))),
    (["Get dragged back in"], career(1, :lighthouse, _ => false)),
    (["Start over", "Climb out"], debate),
  )
}

test "a tab that has missed a save catches up, and makes no move in a game that it hasn't shown" {
  set_time_limit(120s)
  (presses, shown) = control_and_game()
  tab = resume(shown)

  // The same press would be a move in the newer game too.
  var newer = career(1, :lighthouse, it => it.session == 2 and it.votes_left == 2)
  if shown.stage is not :debate { newer.call_vote() }
  newer.move_work(shown.is_work_on_floor)
  tab.store(:local, "chair", save_of(newer), is_heard: false)
  for target in presses { tab.click(target) }
  expect tab.stored(:local, "chair") == save_of(newer)
  expect tab.is_visible("Session 2 · Vote 2 of 3")
}

test "a reload doesn't rerun an election" {
  tab = take_the_chair()
  press_on_page(tab, 12)
  losers = tab.texts(css(".loser"))
  tab.reload()
  expect not losers.is_empty() and tab.texts(css(".loser")) == losers
}

test "a save that's damaged, or whose favors don't add up, isn't played" {
  tab = take_the_chair()
  text = tab.stored(:local, "chair") else panic("the game should be saved")
  tab.store(:local, "chair", each("rubbish", text.replace(`"favors":1`, `"favors":3`)))
  tab.reload()
  tab.click("Take the chair, I suppose")
  expect fortune_of(tab) == ["0", "3"]
}

test "the game goes on when it can't be saved" {
  tab = take_the_chair()
  tab.set_storage_full(true)
  press_on_page(tab, 3)
  expect tab.texts(css(".stamp")) == ["Fallen"] and fortune_of(tab) == ["6", "5"]
}

test "moves that couldn't be saved are kept once there's room" {
  tab = take_the_chair()
  tab.set_storage_full(true)
  press_on_page(tab, 2)
  tab.set_storage_full(false)
  press_on_page(tab, 1)
  tab.reload()
  expect tab.texts(css(".stamp")) == ["Fallen"] and fortune_of(tab) == ["6", "5"]
}

test "a game can be ended, and another begun, when nothing can be saved" {
  tab = take_the_chair()
  tab.set_storage_full(true)
  press_on_page(tab, 2)
  for target in ["Start over", "Climb out", "Take the chair, I suppose"] { tab.click(target) }
  expect fortune_of(tab) == ["0", "3"]
}

test "a saved career can be played on to retirement" {
  game = career(1, :lighthouse, it => it.is_work_on_floor)
  tab = resume(game)
  tab.click("Call the vote")
  tab.click("Resign at last")
  expect tab.is_visible("You may go home")
  expect tab.has_text(css(".story"), "passed in session {game.session}.")
  expect fortune_of(tab)[0] == "{game.treasury - 60 - game.forecast().cost()}"
  expect tab.count(css(".acts li")) == game.acts.size
}
