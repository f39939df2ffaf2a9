import test_tabs { BrowserTab, css, wait }
import ../playing { flatten, give, open_game, open_saved, save_in, save_key }

with test_tabs

const notice = "Your saved night couldn't be read, so here's the first night again. "
  + "Playing will replace that save."

test "a save that can't be replayed is kept, with a notice, until a move replaces it" {
  tab = open_saved("0-upper-luck")
  expect tab.is_visible(notice) and tab.is_visible("Shift 1 of 3 · Case 1")
  expect tab.texts(css(".load h2")) == ["The foreman's lunch", "Six borrowed accordions"]
  tab.reload()
  expect tab.is_visible(notice) and save_in(tab) == "0-upper-luck"

  tab.visit("/?night=0-upper-number-off")
  expect tab.is_visible("The Unbending Accountant") and not tab.is_visible(notice)
  tab.click("Take the lever yourself")
  expect tab.is_visible(notice)

  flatten(tab, "upper")
  expect save_in(tab) == "0-upper" and not tab.is_visible(notice)
}

test "there's no notice of a lost save on a first visit, or with a night that has only just begun" {
  expect not open_game().is_visible(notice)
  expect not open_saved("0").is_visible(notice)
}

// `stored` is the raw data, with its wrapping, since that can be damaged too.
table Save      | stored: Str                | is_sound: Bool {
  fresh         | `"1"`                      | true
  begun         | `"0-upper-number"`         | true
  unknown_idea  | `"0-upper-luck"`           | false
  refused_move  | `"3-upper-upper"`          | false
  past_the_end  | `"0-upper-number-off-off"` | false
  no_such_night | `"70000"`                  | false
  empty         | `""`                       | false
  escaped       | `"0-upper-luc\u006b"`      | false
  unwrapped     | `0-upper`                  | false
}

type Step =
  | reload
  | visit_friend
  | throw_lever
  | move
  | move_with_storage_full
  | saved_elsewhere(Save, is_heard: Bool)

type Steps = List<Step> where it.size <= 8

// Flattens a load, or else gives the first reason on offer.
fn make_move(tab: BrowserTab) {
  if tab.count(css(".loads")) == 1 { return flatten(tab, "upper") }
  if tab.is_visible("Accept the result") { return tab.click("Accept the result") }
  give(tab, [
    if tab.count(css(".lever.thrown")) == 1 { "Taking charge" } else { "Leaving things alone" },
  ])
}

fn is_damaged(stored: Text?) -> Bool {
  Save.all.any(save => not save.is_sound and stored == save.stored)
}

fn take_step(tab: BrowserTab, step: Step) {
  match step {
    :reload => tab.reload()
    :visit_friend => {
      tab.visit("/?night=0-upper-number-off")
      expect not tab.is_visible(notice)
      tab.click("Take the lever yourself")
    }
    :throw_lever => if tab.is_visible("Throw the lever") { tab.click("Throw the lever") }
    :move => make_move(tab)
    :move_with_storage_full => {
      tab.set_storage_full(true)
      make_move(tab)
      tab.set_storage_full(false)
    }
    :saved_elsewhere(save, is_heard) => {
      tab.store(:local, save_key, save.stored, is_heard: is_heard)
      wait(1s)
    }
  }
}

// The notice has to show just while a damaged save is stored, unless the tab hasn't heard of that.
// Only a move may replace such a save, and only once the player has been told of it.
fn watch_over(first: Save, steps: [Step]) -> BrowserTab {
  tab = open_game()
  tab.store(:local, save_key, first.stored)
  tab.reload()
  expect tab.is_visible(notice) == not first.is_sound

  var has_heard = true, told_of = List<Text?>()
  for step in steps {
    before = tab.stored(:local, save_key)
    if has_heard and tab.is_visible(notice) { told_of.push(before) }
    take_step(tab, step)

    after = tab.stored(:local, save_key)
    match step {
      :saved_elsewhere(_, is_heard) => if after != before { has_heard = is_heard }
      :move if told_of.has(before) => has_heard = true
      else => {
        if is_damaged(before) { expect after == before }
        if step is not :throw_lever { has_heard = true }
      }
    }

    if has_heard { expect tab.is_visible(notice) == is_damaged(after) }
    expect tab.stored_keys(:local) == [save_key]
  }

  tab
}

test "every kind of damaged save gets the notice, is replaced by a move, and leaves no copy" {
  tab = watch_over(each(Save.all.filter(save => not save.is_sound)), [:reload, :move])
  expect save_in(tab) == "0-upper"
}

test "a move that can't be saved doesn't replace the save, so the notice stays" {
  then: Step = each(:reload, :move, :saved_elsewhere(each(:begun, :past_the_end), is_heard: true))
  _ = watch_over(:unknown_idea, [:move_with_storage_full, :move_with_storage_full, then, :move])
}

test "a move doesn't replace a damaged save that the tab hadn't heard of" {
  _ = watch_over(:fresh, [:saved_elsewhere(each(Save.all), is_heard: false), :move, :move])
}

test "whatever happens, the notice shows just while there's a damaged save, which is left alone" (
  first: Save,
  steps: Steps,
) {
  set_time_limit(5m)
  _ = watch_over(first, steps)
}
