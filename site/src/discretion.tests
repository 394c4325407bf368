// What the page says of someone who's unplaced, while volunteers may be watching.
import test_tabs { BrowserTab, css }
import ./classes { six_friends }
import ./helpers { decide, open_class, successor_field }

with test_tabs

const no_spare = "No writer who could take them has a letter to spare."

fn previewed_reasons(tab: BrowserTab) -> List<Text> {
  tab.texts(css("dialog .entry:has(.danger) .reason"))
}

test "only Eve's own dialog says that she's unplaced because of a forbidden pair" {
  set_time_limit(120s)
  tab = open_class(six_friends)
  decide(tab, "Eve", "Forbid Bob")
  tab.click("Withdraw Ann")
  expect previewed_reasons(tab) == [no_spare]
  tab.type(successor_field, "Bob")
  expect previewed_reasons(tab) == [no_spare]
  tab.click("Withdraw")
  expect tab.texts(css(".unplaced .reason, .withdrawn .entry:has(.danger) .reason"))
    == [no_spare, no_spare]
  tab.click("Class")
  expect tab.texts(css("tbody .reason"))[4] == no_spare
  tab.click(css("button.name", text: "Eve"))
  expect tab.texts(css("dialog p .reason"))
    == ["The only writers with a letter to spare are forbidden to write to them."]
}

fn mentions_forbidding(tab: BrowserTab) -> Bool {
  tab.texts(css(".reason, .shortfall, .toast")).any(text => text.lower_ascii().contains("forbid"))
}

test "whoever is kept apart from Eve, no section or dialog but hers says so" {
  set_time_limit(120s)
  is_barred_by_all = each(false, true)
  tab = open_class(six_friends)
  decide(tab, "Eve", "Forbid Bob")
  if is_barred_by_all { decide(tab, "Eve", "Forbid Cat") }
  for button in ["Withdraw Ann", "Withdraw", "Pages", "Class", "Desk", "Share out afresh…"] {
    tab.click(button)
    expect not mentions_forbidding(tab)
  }

  tab.click("Leave it as it is")
  expect tab.texts(css(".unplaced .reason")) == [no_spare]
  for name in ["Ann", "Bob", "Cat", "Dan", "Eve", "Fay"] {
    tab.click(css("button.name", text: name))
    expect mentions_forbidding(tab) == (name == "Eve")
    tab.click("Done")
  }
}
