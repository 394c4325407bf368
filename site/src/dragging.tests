// A name that's dragged is pinned only to the writer on whose card it's let go.
import test_tabs { BrowserTab, css, open_tab, wait }
import ./classes { small_cards, two_staircases, two_staircases_cards }
import ./helpers { cards, decide, open_class, open_small_class, pinned, row }

with test_tabs

fn card(writer: Str) -> Text { ".writer[aria-label=\"{writer}'s names\"]" }

fn pinned_to(tab: BrowserTab, writer: Str) -> List<Text> {
  tab.texts(css("{card(writer)} .line:has(.pin) .name"))
}

// Drags a name by its reason, and holds it over the middle of the target.
fn hold_over(tab: BrowserTab, name: Str, target: Str) {
  tab.point_at(row(name), 150.0, 30.0)
  tab.pointer_down()

  // This goes by the whole page, since a step can't name a button that's disabled.
  (box, whole) = (tab.bounding_box(target), tab.bounding_box(css("html")))
  tab.point_at(css("html"), box.x + box.width / 2.0, box.y - whole.y + box.height / 2.0)
  wait(50ms)
}

fn let_go(tab: BrowserTab) {
  tab.pointer_up()
  wait(500ms)
}

test "dragging a name to another writer pins it there" {
  tab = open_small_class()
  tab.resize(1280, 1200)
  tab.drag(row("Dan"), row("Ivy"))
  expect cards(tab) == ["Ann: Bob Cat Gus", "Bob: Ann Eve Hal", "Cat: Dan Fay Ivy"]
  expect pinned(tab) == ["Dan"] and tab.count(css("dialog")) == 0
}

test "a drag to a forbidden writer, to oneself or within a card changes nothing" {
  tab = open_small_class()
  tab.resize(1280, 1200)
  decide(tab, "Dan", "Forbid Cat")
  tab.drag(css("button.name", text: "Dan"), row("Ivy"))
  expect tab.is_visible("Cat isn't to write to Dan.")
  wait(1s)
  tab.drag(row("Cat"), row("Ivy"))
  expect tab.is_visible("Nobody writes their own letter.")
  wait(1s)
  tab.drag(row("Bob"), row("Gus"))
  expect cards(tab) == small_cards and tab.count(css(".pin")) == 0
}

test "a name can be dragged to a card in a lower row, and Escape calls a drag off" {
  tab = open_small_class()
  tab.resize(700, 1800)
  tab.point_at(row("Dan"), 150.0, 10.0)
  tab.pointer_down()
  tab.point_at(row("Ivy"), 150.0, 10.0)
  wait(100ms)
  tab.press("escape")
  tab.pointer_up()
  wait(1s)
  expect cards(tab) == small_cards
  tab.drag(row("Dan"), row("Ivy"))
  expect cards(tab)[2] == "Cat: Dan Fay Ivy"
}

test "a posted letter can't be dragged to another writer" {
  set_time_limit(120s)
  tab = open_class(two_staircases)
  tab.click("Posted to Cat")
  tab.resize(1280, 1200)
  tab.drag(css("button.name", text: "Cat"), row("Eve"))
  expect tab.is_visible("Ann has already written to Cat.") and cards(tab) == two_staircases_cards
}

test "a name that's let go on a pile or on Undo goes back, and on a card's heading it's pinned" {
  set_time_limit(120s)
  tab = open_tab("/")
  tab.resize(1280, 900)
  tab.scroll_by(css("figure"), 0.0, 300.0)
  for target in [css(".pile:last-child .envelopes"), "Carys Edwards's page", "Undo"] {
    hold_over(tab, "Colin Bagshaw", target)
    let_go(tab)
    expect tab.texts(css("{card("Tunde Adeyemi")} .name")).has("Colin Bagshaw")
    expect tab.count(css(".pin")) == 0 and tab.is_disabled("Undo")
  }

  hold_over(tab, "Colin Bagshaw", css("{card("Harriet Bell")} h3"))
  let_go(tab)
  expect pinned_to(tab, "Harriet Bell") == ["Colin Bagshaw"] and tab.count(css(".pin")) == 1
}

// The small class's writers, in the order of their cards.
const writers: List<Text> = ["Ann", "Bob", "Cat"]

// Whose card is at this point of the window, going by where the cards are drawn.
fn writer_at(tab: BrowserTab, x: F64, y: F64) -> Text? {
  at = try tab.bounding_boxes(css(".writer")).find_where(box => {
    box.x <= x < box.x + box.width and box.y <= y < box.y + box.height
  })

  writers[at]
}

test "around any card's edge, a name is pinned to the writer whose card is under it, or nobody" {
  set_time_limit(300s)
  (width, is_finger) = each((700, false), (360, true))
  tab = open_small_class()
  tab.resize(width, 2400)
  for writer in writers {
    // Just outside and just inside the top left corner, and then the bottom right.
    for (corner, offset) in [(0.0, -4.0), (0.0, 4.0), (1.0, -4.0), (1.0, 4.0)] {
      if is_finger {
        tab.finger_down(row("Hal"), 150.0, 30.0)
        wait(600ms)
      } else {
        tab.point_at(row("Hal"), 150.0, 30.0)
        tab.pointer_down()
      }

      // The cards shift as the gap moves between them, so it takes two moves to settle.
      var (x, y) = (0.0, 0.0)
      for _ in 0..2 {
        box = tab.bounding_box(css(card(writer)))
        (x, y) = (box.x + corner * box.width + offset, box.y + corner * box.height + offset)
        if is_finger { tab.finger_move(css("html"), x, y) } else { tab.point_at(css("html"), x, y) }
        wait(50ms)
      }

      under = writer_at(tab, x, y)
      if is_finger { tab.finger_up() } else { tab.pointer_up() }
      wait(500ms)
      if under is some(chosen) and chosen != "Bob" {
        expect pinned_to(tab, chosen) == ["Hal"]
        tab.click("Undo")
      }

      expect cards(tab) == small_cards and tab.count(css(".pin")) == 0 and tab.is_disabled("Undo")
    }
  }
}

test "a card that has scrolled behind the toolbar doesn't get a name that's let go there" {
  set_time_limit(120s)
  tab = open_tab("/")
  tab.resize(1280, 900)
  tab.scroll_by(css("figure"), 0.0, 860.0)
  hold_over(tab, "Colin Bagshaw", "Undo")
  expect tab.bounding_box("Undo").overlaps(tab.bounding_box(css(card("Carys Edwards"))))
  let_go(tab)
  expect tab.count(css(".pin")) == 0 and tab.is_disabled("Undo")
}

test "a second finger that touches a card doesn't drop the name there" {
  set_time_limit(120s)
  tab = open_small_class()
  tab.resize(1280, 1200)
  tab.finger_down(row("Dan"), 150.0, 30.0)
  wait(600ms)
  tab.finger_move(row("Ivy"), 150.0, 10.0)
  tab.finger_down(css("{card("Bob")} h3"), 5.0, 5.0, finger: 2)
  tab.finger_up(finger: 2)
  expect tab.is_disabled("Undo")
  tab.finger_up()
  wait(500ms)
  expect pinned_to(tab, "Cat") == ["Dan"] and tab.count(css(".pin")) == 1
}

test "a name can be moved without dragging, by the keys or by tapping its handle and then a place" {
  set_time_limit(120s)
  tab = open_small_class()
  tab.resize(1280, 1200)
  handle = css("{card("Ann")} li:nth-child(3) > button")
  if each(true, false) {
    tab.press_in(handle, "space")
    for key in ["right", "right", "space"] { tab.press(key) }
  } else {
    tab.tap(handle)
    tab.tap(row("Ivy"))
  }

  expect pinned_to(tab, "Cat") == ["Dan"]
  tab.click("Undo")
  expect cards(tab) == small_cards and tab.is_disabled("Undo")
}
