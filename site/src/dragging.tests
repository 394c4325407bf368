// A name that's dragged is pinned only to the writer on whose card it's let go.
import test_tabs { BrowserTab, css, open_tab, wait }

with test_tabs

fn card(writer: Str) -> Text { ".writer[aria-label=\"{writer}'s names\"]" }

fn row(name: Str) -> Text { css(".writer .entry", showing: name) }

fn pinned_to(tab: BrowserTab, writer: Str) -> List<Text> {
  tab.texts(css("{card(writer)} .line:has(.pin) .name"))
}

// Drags a name by its reason, and holds it over the middle of the target.
fn hold_over(tab: BrowserTab, name: Str, target: Str) {
  tab.point_at(row(name), 150.0, 30.0)
  tab.pointer_down()
  box = tab.bounding_box(target)
  tab.point_at(target, box.width / 2.0, box.height / 2.0)
  wait(50ms)
}

fn let_go(tab: BrowserTab) {
  tab.pointer_up()
  wait(500ms)
}

test "a name that's let go on a pile or on Undo goes back, and on a card's heading it's pinned" {
  set_time_limit(120s)
  tab = open_tab("/")
  tab.resize(1280, 900)
  tab.scroll_by(css("figure"), 0.0, 300.0)
  for target in [css(".pile:last-child .envelopes"), "Carys Edwards's page", "Undo"] {
    hold_over(tab, "Colin Bagshaw", target)
    let_go(tab)
    expect tab.texts(css("{card("Tunde Adeyemi")} .name")).has("Colin Bagshaw")
    expect tab.count(css(".pin")) == 0 and tab.is_disabled("Undo")
  }

  hold_over(tab, "Colin Bagshaw", css("{card("Harriet Bell")} h3"))
  let_go(tab)
  expect pinned_to(tab, "Harriet Bell") == ["Colin Bagshaw"] and tab.count(css(".pin")) == 1
}
