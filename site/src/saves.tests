// Opening a class that was saved earlier.
import test_tabs
import ./helpers { open_small_class }

with test_tabs

test "a damaged save is reported" {
  tab = open_small_class()
  tab.store(:local, "reunion", "nonsense")
  tab.reload()
  expect tab.is_visible("The class that was saved here couldn't be read.")
}
