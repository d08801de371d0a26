// The page as a whole. page_tests/ has a file for each part of it.
import test_tabs
import ./page_tests/tab { open_show }

with test_tabs

test "nothing that's pressed at random breaks the page" {
  set_time_limit(3m)
  tab = open_show()
  tab.run_random_steps(40)
}
