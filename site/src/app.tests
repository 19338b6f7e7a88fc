import test_tabs { open_tab }

with test_tabs

test "random use never breaks the page" {
  set_time_limit(2m)
  open_tab("/").run_random_steps(60)
}
