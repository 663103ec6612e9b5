import test_tabs { open_tab }

with test_tabs

test "nothing that's clicked or typed at random breaks the page" {
  set_time_limit(120s)  // It takes sixty steps, and some are reloads.
  open_tab("/").run_random_steps(60)
}
