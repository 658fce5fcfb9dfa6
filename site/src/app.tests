import test_tabs { open_tab }

with test_tabs

test "an unknown address leads back to the plan" {
  tab = open_tab("/nowhere")
  tab.click("Back to the plan")
  expect tab.address() == "/"
}
