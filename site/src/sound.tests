import test_tabs
import ./helpers/opening { open_salon }

test "the sound is on at first, and stays off once it's turned off" with test_tabs {
  tab = open_salon()
  expect tab.attribute("Sound", "aria-pressed") == "true"
  tab.click("Sound")
  tab.reload()
  expect tab.attribute("Sound", "aria-pressed") == "false"
}
