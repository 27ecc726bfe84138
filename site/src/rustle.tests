import test_tabs { role }
import ./helpers { counts, open_cushion, stroke }

test "a click never clips, and has died away by its end" {
  samples = click_samples()
  expect samples.all(sample => sample.abs() <= 1.0) and samples.any(sample => sample.abs() > 0.3)
  expect samples[420..].all(sample => sample.abs() < 0.005)
}

test "the sound can be turned off, and stays off after a reload" with test_tabs {
  set_time_limit(120s)
  tab = open_cushion()
  sound = role(:button, "Sound")
  expect tab.attribute(sound, "aria-pressed") == "true"
  tab.click(sound)
  tab.reload()
  expect tab.attribute(sound, "aria-pressed") == "false"
  stroke(tab, (30.0, 60.0), (30.0, 30.0))
  expect counts(tab)[2] > 0
}
