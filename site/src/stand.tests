import test_tabs { css }
import ./page_helpers { open_job, small_job }

with test_tabs

test "a stem opens from its name, with each log's figures and its whole length accounted for" {
  var job = small_job()
  job.mill.trim = 10
  tab = open_job(job: job)
  tab.click(css(".yard .name", text: "Birch"))
  expect tab.texts(css(".stems small")) == ["6.01 m × 35.7 cm", "6.4 m × 35.7 cm"]
  expect tab.texts(css(".stems [aria-current=true] strong")) == ["Birch"]
  expect tab.texts(css(".cuts td")) == [
    "Sawlog 3.0 m", "1.00–4.10 m", "35.7 cm", "0.300 m³", "$100.00", "$30.00",
    "Pulp 2.0 m", "4.11–6.21 m", "35.7 cm", "0.200 m³", "$30.00", "$6.00",
  ]
  expect tab.texts(css(".cuts h2")) == ["Best cuts: $36.00"]
  expect tab.texts(css(".balance"))
    == ["5.20 m of logs + 0.03 m of saw cuts + 1.17 m of waste = 6.40 m"]
}
