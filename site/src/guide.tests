import json
import test_tabs { BrowserTab, css, open_tab }
import ./fixtures { cone, necked, pole_stem, thousand_trees }
import ./job { Job }
import ./mill { Grade }
import ./page_helpers {
  open_job, show_grade, small_job, totals, type_price, with_handling, with_trees,
}
import ./sample { sample_job }
import ./units { Handling }

with test_tabs

fn open_guide(job: Job) -> BrowserTab {
  tab = open_job(job: job)
  tab.click("Crew guide")
  tab
}

// Each line's log and small end, for one grade or for all.
fn lines(tab: BrowserTab, grade: Str = "") -> List<Text> {
  tab.texts(css(".crew-card td:is(:nth-child(2), :nth-child(4))"))
    .chunks(2)
    .map(cells => cells.join(": "))
    .filter(line => line.starts_with(grade))
}

const weak = "This card loses much of the value at these prices."
const untried = "This card hasn't been tried on any logs."

// What the page warns of. The printout has to say the same, and nothing may stop it being printed.
fn cautions(tab: BrowserTab) -> List<Text> {
  beside = tab.texts(css("aside .caution"))
  expect tab.is_enabled("Print") and printed(tab, ".caution") == beside
  beside
}

fn printed(tab: BrowserTab, selector: Str) -> List<Text> {
  tab.set_printing(true)
  texts = tab.texts(css(".sheet {selector}"))
  tab.set_printing(false)
  texts
}

test "the card gives each log's length with its trim, its small end and its defects" {
  var job = small_job()
  job.mill.trim = 10
  job.mill.grades[1] = Grade { ..job.mill.grades[1], classes: [80, 500], prices: [[30_00], [0]] }
  job.stems = [pole_stem(621)]
  tab = open_guide(job)
  expect tab.texts(css(".crew-card td")) == [
    "1", "Sawlog 3.0 m", "3.10 m", "20 cm and up", "No rot or crook",
    "2", "Pulp 2.0 m", "2.10 m", "8 to under 50 cm", "No rot",
  ]
  expect tab.texts(css(".left-off")) == ["Not on the card: Sawlog 4.0 m."]
  expect tab.has_text(css(".steps"), "includes 10 cm of trim")
}

test "the guide says what the card loses against the best cuts" {
  // By the card this stem gives two 3 m logs for $60, where one of 3 m and one of 4 m earn $66.
  var job = small_job()
  job.stems.push(pole_stem(701))
  tab = open_guide(job)
  expect tab.texts(css(".score strong")) == ["96.2%"]
  expect tab.has_text(css(".score"), "earns $156.00 of the best $162.00.")
  expect tab.texts(css(".example small"))
    == ["The card does as well", "The card does as well", "$6.00 better than the card"]
  expect tab.texts(css(".example:last-child .marks li"))
    == ["0.00–3.00 Sawlog 3.0 m", "3.01–7.01 Sawlog 4.0 m"]
}

test "only the sheet is printed, with or without the stems" {
  tab = open_guide(small_job())
  expect tab.count(css(".example")) == 2
  tab.click("Include the sample stems")
  expect ["Print", "Undo", "Average per m³"].all(text => tab.is_visible(text))
  tab.set_printing(true)
  expect tab.count(css(".example")) == 0 and tab.is_visible("Sawlog 3.0 m")
  expect not ["Print", "Undo", "Average per m³"].any(text => tab.is_visible(text))
}

test "a long card is printed whole" {
  var job = small_job()

  // Each class has one length, and the thicker grade comes first, so no line hides another.
  grade = Grade {
    ..job.mill.grades[0],
    lengths: List.filled_by(4, i => 300 + i),
    classes: List.filled_by(24, i => 100 + i * 10),
    prices: List.filled_by(24, row => List.filled_by(4, column => if row % 4 == column {
      50_00
    } else {
      0
    })),
  }

  job.mill.grades = [Grade { ..grade, classes: List.filled_by(24, i => 400 + i * 10) }, grade]
  tab = open_guide(job)
  tab.set_printing(true)
  expect tab.count(css(".crew-card strong")) == 48
}

test "with no prices, the guide says that there's nothing to cut" {
  var job = small_job()
  job.mill.grades = [Grade { ..job.mill.grades[1], prices: [[0]] }]
  tab = open_guide(job)
  expect tab.has_text(css(".sheet"), "There are no prices yet") and tab.count(css(".score")) == 0
  expect cautions(tab) == []
}

test "the sheet has the card's share, with or without the stems, and no dollars with it" {
  set_time_limit(120s)
  tab = open_guide(sample_job())
  for _ in 0..2 {
    expect printed(tab, ".share")
      == ["On the sample stems, following this card keeps 98.7% of the best value."]
    expect cautions(tab) == []
    tab.click("Include the sample stems")
  }

  tab.click("Include the sample stems")
  expect not tab.has_text(css(".sheet"), "$")
}

test "one dear price takes the card under 90%, and another doesn't quite" {
  set_time_limit(120s)
  tab = open_tab("/")
  type_price(tab, 2, 2, "1000")
  tab.click("Crew guide")
  expect printed(tab, ".share strong") == ["89.7%"] and cautions(tab) == [weak]

  tab.click("Undo")
  tab.click("Prices")
  show_grade(tab, "Pallet")
  type_price(tab, 2, 1, "1000")
  tab.click("Crew guide")
  expect printed(tab, ".share strong") == ["90.6%"] and cautions(tab) == []
}

test "with no stems, or none that gives a log, the card says that it hasn't been tried" {
  var job = sample_job()
  job.stems = [cone(100, 300, 200)][..each(0, 1)]
  tab = open_guide(job)
  expect tab.count(css(".crew-card strong")) > 0 and cautions(tab) == [untried]
  expect not tab.has_text(css(".guide"), "%")
}

test "logs that come to nothing give no share, and no warning either" {
  var job = small_job()
  job.mill.grades = [Grade { ..job.mill.grades[1], prices: [[1]] }]
  tab = open_guide(job)
  expect tab.count(css(".marks li")) == 4 and cautions(tab) == []
  expect not tab.has_text(css(".guide"), "%")
}

test "at any price, the sheet has the share that's beside it, and warns just when it's under 90%" {
  set_time_limit(120s)

  // The best cuts are 3, 3 and 4 m. A card gets three of 3 m for $90, or else two of 4 m.
  var job = small_job()
  job.mill.grades.truncate(1)
  job.stems = [pole_stem(1002)]
  tab = open_guide(job)

  // At $100.00 the card keeps exactly 90%, and at $100.03 it's a cent short.
  for price in [75_00, 90_00, 99_97, 100_00, 100_03, 110_00, 120_00, 122_70, 122_75, 150_00] {
    job.mill.grades[0].prices[0][1] = price
    tab.store(:local, "job", json.encode(job))
    four_meters = (price * 4 + 5) / 10
    (kept, best) = (max(90_00, 2 * four_meters), 60_00 + four_meters)
    expect tab.has_text(css(".score"), "{words.money(kept)} of the best {words.money(best)}.")
    expect printed(tab, ".share strong") == tab.texts(css(".score strong"))
    expected: List<Text> = if kept * 10 < best * 9 { [weak] } else { [] }
    expect cautions(tab) == expected
  }
}

test "the card is written and scored for the trees, and its examples show each stem once" {
  set_time_limit(120s)
  expect lines(open_guide(sample_job()), grade: "Pulp") == [
    "Pulp 4.0 m: 7 to under 50 cm",
    "Pulp 5.0 m: 7 to under 50 cm",
    "Pulp 3.0 m: 7 to under 50 cm",
  ]

  tab = open_guide(with_trees(sample_job(), thousand_trees))
  expect tab.texts(css(".score strong, .share strong")) == ["98.1%", "98.1%"]
  expect tab.has_text(css(".score"), "earns $64,764.10 of the best $65,994.90.")
  expect lines(tab, grade: "Pulp") == [
    "Pulp 4.0 m: 7 to under 50 cm",
    "Pulp 3.0 m: 7 to under 50 cm",
    "Pulp 5.0 m: 7 to under 50 cm",
  ]
  expect tab.count(css(".example")) == 10 and tab.count(css(".marks li")) == 47
  expect tab.texts(css(".example h4 > span"))[3] == "Stem 4 210 trees"
}

test "the card's share is the same with 9,999 trees to every stem" {
  tab = open_guide(with_trees(sample_job(), [9999; 10]))
  expect tab.texts(css(".score strong")) == ["98.7%"]
}

test "a stem that's left out has no part in the guide, even in the pictures' scale" {
  tab = open_guide(with_trees(sample_job(), [1, 1, 0, 1, 0]))
  expect tab.texts(css(".score strong")) == ["99.6%"] and tab.count(css(".example")) == 8
  expect not ["Stem 3", "Stem 5"].any(name => tab.has_text(css(".guide"), name))

  shorter = open_guide(with_trees(small_job(), [1, 0]))
  expect shorter.count(css(".example svg[viewBox='0 0 601 100']")) == 1
}

test "with every stem left out, the card hasn't been tried, and has no examples" {
  tab = open_guide(with_trees(Job { ..sample_job(), stems: [necked(390, 520, 510)] }, [0]))
  expect cautions(tab) == [untried] and tab.count(css(".examples")) == 0
}

test "the card's figures are after handling, and it leaves a log that doesn't cover that" {
  // At $8 the three sawlogs leave $22 each. Birch's pulp log would lose $2.
  tab = open_guide(with_handling(small_job(), 8_00))
  expect tab.texts(css(".score"))
    == ["100.0% On your trees, following it earns $66.00 of the best $66.00."]
  expect tab.texts(css(".example small")) == ["The card does as well", "The card does as well"]
  expect tab.has_text(css("aside"), "after handling") and cautions(tab) == []
  expect not open_guide(small_job()).has_text(css(".guide"), "handling")
}

test "a card that passes over the only log that would have paid earns nothing, and is weak" {
  // The log fetches $29.50, but with no taper it would fetch $21.20.
  tab = open_guide(with_handling(Job { ..small_job(), stems: [cone(300, 400, 300)] }, 25_00))
  expect tab.has_text(css(".score"), "earns $0.00 of the best $4.50.")
  expect printed(tab, ".share strong") == ["0.0%"] and cautions(tab) == [weak]
}

test "if only logs that are thicker than the stems would pay, the card hasn't been tried" {
  tab = open_guide(with_handling(small_job(), 99_99))
  expect not lines(tab).is_empty() and tab.count(css(".score")) == 0
  expect cautions(tab) == [untried] and not tab.has_text(css(".guide"), "%")
}

test "with no handling cost, the sample's card allows every size that the mill buys" {
  tab = open_guide(sample_job())
  expect lines(tab) == [
    "Sawlog 4.9 m: 16 cm and up",
    "Sawlog 4.3 m: 16 cm and up",
    "Sawlog 3.7 m: 16 cm and up",
    "Sawlog 3.1 m: 16 cm and up",
    "Pallet 3.1 m: 13 to under 40 cm",
    "Pallet 2.5 m: 13 to under 40 cm",
    "Pallet 3.7 m: 13 to under 40 cm",
    "Pulp 4.0 m: 7 to under 50 cm",
    "Pulp 5.0 m: 7 to under 50 cm",
    "Pulp 3.0 m: 7 to under 50 cm",
  ]
  expect tab.texts(css(".earned")) == ["$1,248.03"]
}

test "at $5, the sample's card leaves out the small logs that wouldn't cover it" {
  tab = open_guide(with_handling(sample_job(), 5_00))
  expect tab.has_text(css(".score"), "of the best $1,070.96.")
  expect lines(tab).has("Sawlog 3.1 m: 20 cm and up")
  expect lines(tab, grade: "Pulp").sorted() == [
    "Pulp 3.0 m: 25 to under 50 cm",
    "Pulp 4.0 m: 21 to under 50 cm",
    "Pulp 5.0 m: 19 to under 50 cm",
  ]
}

test "at $40, the sample's card has only sawlogs, and no warning" {
  tab = open_guide(with_handling(sample_job(), 40_00))
  expect tab.has_text(css(".score"), "of the best $408.32.") and cautions(tab) == []
  expect not lines(tab).is_empty() and lines(tab).all(line => line.starts_with("Sawlog"))
}

// With no taper, 13.9 cm fetches $2.66, 14 cm $7.70, 25 cm $4.90 and 26 cm $5.30.
fn one_length_job(handling: Handling) -> Job {
  var job = with_handling(sample_job(), handling)
  job.mill.grades = [
    Grade {
      ..job.mill.grades[2],
      lengths: [500],
      classes: [70, 140, 200, 500],
      prices: [[35_00], [100_00], [20_00], [0]],
    },
  ]

  job
}

test "a length has two lines if the sizes between them wouldn't cover their handling" {
  expect lines(open_guide(one_length_job(5_00)))
    == ["Pulp 5.0 m: 14 to under 20 cm", "Pulp 5.0 m: 26 to under 50 cm"]
}

test "if there are prices but no line is left, the sheet says why" {
  tab = open_guide(one_length_job(40_00))
  expect lines(tab) == [] and cautions(tab) == []
  expect printed(tab, ".crew-card")[0].contains("No size is sure to cover its handling")
  expect not tab.has_text(css(".sheet"), "no prices")
}

test "at $20, the sample's card starts with a line for one class, and names the lengths it leaves off" {
  tab = open_guide(with_handling(sample_job(), 20_00))
  expect tab.texts(css(".score"))
    == ["95.5% On your trees, following it earns $671.48 of the best $702.39."]
  expect lines(tab).size == 11
  expect lines(tab)[..4] == [
    "Sawlog 6.1 m: 28 to under 32 cm",
    "Sawlog 5.5 m: 24 cm and up",
    "Sawlog 4.9 m: 24 cm and up",
    "Sawlog 6.1 m: 23 cm and up",
  ]
  expect tab.texts(css(".left-off")) == ["Not on the card: Pallet 2.5 m, Pulp 3.0 m."]
}

test "with no trim, and a grade that forbids nothing, the sheet asks for neither" {
  var job = sample_job()
  job.mill.trim = 0
  job.mill.grades[0].forbids = []
  tab = open_guide(job)
  expect totals(tab)[0] == "$1,405.16" and tab.is_visible("In 49 logs")
  expect tab.texts(css(".earned")) == ["$1,394.15"]
  expect tab.texts(css(".crew-card td"))[..5]
    == ["1", "Sawlog 4.9 m", "4.90 m", "16 cm and up", "Any defect"]
  expect not tab.has_text(css(".steps"), "trim")
}
