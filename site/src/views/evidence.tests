import test_tabs { css }
import ./steps { open_question, open_sample, open_small_quiz }

with test_tabs

test "a question that got harder is charted by class, with the drop marked" {
  tab = open_sample()
  tab.click(css("strong", text: "Q16 · Emergencies"))
  expect tab.texts(css(".sign strong")) == ["Right answers fell from 91% to 29% since November."]
  expect tab.attribute("By class", "aria-pressed") == "true"
  expect tab.texts(css(".dropped small")) == ["November", "December"]
}

test "the charts put each trainee under their own answer, strength and class" {
  tab = open_small_quiz()
  open_question(tab, "Q1")

  // On the other questions, Eve has 4, Fay has 2 and the rest have 3.
  expect tab.texts(css(".choice-chart thead th")) == ["Answer", "Strongest (5)", "Weakest (1)"]
  expect tab.texts(css(".choice-chart tbody th")) == ["A Key", "B", "– Left blank"]
  expect tab.texts(css(".count")).join(" ") == "3 1 1 0 1 0"
  expect tab.count(css(".keyed .dot")) == 4
  expect tab.name_of(css(".blank .dot")) == "Eve"
  tab.click("By class")
  expect tab.texts(css(".count")).join(" ") == "2 2 1 0 0 1"
  open_question(tab, "Q5")
  expect tab.texts(css(".class-chart .bar")) == ["100%", "33%"]
  expect (tab.attribute(css(".class-chart li:last-child .bar"), "style") else "").contains(
    "height: 33%"
  )
}
