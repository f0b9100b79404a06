import test_tabs { css, open_tab }
import ./player { lengths, link }

with test_tabs

test "each chapter has an address, with its own stars and goals" {
  tab = open_tab("/")
  link(tab, "Ember", "Vesper")
  tab.click("Chapter 6: Do Not Disturb")
  expect tab.address() == "/?chapter=6" and tab.texts(css("h1")) == ["Do Not Disturb"]
  expect tab.count(css(".star")) == 5 and lengths(tab).is_empty()
  expect tab.texts(css(".wish"))
    == ["Marrow is heard by Nacre", "Lantern is heard by Quill", "Nacre is never heard by Sable"]
  tab.back()
  expect tab.texts(css(".wish")) == ["Ember gets an answer from Vesper", "Ember is heard by Quill"]
}

test "a chapter that doesn't exist opens the first" {
  tab = open_tab(each("/?chapter=0", "/?chapter=11", "/?chapter=two"))
  expect tab.is_visible("Chapter 1 of 10")
}

test "an unknown address has a way back" {
  tab = open_tab("/nowhere")
  tab.click("Back to the stars")
  expect tab.is_visible("Chapter 1 of 10")
}
