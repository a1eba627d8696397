import test_tabs { BrowserTab, css, open_tab }

with test_tabs

const certificate = "Renew the SSL certificate"
const domain = "Point your domain to us"

fn new_reply(titles: [Str], plan: Str = "Business") -> BrowserTab {
  tab = open_tab("/")
  tab.click("New reply")
  tab.click(plan)
  for title in titles { tab.click("Add {title}") }
  tab
}

// The numbers of the steps that have these words.
fn numbers_of(tab: BrowserTab, words: Str) -> List<Int> {
  steps = tab.texts(css(".instruction"))
  List.filled_by(steps.size, at => at + 1).filter(number => steps[number - 1].contains(words))
}

test "the certificate is renewed after the domain points to us, whatever the ticket's order" {
  tab = new_reply([certificate, domain])
  steps = tab.texts(css(".instruction"))
  expect steps.size == 12 and tab.texts(css(".chosen b")) == [certificate, domain]
  tab.click("Copy reply")
  expect tab.copied()?.contains("\n- {certificate} (steps 8, 11–12)\n- {domain} (steps 3–4)\n")
    == true
  expect tab.texts(css(".chosen"))
    == ["{certificate} 3 steps Goes after “{domain}”.", "{domain} 2 steps"]
  expect not tab.screen().contains("Reorder")

  tab.click("Remove {certificate}")
  tab.click("Add {certificate}")
  expect tab.texts(css(".instruction")) == steps and not tab.screen().contains("Reorder")

  tab.click("Remove {domain}")
  expect tab.texts(css(".chosen")) == ["{certificate} 3 steps"]
  expect tab.count(css(".step")) == 8 and not tab.screen().contains("left out")
}

test "a restart that can wait doesn't hold back the fix that goes after it" {
  tab = new_reply(["Bring back missing pages", "Clear a 500 error"])
  expect tab.count(css(".step")) == 17
  expect [".htaccess", "rebuild your links", "beside the web server", "all is well"].map(
    words => numbers_of(tab, words)
  ) == [[8], [12], [16], [17]]
}

test "Redis is only started once Safe mode is off, and the backup still merges" {
  tab = new_reply(["Speed up WordPress with Redis", "Turn off a broken plugin"], plan: "Cloud VPS")
  expect tab.count(css(".step")) == 25
  expect [
    "Back up now",
    "Safe mode",
    "“Start” beside Redis",
    "“Activate”",
    "beside PHP",
    "all is well",
  ].map(words => numbers_of(tab, words)) == [[4], [6, 11], [14], [20], [24], [25]]
  expect tab.texts(css(".step:has(.badge.primary) .count")) == ["4.", "25."]
}

test "there's a note for each fix that one goes after, while both are in the reply" {
  tab = new_reply([certificate, domain, "Make the www address work"])
  expect tab.texts(css(".goes-after"))
    == ["Goes after “{domain}”.", "Goes after “Make the www address work”."]
  tab.click("Add Speed up WordPress with Redis")
  tab.click("Add Turn off a broken plugin")
  expect tab.count(css(".goes-after")) == 2
  tab.click("Cloud VPS")
  expect tab.count(css(".goes-after")) == 3
}
