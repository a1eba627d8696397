// The comparison with pasting each fix as an answer of its own.
import test_tabs { css, open_tab }
import ./customers { Customer }
import ./letter { larger_uploads, more_memory, more_workers }

with test_tabs

test "the reply is compared with pasting its fixes one by one" {
  tab = open_tab("/")
  expect tab.is_visible("1 fix left out")
  expect tab.texts(css(".savings b")) == ["28 steps", "15 steps"]
  expect tab.texts(css(".savings li"))
    == ["Sign-ins 3 → 1", "Navigation 12 → 5", "Shareable 9 → 5", "Other steps 4 → 4"]
  tiles = [".sign-in", ".travel", ".shareable", ".own", "i"]
  expect tiles.map(tile => tab.count(css(".strip:nth-child(3) {tile}"))) == [3, 12, 9, 4, 28]
  expect tiles.map(tile => tab.count(css(".strip:nth-child(6) {tile}"))) == [1, 5, 5, 4, 28]
}

test "the tallies compare the reply with pasting each fix that's in it" {
  reply =
    Reply([more_workers, more_memory, larger_uploads], Customer { plan: :business, panel: :plesk })
  expect reply.tally() == Tally { own: 2, shareable: 1, sign_ins: 1, navigation: 4 }
  expect reply.tally_if_pasted() == Tally { own: 2, shareable: 2, sign_ins: 2, navigation: 8 }
}
