// Filling in blanks, the warnings about mistyped ones, and her bare domain.
import test_tabs { css, open_tab }
import ./customers { Blank, Customer, Plan }
import ./editor { begin_writing }
import ./fixes { Fix, SavedStep, on_php }
import ./helpers { copied_reply, rename_fix }
import ./letter { Letter }
import ./reply { Reply }
import ./steps { Step }

with test_tabs

test "every blank is filled, and other braces are left alone" {
  customer = Customer { plan: :business, panel: :plesk, domain: `{plan}.example` }
  expect customer.fill_in(
    `{plan}, {panel}, {memory}, {upload}, {mailbox}, {backups}, {domain}, {x}`
  ) == `Business, Plesk, 512M, 256M, 10 GB, 30 days, {plan}.example, {x}`
}

test "no blank is left anywhere in a letter" (in_title: List<Blank>, in_step: Blank, plan: Plan) {
  step = Step { text: "Type:\n{in_step.mark()}", screen: :files }
  title = in_title.map(blank => blank.mark()).join(" ")
  fix = Fix { id: "a", title, steps: [SavedStep { step }] }
  expect not Letter { reply: Reply([fix], Customer { plan }) }.text().has('{')
}

test "a title's blanks are filled, and the agent is warned of one that's mistyped" {
  tab = open_tab("/")
  tab.click("New reply")
  tab.type("Domain", "a.example")
  tab.click("New fix")
  tab.type("Title", `Secure {domain}`)
  tab.type("Step 1", `Send %{HTTP_HOST} and ${HOME} to {Domain}, not {domain}.`)
  tab.type("Step 1 begins on", "Any screen")
  warning = `{Domain} isn’t a blank, so it’s sent as written.`
  expect tab.texts(css("dialog .false-blanks")) == [warning]
  tab.click("Save fix")
  tab.click(`Add Secure {domain}`)
  expect tab.texts(css(".chosen .false-blanks")) == [warning]
  expect tab.texts(css(".contents li")) == ["Secure a.example (step 1)"]
  rows = copied_reply(tab).lines().map(row => "{row}")
  expect rows.has("- Secure a.example (step 1)")
  expect rows.has(`1. Send %{HTTP_HOST} and ${HOME} to {Domain}, not a.example.`)
}

test "a chosen fix only has a warning for what would be in this reply" {
  tab = begin_writing()
  tab.type("Title", `Mend {domian}`)
  tab.click("Available on Starter")
  tab.click("Add a step")
  tab.type("Step 2", `Open {Panel}.`)
  tab.click("Step 2 is for cPanel")
  both = `{domian} and {Panel} aren’t blanks, so they’re sent as written.`
  expect tab.texts(css(".false-blanks")) == [both]
  tab.click("Save fix")
  tab.click(`Add Mend {domian}`)
  expect tab.texts(css(".false-blanks")) == [`{domian} isn’t a blank, so it’s sent as written.`]
  tab.click("Plesk")
  expect tab.texts(css(".false-blanks")) == [both]
  tab.click("Starter")
  expect tab.count(css(".false-blanks")) == 0
}

// A piece of a title or a step, and what the agent should be told of it.
table Piece   | text: Str          | warning: Str? {
  blank       | `{domain}`         | none
  capital     | `{Domain}`         | `{Domain}`
  misspelled  | `{domian}`         | `{domian}`
  accented    | "\{döme\u{301}in}" | "\{döme\u{301}in}"
  doubled     | `{{name}}`         | `{name}`
  after_space | `% {cost}`         | `{cost}`
  server      | `%{HOST}`          | none
  shell       | `${HOME}`          | none
  not_letters | `{a_b}{a b}{a1}{}` | none
  unclosed    | `{open`            | none
}

fn written(pieces: [Piece]) -> Text { pieces.map(piece => piece.text).join("") }

fn warnings(pieces: [Piece]) -> List<Text> {
  marks = Set.of(pieces.filter_map(piece => piece.warning.map(mark => "{mark}")))
  var once_each = List<Text>()
  for mark in marks { once_each.push(mark) }
  once_each
}

test "the agent is told of just the false blanks, and for a reply, just those in it" (
  title: List<Piece>,
  sent: List<Piece>,
  unsent: List<Piece>,
) {
  steps: List<SavedStep> = [
    SavedStep { step: on_php(written(sent)) },
    SavedStep { step: on_php(written(unsent)), panels: [:plesk] },
  ]

  fix = Fix { id: "a", title: written(title), plans: [:vps], steps }
  expect fix.false_blanks() == warnings(title + sent + unsent)
  expect fix.false_blanks_for(Customer { plan: :vps, domain: `{hers}` }) == warnings(title + sent)
  expect fix.false_blanks_for(Customer { plan: :starter }).is_empty()
}

test "a pasted address is sent as its bare domain, and stays in the field" {
  address = "https://www.maya.example/shop"
  step = "Add a CNAME record named “www” that points to maya.example."
  tab = open_tab("/")
  tab.click("New reply")
  tab.click("Add Make the www address work")
  tab.paste("Domain", address)
  expect tab.texts(css(".instruction"))[3] == step and tab.value("Domain") == address
  tab.reload()
  expect tab.texts(css(".instruction"))[3] == step and tab.value("Domain") == address

  rename_fix(tab, "Make the www address work", to: `Mend {domain}`)
  copied = copied_reply(tab)
  expect copied.contains("\n- Mend maya.example (steps 4–5)\n") and copied.contains("\n4. {step}\n")
}

fn sent(domain: Str) -> Text { Customer { domain }.fill_in(`{domain}`) }

test "a scheme, all that follows the host, and one www are dropped" {
  expect sent("www.maya.example") == "maya.example"
  expect sent("HTTP://WWW.Maya.example:2083") == "Maya.example"
  expect sent("shop.maya.example?to=https://b.example") == "shop.maya.example"
  expect sent("maya.example#top") == "maya.example"
  expect sent("wwwmaya.example") == "wwwmaya.example"
  expect sent("www.www.example") == "www.example"
  expect sent("maya.example:https://b.example") == "maya.example"
}

test "it's “your domain” if nothing is left" {
  for domain in ["", " ", "https://", "www.", "https://www./shop", "/shop", "https:// /"] {
    expect sent(domain) == "your domain"
  }
}

// What may be pasted along with a domain.
const margins: List<Text> = ["", " ", "\t", "\u{a0}", "\u{feff}"]
const schemes: List<Text> = ["", "https://", "HTTP://", "git+ssh://", "s3://"]
const prefixes: List<Text> = ["", "www.", "WWW.", "wWw."]
const hosts: List<Text> = ["Maya.example", "shop.www.example", "www2.example", "bäckerei.example"]
const tails: List<Text> = ["/", "/www.b.example", ":2083", "?to=https://b.example", "#top"]

fn pick(choices: [Text], number: u8) -> Str { choices[Int(number) % choices.size] }

test "she's sent just the host of any address" (
  margin: u8,
  scheme: u8,
  prefix: u8,
  host: u8,
  rest: List<u8>,
) {
  around = pick(margins, margin)
  start = "{pick(schemes, scheme)}{pick(prefixes, prefix)}"
  tail = rest.map(number => pick(tails, number)).join("")
  expect sent("{around}{start}{pick(hosts, host)}{tail}{around}") == pick(hosts, host)
}

test "whatever is typed, she's sent neither a gap nor a part of an address" (domain: Text) {
  expect not sent(domain).is_blank() and not sent(domain).bytes.any(c => c is '/' | ':' | '?' | '#')
}
