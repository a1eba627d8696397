import test_tabs { css, open_tab }
import ./helpers { copied_reply, rename_fix }

test "a pasted address is sent as its bare domain, and stays in the field" with test_tabs {
  address = "https://www.maya.example/shop"
  step = "Add a CNAME record named “www” that points to maya.example."
  tab = open_tab("/")
  tab.click("New reply")
  tab.click("Add Make the www address work")
  tab.paste("Domain", address)
  expect tab.texts(css(".instruction"))[3] == step and tab.value("Domain") == address
  tab.reload()
  expect tab.texts(css(".instruction"))[3] == step and tab.value("Domain") == address

  rename_fix(tab, "Make the www address work", to: `Mend {domain}`)
  copied = copied_reply(tab)
  expect copied.contains("\n- Mend maya.example (steps 4–5)\n") and copied.contains("\n4. {step}\n")
}

fn sent(domain: Str) -> Text { Customer { domain }.fill_in(`{domain}`) }

test "a scheme, all that follows the host, and one www are dropped" {
  expect sent("www.maya.example") == "maya.example"
  expect sent("HTTP://WWW.Maya.example:2083") == "Maya.example"
  expect sent("shop.maya.example?to=https://b.example") == "shop.maya.example"
  expect sent("maya.example#top") == "maya.example"
  expect sent("wwwmaya.example") == "wwwmaya.example"
  expect sent("www.www.example") == "www.example"
  expect sent("maya.example:https://b.example") == "maya.example"
}

test "it's “your domain” if nothing is left" {
  for domain in ["", " ", "https://", "www.", "https://www./shop", "/shop", "https:// /"] {
    expect sent(domain) == "your domain"
  }
}

// What may be pasted along with a domain.
const margins: List<Text> = ["", " ", "\t", "\u{a0}", "\u{feff}"]
const schemes: List<Text> = ["", "https://", "HTTP://", "git+ssh://", "s3://"]
const prefixes: List<Text> = ["", "www.", "WWW.", "wWw."]
const hosts: List<Text> = ["Maya.example", "shop.www.example", "www2.example", "bäckerei.example"]
const tails: List<Text> = ["/", "/www.b.example", ":2083", "?to=https://b.example", "#top"]

fn pick(choices: [Text], number: u8) -> Str { choices[Int(number) % choices.size] }

test "she's sent just the host of any address" (
  margin: u8,
  scheme: u8,
  prefix: u8,
  host: u8,
  rest: List<u8>,
) {
  around = pick(margins, margin)
  start = "{pick(schemes, scheme)}{pick(prefixes, prefix)}"
  tail = rest.map(number => pick(tails, number)).join("")
  expect sent("{around}{start}{pick(hosts, host)}{tail}{around}") == pick(hosts, host)
}

test "whatever is typed, she's sent neither a gap nor a part of an address" (domain: Text) {
  expect not sent(domain).is_blank() and not sent(domain).bytes.any(c => c is '/' | ':' | '?' | '#')
}
