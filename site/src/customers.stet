// Who a reply is for, and how a step's wording is fitted to her.
import json { Json }
import unicode
import ./screens { Panel }

pub table Plan | label: Str  | memory: Str | upload: Str | mailbox: Str | backups: Str {
  starter      | "Starter"   | "256M"      | "64M"       | "2 GB"       | "7 days"
  business     | "Business"  | "512M"      | "256M"      | "10 GB"      | "30 days"
  vps          | "Cloud VPS" | "2048M"     | "1024M"     | "50 GB"      | "90 days"
}

pub data Customer { plan: Plan = :starter, panel: Panel = :cpanel, domain: Text = "" }

pub Plan is Json
pub Customer is Json

// A word that a saved step writes in braces, for the customer's own value to replace.
pub type Blank = plan | panel | memory | upload | mailbox | backups | domain

pub fn Blank.mark(self) -> Text { "\{{@name}}" }

pub fn Customer.value_of(self, blank: Blank) -> Str {
  match blank {
    :plan => @plan.label
    :panel => @panel.label
    :memory => @plan.memory
    :upload => @plan.upload
    :mailbox => @plan.mailbox
    :backups => @plan.backups
    :domain => bare_domain(@domain) else "your domain"
  }
}

// An agent may paste a whole address, such as "https://www.maya.example/shop".
fn bare_domain(typed: Str) -> Str? {
  address = without_scheme(unicode.trim(typed))
  (host, _) = unicode.split_prefix_where(address, c => c is not '/' | ':' | '?' | '#')
  bare = if host.cut('.') is (label, some(rest)) and label.equals_no_case_ascii("www") {
    rest
  } else {
    host
  }

  if bare.is_blank() { none } else { bare }
}

const scheme_bytes = ascii_set_where(c => c is 'a'..='z' | 'A'..='Z' | '0'..='9' | '+' | '-' | '.')

fn without_scheme(address: Str) -> Str {
  (scheme, some(rest)) = address.cut_text("://") else return address
  if scheme.bytes.all(c => scheme_bytes.has(c)) { rest } else { address }
}

pub fn Customer.fill_in(self, wording: Str) -> Text {
  if not wording.has('{') { return wording }

  var text: Text = wording
  for blank in Blank.all { text = text.replace(blank.mark(), @value_of(blank)) }
  text
}

// Each run of letters in braces that isn't a blank, once. One that follows % or $ is left out,
// since that's how a server's or a shell's variable is written.
pub fn false_blanks_in(wordings: [Text]) -> List<Text> {
  var found = List<Text>()
  for wording in wordings {
    pieces = wording.split('{').list()
    for at in 1..pieces.size {
      if pieces[at - 1].ends_with("%") or pieces[at - 1].ends_with("$") { continue }
      (name, rest) = unicode.split_prefix_where(pieces[at], is_letter_or_accent)
      if name.is_empty() or not rest.starts_with("}") { continue }
      mark = "\{{name}}"
      if Blank.from_name(name) is none and not found.has(mark) { found.push(mark) }
    }
  }

  found
}

fn is_letter_or_accent(c: Char) -> Bool {
  unicode.is_letter(c) or unicode.mark_category(c) is not none
}
