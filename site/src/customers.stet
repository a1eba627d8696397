// Who a reply is for, and how a step's wording is fitted to her.
import json { Json }
import ./screens { Panel }

pub table Plan | label: Str  | memory: Str | upload: Str | mailbox: Str | backups: Str {
  starter      | "Starter"   | "256M"      | "64M"       | "2 GB"       | "7 days"
  business     | "Business"  | "512M"      | "256M"      | "10 GB"      | "30 days"
  vps          | "Cloud VPS" | "2048M"     | "1024M"     | "50 GB"      | "90 days"
}

pub data Customer { plan: Plan = :starter, panel: Panel = :cpanel, domain: Text = "" }

pub Plan is Json
pub Customer is Json

// A word that a saved step writes in braces, for the customer's own value to replace.
pub type Blank = plan | panel | memory | upload | mailbox | backups | domain

pub fn Blank.mark(self) -> Text { "\{{@name}}" }

pub fn Customer.value_of(self, blank: Blank) -> Str {
  match blank {
    :plan => @plan.label
    :panel => @panel.label
    :memory => @plan.memory
    :upload => @plan.upload
    :mailbox => @plan.mailbox
    :backups => @plan.backups
    :domain => if @domain.is_blank() { "your domain" } else { @domain.trim() }
  }
}

pub fn Customer.fill_in(self, wording: Str) -> Text {
  if not wording.has('{') { return wording }

  var text: Text = wording
  for blank in Blank.all { text = text.replace(blank.mark(), @value_of(blank)) }
  text
}
