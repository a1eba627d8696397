fn on_php(text: Str) -> Step { Step { text, screen: :php } }

const raise_memory = Fix {
  id: "memory",
  title: "Raise the memory limit",
  plans: [:business, :vps],
  steps: [
    SavedStep { step: on_php("Open Options."), panels: [:cpanel] },
    SavedStep { step: on_php(`Give {domain} {memory}.`), panels: [:cpanel, :plesk] },
    SavedStep { step: on_php("Restart PHP."), plans: [:vps] },
  ],
}

fn texts(customer: Customer) -> List<Text> {
  raise_memory.steps_for(customer).map(step => step.text)
}

test "a fix has only the steps for her plan and panel, with her own values" {
  expect texts(Customer { plan: :business, panel: :cpanel, domain: " a.example " })
    == ["Open Options.", "Give a.example 512M."]
  expect texts(Customer { plan: :vps, panel: :plesk })
    == ["Give your domain 2048M.", "Restart PHP."]
}

test "every blank is filled, and other braces are left alone" {
  customer = Customer { plan: :business, panel: :plesk, domain: `{plan}.example` }
  expect customer.fill_in(
    `{plan}, {panel}, {memory}, {upload}, {mailbox}, {backups}, {domain}, {x}`
  ) == `Business, Plesk, 512M, 256M, 10 GB, 30 days, {plan}.example, {x}`
}

test "a fix needs both her plan and a step that applies to her" {
  expect raise_memory.obstacle(Customer { plan: :starter }) == :not_on_plan
  expect raise_memory.obstacle(Customer { plan: :business, panel: :direct_admin }) == :no_steps
  expect raise_memory.obstacle(Customer { plan: :vps, panel: :direct_admin }) is none
}

// A piece of a title or a step, and what the agent should be told of it.
table Piece   | text: Str          | warning: Str? {
  blank       | `{domain}`         | none
  capital     | `{Domain}`         | `{Domain}`
  misspelled  | `{domian}`         | `{domian}`
  accented    | "\{döme\u{301}in}" | "\{döme\u{301}in}"
  doubled     | `{{name}}`         | `{name}`
  after_space | `% {cost}`         | `{cost}`
  server      | `%{HOST}`          | none
  shell       | `${HOME}`          | none
  not_letters | `{a_b}{a b}{a1}{}` | none
  unclosed    | `{open`            | none
}

fn written(pieces: [Piece]) -> Text { pieces.map(piece => piece.text).join("") }

fn warnings(pieces: [Piece]) -> List<Text> {
  marks = Set.of(pieces.filter_map(piece => piece.warning.map(mark => "{mark}")))
  var once_each = List<Text>()
  for mark in marks { once_each.push(mark) }
  once_each
}

test "the agent is told of just the false blanks, and for a reply, just those in it" (
  title: List<Piece>,
  sent: List<Piece>,
  unsent: List<Piece>,
) {
  steps: List<SavedStep> = [
    SavedStep { step: on_php(written(sent)) },
    SavedStep { step: on_php(written(unsent)), panels: [:plesk] },
  ]

  fix = Fix { id: "a", title: written(title), plans: [:vps], steps }
  expect fix.false_blanks() == warnings(title + sent + unsent)
  expect fix.false_blanks_for(Customer { plan: :vps, domain: `{hers}` }) == warnings(title + sent)
  expect fix.false_blanks_for(Customer { plan: :starter }).is_empty()
}
