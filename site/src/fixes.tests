pub fn on_php(text: Str) -> Step { Step { text, screen: :php } }

const raise_memory = Fix {
  id: "memory",
  title: "Raise the memory limit",
  plans: [:business, :vps],
  steps: [
    SavedStep { step: on_php("Open Options."), panels: [:cpanel] },
    SavedStep { step: on_php(`Give {domain} {memory}.`), panels: [:cpanel, :plesk] },
    SavedStep { step: on_php("Restart PHP."), plans: [:vps] },
  ],
}

fn texts(customer: Customer) -> List<Text> {
  raise_memory.steps_for(customer).map(step => step.text)
}

test "a fix has only the steps for her plan and panel, with her own values" {
  expect texts(Customer { plan: :business, panel: :cpanel, domain: " a.example " })
    == ["Open Options.", "Give a.example 512M."]
  expect texts(Customer { plan: :vps, panel: :plesk })
    == ["Give your domain 2048M.", "Restart PHP."]
}

test "a fix needs both her plan and a step that applies to her" {
  expect raise_memory.obstacle(Customer { plan: :starter }) == :not_on_plan
  expect raise_memory.obstacle(Customer { plan: :business, panel: :direct_admin }) == :no_steps
  expect raise_memory.obstacle(Customer { plan: :vps, panel: :direct_admin }) is none
}
