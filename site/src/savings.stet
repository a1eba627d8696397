// Compares the reply with pasting each of its fixes as a separate answer.
import ./reply { Reply, Tally }

pub view Savings(assembled: Reply) {
  live merged = assembled.tally()
  live pasted = assembled.tally_if_pasted()
  live longest = max(@merged.total(), @pasted.total())

  <div class="savings">
    <Strip label="Pasted one by one" tally={@pasted} longest={@longest}/>
    <Strip label="This reply" tally={@merged} longest={@longest}/>
    <ul>
      <li><i class="sign-in"></i>"Sign-ins {@pasted.sign_ins} → {@merged.sign_ins}"</li>
      <li><i class="travel"></i>"Navigation {@pasted.navigation} → {@merged.navigation}"</li>
      <li><i class="shareable"></i>"Shareable {@pasted.shareable} → {@merged.shareable}"</li>
      <li><i class="own"></i>"Other steps {@pasted.own} → {@merged.own}"</li>
    </ul>
  </div>
}

// A tile for each step. Empty ones pad it to `longest`, so that both strips have the same scale.
view Strip(label: Str, tally: Tally, longest: Int) {
  <span>{label}</span>
  <b>{tally.total().with_noun("step", "steps")}</b>
  <span class="strip" aria-hidden="true">
    for _ in 0..tally.sign_ins { <i class="sign-in"></i> }
    for _ in 0..tally.navigation { <i class="travel"></i> }
    for _ in 0..tally.shareable { <i class="shareable"></i> }
    for _ in 0..tally.own { <i class="own"></i> }
    for _ in tally.total()..longest { <i></i> }
  </span>
}
