// The case's name and its main figures, which head every screen.
import icons { Icon }
import ../rules/money { pounds }
import ../rules/search { Verdict }
import ../state/desk

pub view Summary() {
  parties = [desk.case.customer, desk.case.insurer].filter(name => name != "")

  <header class="summary">
    <hgroup>
      <p>
        if desk.case.reference == "" { "No reference" } else { {desk.case.reference} }
      </p>
      <h1>
        if parties.is_empty() { "Untitled case" } else { {parties.join(" and ")} }
      </h1>
      <p class="question">
        "Can the order of the policy’s deductions explain the insurer’s offer?"
      </p>
    </hgroup>
    <dl>
      <div><dt>"Claimed"</dt><dd class="figure">{pounds(desk.case.claimed())}</dd></div>
      <div>
        <dt>"Insurer’s offer"</dt>
        <dd class="figure">{desk.case.offer.map(offer => pounds(offer)) else "—"}</dd>
      </div>
      <div class="pays">
        <dt>"Your order pays"</dt>
        <dd class="figure">{pounds(desk.trial.pays)}</dd>
        if not desk.case.items.is_empty() {
          <dd><VerdictBadge verdict={desk.trial.verdict}/></dd>
        }
      </div>
    </dl>
  </header>
}

pub view VerdictBadge(verdict: Verdict) {
  <span class="badge verdict" class.success={verdict == :explains}>
    match verdict {
      :no_offer => "No offer entered"
      :explains => {
        <Icon name={icons.check}/>
        "Explains the offer"
      }
      :pays_more(gap) => "{pounds(gap)} above the offer"
      :pays_less(gap) => "{pounds(gap)} below the offer"
    }
  </span>
}
