// The screen where the facts of the case are entered. Each field takes effect when it's left.
import ../rules/clauses { Clause }
import ../rules/money { pounds }
import ../rules/phrases { proportion, what_is_reduced }
import ../state/desk
import ./inputs { AmountField, NameField }
import ./items { Items }

pub view CaseForm() {
  <div class="case-form">
    <Complaint/>
    <Items/>
    <div class="terms">
      <Term clause={:limits}><Limits/></Term>
      <Term clause={:sum_insured}><SumInsured/></Term>
      <Term clause={:underinsurance}><Underinsurance/></Term>
      <Term clause={:excess}>
        <AmountField
          label="Excess"
          amount={desk.case.excess}
          on.change={desk.change(it => it.excess = value)}
        />
        <p class="muted">"The customer bears this once, for the whole claim."</p>
      </Term>
    </div>
  </div>
}

view Complaint() {
  <section class="panel">
    <h2>"The complaint"</h2>
    <div class="fields">
      <NameField
        label="Reference"
        name={desk.case.reference}
        on.change={desk.change(it => it.reference = copy value)}
      />
      <NameField
        label="Customer"
        name={desk.case.customer}
        on.change={desk.change(it => it.customer = copy value)}
      />
      <NameField
        label="Insurer"
        name={desk.case.insurer}
        on.change={desk.change(it => it.insurer = copy value)}
      />
      <AmountField
        label="Insurer’s offer"
        amount={desk.case.offer}
        on.change={desk.change(it => it.offer = value)}
      />
    </div>
  </section>
}

view Term(clause: Clause, children: view()) {
  <section class="panel term" data-clause={clause}>
    <header>
      <h2>{clause.title}</h2>
      <span class="badge">
        if clause.is_in_force(desk.case) { "Applies" } else { "Doesn’t apply" }
      </span>
    </header>
    children()
  </section>
}

view Limits() {
  for category in desk.case.known_categories() {
    <AmountField
      label="Limit for {category}"
      amount={desk.case.limits.get(category)}
      on.change={desk.change(it => it.set_limit(category, value))}
    />
    if not desk.case.categories().has(category) {
      <small class="warning">"No item is in this category."</small>
    }
  }
  <p class="muted">
    if desk.case.categories().is_empty() {
      "Give an item a category, and you can set its limit here."
    } else {
      "A limit covers a category’s items together. Leave it blank if there is none."
    }
  </p>
}

view SumInsured() {
  <AmountField
    label="Sum insured"
    amount={desk.case.sum_insured}
    on.change={desk.change(it => it.sum_insured = value)}
  />
  <p class="muted">
    if desk.case.ceiling() is some(insured) {
      "The claim is {pounds(desk.case.claimed() - insured)} over this, the most that the policy pays."
    } else {
      "This is the most that the policy pays. It applies if the whole claim is more."
    }
  </p>
}

view Underinsurance() {
  <AmountField
    label="Full value"
    amount={desk.case.full_value}
    on.change={desk.change(it => it.full_value = value)}
  />
  <p class="muted">"This is compared with the sum insured."</p>
  match (desk.case.sum_insured, desk.case.full_value) {
    (none, none) => <p class="muted">
      "The full value is what everything insured was really worth."
    </p>
    (some(insured), some(full)) if insured < full => <p class="muted">
      "{pounds(full - insured)} was uninsured, so the {what_is_reduced(desk.case)} "
      "is reduced by {proportion(full - insured, full)}."
    </p>
    (some(_), some(_)) => <p class="muted">
      "The sum insured was enough, so there is no reduction."
    </p>
    else => <p class="warning">"There is no reduction until both figures are entered."</p>
  }
}
