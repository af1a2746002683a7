import editing { Draft }
import icons { Icon }
import ../private/billing_form { BillingForm, PaymentForm }
import ../private/form_parts { Pricing }
import ../private/stale_forms { with_billing_saved }
import ../rules/billing { Billing }
import ../rules/schedule { max_payments }
import ../store
import ./editor_sheet { EditorActions, EditorSheet, form_sender }

// It edits a draft, which says why a figure doesn't fit. A plain field only says that it's invalid.
pub view BillingEditor(opened: Billing, on.close) {
  // allow(unchecked-edit): `with_billing_saved` never overwrites another tab's change.
  var draft = Draft.of(BillingForm.of(opened))

  live is_changed = @draft.value() != BillingForm.of(opened)
  live sender = form_sender(@draft.value())

  fn save(typed: BillingForm) {
    was = copy opened
    if @sender.send(project => with_billing_saved(project, was, typed)) { on.close() }
  }

  <EditorSheet title_id="billing-title" is_changed={@is_changed} on.close={on.close()}>
    <form edits={edit @draft} key="billing" on.submit={save(form)}>
      <h2 id="billing-title">"Discounts, tax and payments"</h2>
      <LevelFields draft={edit @draft}/>
      <AgreedFields draft={edit @draft}/>
      <TaxFields draft={edit @draft}/>
      <PaymentFields draft={edit @draft}/>
      <EditorActions problem={@sender.problem}>
        <button type="button" on.click={on.close()}>"Cancel"</button>
        <button class="primary">"Save settings"</button>
      </EditorActions>
    </form>
  </EditorSheet>
}

view LevelFields(edit draft: Draft<BillingForm>) {
  <fieldset>
    <legend>"A discount for each level"</legend>
    <small class="muted">
      "It's a percentage of what the level's lines come to with no extras."
    </small>
    <div class="fields">
      <label>
        "Off Basic (%)" <input autofocus inputmode="decimal" value={edit @draft.basic}/>
      </label>
      <label>"Off Standard (%)" <input inputmode="decimal" value={edit @draft.standard}/></label>
      <label>"Off Full (%)" <input inputmode="decimal" value={edit @draft.full}/></label>
    </div>
  </fieldset>
}

view AgreedFields(edit draft: Draft<BillingForm>) {
  live is_percent = @draft.agreed_pricing.value() == Pricing.percent
  live unit: Text = if @is_percent { "%" } else { store.heading.currency.code }

  <fieldset>
    <legend>"An agreed discount for this client"</legend>
    <small class="muted">"It comes off what's left after the level's discount."</small>
    <div class="fields">
      <label>"Label (optional)" <input value={edit @draft.agreed_label}/></label>
      <label>
        "Given as"
        <select value={edit @draft.agreed_pricing}>
          for pricing in Pricing.all { <option value={pricing.name}>{pricing.title}</option> }
        </select>
      </label>
      <label>"Discount ({@unit})" <input inputmode="decimal" value={edit @draft.agreed}/></label>
    </div>
  </fieldset>
}

view TaxFields(edit draft: Draft<BillingForm>) {
  <fieldset>
    <legend>"Tax"</legend>
    <small class="muted">"It's added after the discounts."</small>
    <div class="fields">
      <label class="long">"Tax name" <input value={edit @draft.tax_name}/></label>
      <label>"Tax rate (%)" <input inputmode="decimal" value={edit @draft.tax_rate}/></label>
    </div>
  </fieldset>
}

view PaymentFields(edit draft: Draft<BillingForm>) {
  // A draft's row mustn't take the id of one that was removed.
  var next_id: Int = @draft.payments.size

  fn add_payment() {
    @draft.payments.push(Draft.of(PaymentForm { id: @next_id }))
    @next_id += 1
  }

  <fieldset>
    <legend>"Payments"</legend>
    <small class="muted">
      "Up to six, which add up to 100%. Check that your terms agree with them."
    </small>
    for at, payment in @draft.payments {
      <div class="fields payment">
        <label>"Payment {at + 1} name" <input value={edit @draft.payments[at].name}/></label>
        <label>
          "Payment {at + 1} (%)"
          <input inputmode="decimal" value={edit @draft.payments[at].share}/>
        </label>
        <button
          type="button"
          class="ghost icon"
          aria-label="Remove payment {at + 1}"
          on.click={_ = @draft.payments.remove(at)}
        >
          <Icon name={icons.x}/>
        </button>
      </div>
    }
    <button type="button" disabled={@draft.payments.size >= max_payments} on.click={add_payment()}>
      <Icon name={icons.plus}/>"Add a payment"
    </button>
  </fieldset>
}
