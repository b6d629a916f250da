// What the form says when something is wrong.
import markup
import ./access { Rate }
import ./amounts { dollars }
import ./discount
import ./draft { Draft, NotReady, RateChange, Refusal, Verdict }
import ./layout

pub fn at_top(refusal: Refusal?, price_list: [Rate]) -> Html {
  if refusal is some(refused) { return layout.alert(not_saved(refused)) }
  if price_list.is_empty() { layout.alert("The office hasn't added any rates yet.") } else { "" }
}

fn not_saved(refusal: Refusal) -> Text {
  changes = refusal.changes.map(change => "{in_words(change)} ").join("")
  "Nothing was saved. {changes}{what_to_do(refusal.why)}"
}

fn in_words(change: RateChange) -> Text {
  (service, now) = (change.rate.name, dollars(change.rate.cents_per_sq_ft))
  was = change.was else return "{service} is now {now} per sq ft."
  "{service} went from {dollars(was)} to {now} per sq ft."
}

table what_to_do(why: NotReady) -> Str {
  :bad_room      => "A room below needs mending."
  :no_rooms      => "A quote needs at least one room."
  :bad_customer  => "A quote needs a customer, of up to 200 characters."
  :bad_discount  => "The discount needs mending."
  :bad_address   => "An address is one line, of up to 200 characters."
  :changed_rates => "Check the prices below, and save again."
}

pub fn for_discount(form: Draft) -> Html {
  if discount.read(form.discount_percent) is not none { return "" }
  layout.alert("A discount is a whole number from 0 to 100, such as 10 or 10%.")
}

pub fn for_room(verdict: Verdict) -> Html {
  why: Str = match verdict {
    :good(_) => return ""
    :bad_shape(flaw) => flaw
    :tangled(tangle) => tangle.why
    :not_closed(walk) => walk.why
    :bad_name => "it needs a name, of up to 200 characters"
    :no_service => "it needs a service from the price list"
  }

  layout.alert("This room can't be priced: {why}.")
}
