// The fields that say what an offer is for.
import ../../share/measures { max_miles }

// The fields name their form by this id. A screen has either an OfferForm or a HiddenForm.
pub const form_id = "save-offer"

pub view OfferForm(children: view(), ...form) {
  <form id={form_id} class="save-bar" ...>children()</form>
}

// For when there's no offer. Without a form, a field would drop a bad entry as the person left it.
pub view HiddenForm() { <form id={form_id} hidden on.submit={}></form> }

// A field that can't be read keeps its last value, and so the last offer. These belong to the form
// that saves the offer, so that such a field stops it. Enter in one of them doesn't send it.
pub view RequestFields(children: view()) {
  <div class="card request" on.keydown.enter.prevent={}>children()</div>
}

// `allowed` shows under the field for as long as what's typed can't be used.
pub view NumberField(label: Str, allowed: Str, ...input) {
  <div class="number-field">
    <label>{label} <input form={form_id} required aria-description={allowed} .../></label>
    <small class="allowed danger" role="alert">{allowed}</small>
  </div>
}

pub view LimitField(...input) {
  <NumberField
    label="Longest day, in miles"
    allowed="Enter from 0.1 to {max_miles.with_commas()} miles, to one decimal place, such as 15 or 12.5."
    inputmode="decimal"
    ...
  />
}

// A form that passes `form` to nothing else passes it here, with a button that's named "pressed".
// It's the passing that matters: Stet then shows a bad field's message itself, where the browser
// would cover the field's line with a bubble that says "This isn't valid."
pub fn avoid_browser_bubble(pressed: Str?) { _ = pressed }
