// The fields that every entry's form has.
import calls
import ../../share/money { Amount, Usd }

// Reads what was typed in an AmountField, or refuses the form.
pub fn typed_amount(typed: Str) -> Amount {
  money.read(typed) else fail calls.invalid(
    "Enter dollars and cents, such as 12,500 or 12,500.75.",
    field: "amount",
  )
}

// As it's typed, this says how it compares with `current`, so that an extra zero stands out.
pub view AmountField(label: Str, current: Amount? = none) {
  var typed = ""

  <div>
    <label>
      {label}
      <input
        name="amount"
        class="amount"
        inputmode="decimal"
        autocomplete="off"
        required
        on.input={@typed = value}
      />
    </label>
    if current is some(before) and money.read(@typed) is some(amount) {
      <p class="comparison" role="status">{comparison(Usd(amount) - before)}</p>
    }
  </div>
}

fn comparison(difference: Usd) -> Text {
  if difference == 0 { return "That's the same as now." }
  "That's {money.short(difference.abs())} {if difference > 0 { "more" } else { "less" }} than now."
}

pub view ReasonField(label: Str = "Why?") {
  <div>
    <label>{label} <textarea name="reason" rows="3" required></textarea></label>
    <small class="muted">
      "The council will read this beside your name, and it can't be erased."
    </small>
  </div>
}
